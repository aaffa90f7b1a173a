// The requests that write. Each edits a draft of the State, which is discarded if it's rejected.
import ./presence { VisitId }
import ./protocol { Command }
import ./queries
import ./rejection { Rejection }
import ./roster { Person, Roster }
import ./state { State }
import ./units { Second }

// Returns the reply.
pub fn run(
  edit state: State,
  roster: Roster,
  sender: Person,
  visit: VisitId,
  command: Command,
  now: Second,
) -> Text {
  state.floor.advance(now)
  credits = match command {
    :start(supervisor) => state.floor.start(roster, sender, visit, supervisor)
    :beat => state.floor.beat(sender, visit)
    :stop => state.floor.stop(sender, visit)
    :advance(seconds) => return advance_test_clock(edit state, seconds)
  }

  for credit in credits { state.ledger.record(credit) }
  queries.status(state.floor, sender)
}

fn advance_test_clock(edit state: State, seconds: Second) -> Text {
  if state.clock_kind != :test { fail Rejection.not_allowed }
  state.floor.advance(Second.of(state.floor.now + seconds) else fail Rejection.bad_arguments)
  "OK {state.floor.now}"
}
