// The requests that write. Each edits a draft of the State, which is discarded if it's rejected.
import ./bench { Bench }
import ./floor { Floor }
import ./presence { Connected, VisitId }
import ./protocol { Command }
import ./queries
import ./rejection { Rejection }
import ./roster { Person, Roster }
import ./state { State }
import ./timekeeper { Reading }
import ./units { Name, Second }

// What a command did. `bench` is where its sender then had a session.
pub type Outcome = heartbeat(bench: Bench?, gap: Int) | advanced(now: Second)

// Someone may hang up while a command is being saved, so its reply is worded after that.
pub fn Outcome.reply(self, sender: Person, connected: Connected) -> Text {
  match self {
    :heartbeat(bench, 0) => queries.status(bench, sender, connected)
    :heartbeat(bench, gap) => "{queries.status(bench, sender, connected)} gap={gap}"
    :advanced(now) => "OK {now}"
  }
}

pub fn run(
  edit state: State,
  roster: Roster,
  sender: Person,
  visit: VisitId,
  command: Command,
  time: Reading,
) -> Outcome {
  spec was_sound = (old state).is_valid() and (old state).floor.follows(roster)
  claim if succeeds and (old state).is_valid() {
    state.is_valid() and state.keeps_earlier_runs(old state)
  }

  claim if succeeds and (old state).is_valid() { state.ledger.has_all_of((old state).ledger) }
  claim if succeeds and was_sound { state.floor.follows(roster) }
  claim state.ledger.has_same_reviews((old state).ledger)

  // It never takes the ledger past a supervisor's places. An earlier roster may have allowed more.
  claim if succeeds and was_sound {
    every supervisor: Name {
      every second: Int {
        state.ledger.times_credited(supervisor, second, none) <= max(
          (old state).ledger.times_credited(supervisor, second, none),
          roster.places_of(supervisor) else 0,
        )
      }
    }
  }

  // It starts, keeps up or stops only the sender's session.
  claim before Floor.start(_, _, person, sent_in, _) { person == sender and sent_in == visit }
  claim before Floor.beat(_, person, sent_in, _) { person == sender and sent_in == visit }

  state.floor.catch_up(time)
  heartbeat = match command {
    :start(supervisor) => state.floor.start(roster, sender, visit, supervisor)
    :beat => state.floor.beat(sender, visit)
    :stop => state.floor.beat(sender, visit, is_last: true)
    :advance(seconds) => return advance_test_clock(edit state, seconds)
  }

  state.ledger.record_all(heartbeat.credits)
  :heartbeat(state.floor.bench_of(sender), heartbeat.gap)
}

fn advance_test_clock(edit state: State, seconds: Second) -> Outcome {
  if state.clock_kind != :test { fail Rejection.not_allowed }
  now = Second.of(state.floor.now + seconds) else fail Rejection.bad_arguments
  state.floor.catch_up(Reading.of_test_clock(now))
  :advanced(now)
}
