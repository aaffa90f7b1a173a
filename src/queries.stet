// The requests that only read.
import ./protocol { Query }
import ./rejection { Rejection }
import ./roster { Person, Roster }
import ./state { State }
import ./units { Name }

// Returns the reply.
pub fn run(state: State, roster: Roster, asker: Person, query: Query) -> Text {
  match query {
    :total(named) => {
      apprentice = named else asker.name
      check_may_read(state, roster, asker, apprentice)
      "OK {state.ledger.earned_by(apprentice).sum(row => row.1)}"
    }
  }
}

fn check_may_read(state: State, roster: Roster, asker: Person, apprentice: Name) {
  if asker.role is :apprentice and asker.name != apprentice { fail Rejection.not_allowed }

  // Someone who has left the roster keeps their hours.
  if roster.find(apprentice) is none and state.ledger.earned_by(apprentice).is_empty() {
    fail Rejection.no_such_person
  }
}
