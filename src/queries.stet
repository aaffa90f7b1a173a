// The requests that only read.
import ./protocol { Query }
import ./rejection { Rejection }
import ./roster { Person, Roster }
import ./state { State }
import ./units { Name }

const max_log_entries = 1_000  // in one reply

// Returns the reply.
pub fn run(state: State, roster: Roster, asker: Person, query: Query) -> Text {
  match query {
    :total(none) => total(state, asker)
    :total(some(apprentice)) => {
      check_may_read(state, roster, asker, apprentice)
      total(state, Person { name: apprentice, role: :apprentice })
    }
    :log(apprentice, from) => {
      check_may_read(state, roster, asker, apprentice)
      entries = state.ledger.entries_from(apprentice, from, max_log_entries)
      listing(entries.map(entry => "{entry.from} {entry.until} {entry.supervisor}"))
    }
  }
}

fn total(state: State, person: Person) -> Text {
  shares = match person.role {
    :apprentice => state.ledger.earned_by(person.name)
    :supervisor => state.ledger.supervised_by(person.name)
  }

  breakdown = shares.map(((name, seconds)) => " {name}={seconds}").join("")
  "OK {shares.sum(((_, seconds)) => seconds)}{breakdown}"
}

fn listing(lines: [Text]) -> Text { "OK {lines.size}{lines.map(line => "\n{line}").join("")}" }

fn check_may_read(state: State, roster: Roster, asker: Person, apprentice: Name) {
  if asker.role is :apprentice and asker.name != apprentice { fail Rejection.not_allowed }

  // Someone who has left the roster keeps their hours.
  if roster.find(apprentice) is none and state.ledger.earned_by(apprentice).is_empty() {
    fail Rejection.no_such_person
  }
}
