// The requests that only read.
import ./floor { Floor }
import ./ledger { Ledger }
import ./protocol { Query }
import ./rejection { Rejection }
import ./roster { Person, Roster }
import ./state { State }
import ./units { Name, Second }

pub const max_log_entries = 1_000  // in one reply

// Returns the reply.
pub fn run(state: State, roster: Roster, asker: Person, query: Query, now: Second) -> Text {
  var floor = copy state.floor

  // allow(lost-edit): A query shows the timeouts that have run out, and saves nothing.
  floor.advance(now)
  match query {
    :status => status(floor, asker)
    :total(none) => total(floor, state.ledger, asker)
    :total(some(apprentice)) => {
      check_may_read(state, roster, asker, apprentice)
      total(floor, state.ledger, Person { name: apprentice, role: :apprentice })
    }
    :log(apprentice, from) => {
      check_may_read(state, roster, asker, apprentice)
      entries = state.ledger.entries_from(apprentice, from, max_log_entries)
      listing(entries.map(entry => "{entry.from} {entry.until} {entry.supervisor}"))
    }
  }
}

pub fn status(floor: Floor, person: Person) -> Text {
  bench = floor.bench_of(person) else return "OK off"
  match person.role {
    :supervisor => {
      earning = bench.line.filter(each => each.is_covered()).map(each => each.name)
      waiting = bench.line.filter(each => not each.is_covered()).map(each => each.name)
      "OK supervising earning={earning.join(",")} waiting={waiting.join(",")}"
    }
    :apprentice => {
      position = bench.position_of(person.name) else panic("they have a session at this bench")
      if bench.duty is none { return "OK unsupervised {bench.supervisor}" }
      if bench.line[position].is_covered() { return "OK earning {bench.supervisor}" }
      "OK waiting {bench.supervisor} {position - bench.places + 1}"
    }
  }
}

fn total(floor: Floor, ledger: Ledger, person: Person) -> Text {
  shares = match person.role {
    :apprentice => ledger.earned_by(person.name)
    :supervisor => ledger.supervised_by(person.name)
  }

  credited = shares.sum(((_, seconds)) => seconds)
  pending = floor.pending_for(person).sum(credit => credit.seconds())
  breakdown = shares.map(((name, seconds)) => " {name}={seconds}").join("")
  "OK {credited} {pending}{breakdown}"
}

fn listing(lines: [Text]) -> Text { "OK {lines.size}{lines.map(line => "\n{line}").join("")}" }

fn check_may_read(state: State, roster: Roster, asker: Person, apprentice: Name) {
  if asker.role is :apprentice and asker.name != apprentice { fail Rejection.not_allowed }

  // Someone who has left the roster keeps their hours.
  if roster.find(apprentice) is none and state.ledger.earned_by(apprentice).is_empty() {
    fail Rejection.no_such_person
  }
}
