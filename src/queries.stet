// The requests that only read.
import ./bench { Bench }
import ./floor { Floor }
import ./ledger { Ledger, SheetLine, Tally }
import ./local_time { UtcOffset }
import ./presence { Connected }
import ./protocol { Query }
import ./rejection { Rejection }
import ./roster { Person, Roster }
import ./state { State }
import ./timekeeper { Reading }
import ./units { Name, Period, Second }

pub const max_log_entries = 1_000  // in one reply
pub const max_sheet_lines = 1_000

// Returns the reply.
pub fn run(
  state: State,
  roster: Roster,
  connected: Connected,
  asker: Person,
  query: Query,
  time: Reading,
) -> Text {
  // Hours are given by name just for those who are apprentices or have hours from when they were,
  // and only to themselves or a supervisor.
  claim if query is :total(some(name)) | :log(name, _) | :sheet(name, _) {
    succeeds
      == ((asker.role is :supervisor or asker.name == name)
        and (roster.find(name)?.role is :apprentice or state.ledger.earned_by(name).size > 0))
  }

  var floor = copy state.floor

  // allow(lost-edit): A query shows the timeouts that have run out, and saves nothing.
  floor.catch_up(time)
  match query {
    :status => status(floor.bench_of(asker), asker, connected)
    :total(none) => total(floor, state.ledger, asker, connected)
    :total(some(apprentice)) => {
      check_may_read(state, roster, asker, apprentice)
      total(floor, state.ledger, Person { name: apprentice, role: :apprentice }, connected)
    }
    :log(apprentice, from) => {
      check_may_read(state, roster, asker, apprentice)
      entries = state.ledger.entries_from(apprentice, from, max_log_entries)
      listing(entries.map(entry => "{entry.from} {entry.until} {entry.supervisor}"))
    }
    :sheet(apprentice, period) => {
      check_may_read(state, roster, asker, apprentice)
      lines = state.ledger.sheet(apprentice, period, max_sheet_lines)
      listing(lines.map(line => sheet_line(line, roster.utc_offset)))
    }
    :report(period) => report(state.ledger, roster, asker, period)
  }
}

// `own_bench` is where the person has a session, if they do.
pub fn status(own_bench: Bench?, person: Person, connected: Connected) -> Text {
  // An apprentice is told that they're earning just when the bench says so.
  claim if person.role is :apprentice
      and own_bench is some(at)
      and at.position_of(person.name) is some(place) {
    result.starts_with("OK earning") == (at.standing_at(place, connected) is :earning)
  }

  bench = own_bench else return "OK off"
  match person.role {
    :supervisor => {
      var earning = List<Name>(), waiting = List<Name>(), paused = List<Name>()
      for position, each in bench.line {
        match bench.standing_at(position, connected) {
          :earning => earning.push(each.name)
          :paused => paused.push(each.name)
          :waiting | :unsupervised => waiting.push(each.name)
        }
      }

      last_field = if paused.is_empty() { "" } else { " paused={paused.join(",")}" }
      "OK supervising earning={earning.join(",")} waiting={waiting.join(",")}{last_field}"
    }
    :apprentice => {
      position = bench.position_of(person.name) else panic("they have a session at this bench")
      match bench.standing_at(position, connected) {
        :earning => "OK earning {bench.supervisor}"
        :paused => "OK paused {bench.supervisor}"
        :waiting => "OK waiting {bench.supervisor} {position - bench.places + 1}"
        :unsupervised => "OK unsupervised {bench.supervisor}"
      }
    }
  }
}

fn total(floor: Floor, ledger: Ledger, person: Person, connected: Connected) -> Text {
  shares = match person.role {
    :apprentice => ledger.earned_by(person.name)
    :supervisor => ledger.supervised_by(person.name)
  }

  credited = shares.sum(((_, seconds)) => seconds)
  pending = floor.pending_for(person, connected).sum(credit => credit.seconds())
  breakdown = shares
    .filter(((_, seconds)) => seconds > 0)
    .map(((name, seconds)) => " {name}={seconds}")
    .join("")
  "OK {credited} {pending}{breakdown}"
}

fn sheet_line(line: SheetLine, offset: UtcOffset) -> Text {
  from = local_time.format(line.credit.from, offset)
  until = local_time.format(line.credit.until, offset)
  state = match line.mark {
    :unsigned => "unsigned"
    :signed => "signed"
    :struck(reason) => "struck {reason}"
  }

  "{from} {until} {line.credit.supervisor} {state}"
}

fn report(ledger: Ledger, roster: Roster, asker: Person, period: Period) -> Text {
  if asker.role is :apprentice {
    return listing([report_line(asker.name, ledger.tally(asker.name, period))])
  }

  on_roster = Set.of(roster.apprentices())
  names = on_roster.union(ledger.apprentices()).keys().sorted()
  listing(names.filter_map(name => {
    tally = ledger.tally(name, period)
    if on_roster.has(name) or tally != Tally {} { report_line(name, tally) } else { none }
  }))
}

fn report_line(apprentice: Name, tally: Tally) -> Text {
  "{apprentice} {tally.signed} {tally.unsigned} {tally.struck}"
}

fn listing(lines: [Text]) -> Text { "OK {lines.size}{lines.map(line => "\n{line}").join("")}" }

pub fn check_may_read(state: State, roster: Roster, asker: Person, apprentice: Name) {
  if asker.role is :apprentice and asker.name != apprentice { fail Rejection.not_allowed }

  role = roster.find(apprentice)?.role
  if role is :apprentice { return }

  // Someone who has left the roster or become a supervisor keeps their hours.
  if state.ledger.earned_by(apprentice).is_empty() {
    fail if role is none { Rejection.no_such_person } else { Rejection.not_an_apprentice }
  }
}
