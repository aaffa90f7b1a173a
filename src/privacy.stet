// Proves that an apprentice's queries give away nothing of anyone else's credited hours. Nothing
// calls this code.
import ./credit { Credit }
import ./ledger { Ledger, SheetLine, Tally }
import ./presence { Connected }
import ./protocol { Query }
import ./queries
import ./rejection { Rejection }
import ./roster { Person, Roster }
import ./state { State }
import ./timekeeper { Reading }
import ./units { Name, Period, Second }

type Answer = replied(Text) | refused(Rejection)

fn answer_to(
  state: State,
  roster: Roster,
  connected: Connected,
  asker: Person,
  query: Query,
  time: Reading,
) -> Answer {
  :replied(queries.run(state, roster, connected, asker, query, time) catch reason {
    return :refused(reason)
  })
}

// An apprentice's own totals, and the part of their own hours that a query asks for.
data OwnHours {
  totals: List<(Name, Int)>,
  entries: List<Credit>,
  sheet: List<SheetLine>,
  tally: Tally,
}

fn own_hours(ledger: Ledger, apprentice: Name, query: Query) -> OwnHours {
  from: Second = if query is :log(_, time) { time } else { 0 }
  period = if query is :sheet(_, asked) | :report(asked) {
    asked
  } else {
    Period { from: 0, until: 0 }
  }

  OwnHours {
    totals: ledger.earned_by(apprentice),
    entries: ledger.entries_from(apprentice, from, queries.max_log_entries),
    sheet: ledger.sheet(apprentice, period, queries.max_sheet_lines),
    tally: ledger.tally(apprentice, period),
  }
}

// An apprentice gets the same reply or refusal from any other ledger that has the same hours for
// them.
pub fn others_hours_change_no_reply(
  edit state: State,
  take other: Ledger,
  roster: Roster,
  connected: Connected,
  asker: Person,
  query: Query,
  time: Reading,
) -> Bool fails nothing {
  claim result

  if asker.role is :supervisor { return true }
  if own_hours(state.ledger, asker.name, query) != own_hours(other, asker.name, query) {
    return true
  }

  before = answer_to(state, roster, connected, asker, query, time)
  state.ledger = other
  before == answer_to(state, roster, connected, asker, query, time)
}
