// Reads an apprentice's timesheet out of the ledger.
part of ledger

pub type Mark = unsigned | signed | struck(Reason)

pub data SheetLine { credit: Credit, mark: Mark }

// An apprentice's first lines in the period, oldest first.
pub fn Ledger.sheet(self, apprentice: Name, period: Period, limit: Size) -> List<SheetLine> {
  var lines = @counted_lines(apprentice, period, limit) + @struck_lines(apprentice, period, limit)
  lines.sort_by_int(line => line.credit.from)
  lines.truncate(limit)
  lines
}

// These two stop only once they're past the limit, since a line may grow until the next has begun.
fn Ledger.counted_lines(self, apprentice: Name, period: Period, limit: Size) -> List<SheetLine> {
  var lines = List<SheetLine>()
  for row in @entries_near(apprentice, period) {
    credit = row.value().within(period) else continue
    signed_until = @signed_until(apprentice, credit.supervisor)
    add_line(edit lines, credit.before(signed_until), :signed)
    add_line(edit lines, credit.since(signed_until), :unsigned)
    if lines.size > limit { break }
  }

  lines
}

fn Ledger.struck_lines(self, apprentice: Name, period: Period, limit: Size) -> List<SheetLine> {
  var lines = List<SheetLine>()
  for row in @struck_near(apprentice, period) {
    struck = row.value()
    reason = @reasons.get(struck.reason) else panic("every strike has a reason")
    add_line(edit lines, struck.credit.within(period), :struck(reason))
    if lines.size > limit { break }
  }

  lines
}

// A line that carries on from the last one extends it.
fn add_line(edit lines: List<SheetLine>, time: Credit?, mark: Mark) {
  credit = time else return
  if lines.last() is some(last) and last.mark == mark and credit.carries_on(last.credit) {
    lines[lines.size - 1].credit = Credit { ..last.credit, until: credit.until }
  } else {
    lines.push(SheetLine { credit, mark })
  }
}

// How many seconds of a sheet have each mark.
pub data Tally { signed: Int = 0, unsigned: Int = 0, struck: Int = 0 }

pub fn Ledger.tally(self, apprentice: Name, period: Period) -> Tally {
  var tally = Tally {}
  for row in @entries_near(apprentice, period) {
    credit = row.value().within(period) else continue
    signed_until = @signed_until(apprentice, credit.supervisor)
    tally.signed += credit.before(signed_until)?.seconds() else 0
    tally.unsigned += credit.since(signed_until)?.seconds() else 0
  }

  for row in @struck_near(apprentice, period) {
    tally.struck += row.value().credit.within(period)?.seconds() else 0
  }

  tally
}
