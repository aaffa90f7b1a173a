// Reads an apprentice's timesheet out of the ledger.
part of ledger

pub type Mark = unsigned

pub data SheetLine { credit: Credit, mark: Mark }

// An apprentice's first lines in the period, oldest first.
pub fn Ledger.sheet(self, apprentice: Name, period: Period, limit: Size) -> List<SheetLine> {
  var lines = List<SheetLine>()
  for row in @entries_near(apprentice, period) {
    credit = row.value().within(period) else continue
    add_line(edit lines, SheetLine { credit, mark: :unsigned })

    // A line may grow until the next one has begun.
    if lines.size > limit { break }
  }

  lines.truncate(limit)
  lines
}

// A line that carries on from the last one extends it.
fn add_line(edit lines: List<SheetLine>, line: SheetLine) {
  if lines.last() is some(last) and last.mark == line.mark and line.credit.carries_on(last.credit) {
    lines[lines.size - 1].credit = Credit { ..last.credit, until: line.credit.until }
  } else {
    lines.push(line)
  }
}
