// What's checked of every change to the ledger, before it's saved.
part of ledger

// Refuses a change that would damage the record, whatever code made it.
pub fn guard_rules(before: Ledger, after: Ledger, edit tx: saved_state.Tx) {
  nothing_is_lost = after.entries.all_changes(before.entries, (_, was, now) => {
    old_entry = was else return true
    is_extended = now is some(entry)
      and entry.until >= old_entry.until
      and entry == Credit { ..old_entry, until: entry.until }
    is_extended or after.has_pieces_of(old_entry, reason: none)
  })

  tx.guard_rule("credited time is never removed or changed", nothing_is_lost)

  nothing_overlaps = after.entries.all_changes(before.entries, (key, _, now) => {
    entry = now else return true
    key == (entry.apprentice, entry.from) and after.overlaps_no_other(entry)
  })

  tx.guard_rule("no second counts twice for an apprentice", nothing_overlaps)

  reasons_stay = after.struck.all_changes(before.struck, (_, was, _) => {
    struck = was else return true
    after.has_pieces_of(struck.credit, struck.reason)
  })

  strikes_stand = reasons_stay
    and after.reasons.all_old_rows(before.reasons, _ => false)
    and after.struck.all_new_values(
      before.struck,
      struck => struck.reason,
      id => after.reasons.has(id),
    )
  tx.guard_rule("struck time keeps its first reason until it's restored", strikes_stand)

  // Nothing is lost, so if a review adds no time in all, then none is made up or listed twice.
  newly_struck = after.struck.total_change(before.struck, struck => struck.credit.seconds())
  reviews_move_time = after.struck.all_changes(before.struck, (_, _, _) => false)
    or (after.entries.total_change(before.entries, entry => entry.seconds()) == -newly_struck
      and after.struck.all_changes(before.struck, (key, _, now) => {
        struck = now else return true
        key == key_of(struck.credit)
      }))

  tx.guard_rule("striking and restoring only move time", reviews_move_time)

  totals_match = after.entries.totals_match(
    before.entries,
    key: entry => (entry.apprentice, entry.supervisor),
    amount: entry => entry.until - entry.from,
    totals: after.totals,
    totals_before: before.totals,
    total: total => total.seconds,
  )
  tx.guard_rule("each total is the sum of its entries", totals_match)

  signatures_stand = after.signatures.all_changes(before.signatures, (_, was, now) => {
    now is some(until) and until >= (was else 0)
  })

  signed_time_stays = after.entries.all_changes(before.entries, (_, was, now) => {
    before.signed_part(was) == before.signed_part(now)
  })

  tx.guard_rule("signed hours never change", signatures_stand and signed_time_stays)
}

fn Ledger.signed_part(self, row: Credit?) -> Credit? {
  entry = try row
  entry.before(@signed_until(entry.apprentice, entry.supervisor))
}

// Whether all of a credit's time is still here under its supervisor, counted or struck. If a reason
// is given, what's struck has to have that one.
fn Ledger.has_pieces_of(self, credit: Credit, reason: ReasonId?) -> Bool {
  var reached = credit.from
  while reached < credit.until {
    piece = @piece_at(credit.apprentice, reached, reason) else return false
    if piece.supervisor != credit.supervisor { return false }
    reached = piece.until
  }

  true
}

// The entry or the struck span that includes a second.
fn Ledger.piece_at(self, apprentice: Name, second: Second, reason: ReasonId?) -> Credit? {
  // A span that a strike made begins at this very second, and a key is quicker than a search.
  nearest = @struck.get((apprentice, second)) else @struck_before(apprentice, second)
  if nearest is some(struck) and struck.credit.from <= second < struck.credit.until {
    return if reason is none or reason == struck.reason { struck.credit } else { none }
  }

  entry = try @entry_before(apprentice, second + 1)
  if entry.until > second { entry } else { none }
}

// Of an apprentice's entries that begin before this one ends, it has to be the last, and the one
// before it has to be over when it begins. So does any struck time.
fn Ledger.overlaps_no_other(self, entry: Credit) -> Bool {
  if @struck_before(entry.apprentice, entry.until) is some(struck)
      and struck.credit.until > entry.from {
    return false
  }

  latest = @entries.all().under(entry.apprentice).before((entry.apprentice, entry.until))
  match latest.reversed().limit(2).values() {
    [last, previous] => last == entry and previous.until <= entry.from
    [only] => only == entry
    else => false
  }
}
