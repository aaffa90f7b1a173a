// The saved record of credited time. It holds only what both people have vouched for, so nothing
// ever has to be taken out of it. Each second is either in an entry, and counts, or has been
// struck.
//
// ledger_terms.stet says what the terms in the claims mean.
part ledger_end, ledger_rules, ledger_sheet, ledger_terms

import server/saved_state
import server/store
import ./credit { Credit, times_in }
import ./rejection { Rejection }
import ./units { Name, Period, Reason, Second }

data Total { seconds: Int }
data TotalIndexes { supervisor: store.Index<Name> }

TotalIndexes is store.Indexes<(Name, Name), Total> {
  fn add_keys(edit self, pair: (Name, Name), _total: Total) { @supervisor.add(pair.1) }
}

type ReasonId = Int

data Struck { credit: Credit, reason: ReasonId }

pub type Ledger {
  // The time that counts. The key is the apprentice and the entry's `from`.
  entries: store.Table<(Name, Second), Credit> = store.Table(),

  // The key is the apprentice and the supervisor. A total stays, as 0, if all of it is struck.
  totals: store.Table<(Name, Name), Total, store.InMemory, TotalIndexes> = store.Table(),

  // The time up to which a supervisor has signed for an apprentice, with the same key.
  signatures: store.Table<(Name, Name), Second> = store.Table(),

  // The time that no longer counts, keyed as the entries are.
  struck: store.Table<(Name, Second), Struck> = store.Table(),

  // One strike may cover thousands of entries, so its reason is kept once. It stays when they're
  // restored, since the next id is this table's size.
  reasons: store.Table<ReasonId, Reason> = store.Table(),
}

pub Ledger is store.Tables

pub fn Ledger.new() -> Ledger { Ledger {} }

fn key_of(credit: Credit) -> (Name, Second) { (credit.apprentice, credit.from) }

// ## Recording

pub fn Ledger.record_all(edit self, credits: [Credit]) {
  claim if (old self).is_valid() { @is_valid() and @has_gained(old self, credits) }

  for done, credit in credits {
    invariant if (old self).is_valid() { @is_valid() and @has_gained(old self, credits[..done]) }

    @record(credit)
  }
}

// A credit that carries on from an entry extends it, so the ledger doesn't grow with each
// heartbeat.
fn Ledger.record(edit self, credit: Credit) {
  claim if (old self).is_valid() { @is_valid() and @has_gained(old self, [credit]) }
  claim if (old self).is_valid() { @also_counts(old self, [credit]) }

  if not @join_to_earlier(credit) { @entries.insert(key_of(credit), credit) }

  pair = (credit.apprentice, credit.supervisor)
  @totals.put(pair, Total { seconds: (@totals.get(pair)?.seconds else 0) + credit.seconds() })
}

// Extends the entry that this credit carries on from. Returns false if there isn't one.
fn Ledger.join_to_earlier(edit self, credit: Credit) -> Bool {
  earlier = @entry_before(credit.apprentice, credit.from) else return false
  if not credit.carries_on(earlier) { return false }
  @entries.put(key_of(earlier), Credit { ..earlier, until: credit.until })
  true
}

fn Ledger.entry_before(self, apprentice: Name, time: Second) -> Credit? {
  claim if @is_keyed_right() and result is some(entry) {
    entry.apprentice == apprentice and @entries.row((apprentice, entry.from)) == entry
  }

  var earlier = @entries.all().under(apprentice).before((apprentice, time)).reversed()
  earlier.next()?.value()
}

// ## Reviewing

// Returns how many seconds are newly signed.
pub fn Ledger.sign(edit self, apprentice: Name, supervisor: Name, until: Second) -> Int {
  from = @signed_until(apprentice, supervisor)
  if until <= from { return 0 }

  period = Period { from, until }
  var seconds = 0
  for row in @entries_near(apprentice, period) {
    credit = row.value().within(period) else continue
    if credit.supervisor == supervisor { seconds += credit.seconds() }
  }

  @signatures.put((apprentice, supervisor), until)
  seconds
}

// Returns how many seconds are newly struck.
pub fn Ledger.strike(
  edit self,
  apprentice: Name,
  supervisor: Name,
  period: Period,
  reason: Reason,
) -> Int {
  spec pair = (apprentice, supervisor)
  claim if (old self).is_valid() {
    @is_valid()
      and @has_gained(old self, [])
      and @counts_the_same_outside(old self, pair, period)
      and @total_of(pair) == (old self).total_of(pair) - result
  }

  reason_id = @reasons.size()
  var seconds = 0
  for key in @entries_near(apprentice, period).keys() {
    invariant if (old self).is_valid() {
      @is_valid()
        and @has_gained(old self, [])
        and @counts_the_same_outside(old self, pair, period)
        and @total_of(pair) == (old self).total_of(pair) - seconds
    }

    entry = @entries.get(key) else panic("striking one entry leaves the others alone")
    if entry.supervisor == supervisor { seconds += @strike_entry(entry, period, reason_id) }
  }

  if seconds > 0 { @reasons.insert(reason_id, reason) }
  seconds
}

// Strikes the part of an entry that's in the period, and leaves an entry for each side of it.
fn Ledger.strike_entry(edit self, entry: Credit, period: Period, reason: ReasonId) -> Int {
  spec owners = (entry.apprentice, entry.supervisor)
  claim if (old self).is_valid() and (old @entries).row(key_of(entry)) == entry {
    @is_valid()
      and @has_gained(old self, [])
      and @counts_the_same_outside(old self, owners, period)
      and @total_of(owners) == (old self).total_of(owners) - result
  }

  credit = entry.within(period) else return 0
  @entries.remove(key_of(entry))
  if entry.before(credit.from) is some(earlier) { @entries.insert(key_of(earlier), earlier) }
  if entry.since(credit.until) is some(later) { @entries.insert(key_of(later), later) }
  @struck.insert(key_of(credit), Struck { credit, reason })

  pair = (credit.apprentice, credit.supervisor)
  total = @totals.get(pair) else panic("every entry is in a total")
  @totals.put(pair, Total { seconds: total.seconds - credit.seconds() })
  credit.seconds()
}

// Returns how many seconds are newly restored. It fails if that would add to signed hours.
pub fn Ledger.restore(edit self, apprentice: Name, supervisor: Name, period: Period) -> Int {
  spec pair = (apprentice, supervisor)
  claim if succeeds and (old self).is_valid() {
    @is_valid()
      and @has_gained(old self, [])
      and @only_gives_back(old self)
      and @counts_the_same_outside(old self, pair, period)
      and @keeps_signed_hours(old self)
      and @total_of(pair) == (old self).total_of(pair) + result
  }

  signed_until = @signed_until(apprentice, supervisor)
  var seconds = 0
  for key in @struck_near(apprentice, period).keys() {
    invariant if (old self).is_valid() {
      @is_valid()
        and @has_gained(old self, [])
        and @only_gives_back(old self)
        and @counts_the_same_outside(old self, pair, period)
        and @keeps_signed_hours(old self)
        and @total_of(pair) == (old self).total_of(pair) + seconds
    }

    struck = @struck.get(key) else panic("restoring one span leaves the others alone")
    credit = struck.credit.within(period) else continue
    if credit.supervisor != supervisor { continue }
    if credit.from < signed_until { fail Rejection.signed }

    prove key.0 == apprentice
    prove if (old self).is_valid() { key == key_of(struck.credit) }
    prove if (old self).is_valid() { (credit.apprentice, credit.supervisor) == pair }
    prove struck.credit.within(Period { from: credit.from, until: credit.until }) == credit
    @restore_part(struck, credit)
    seconds += credit.seconds()
  }

  seconds
}

// Makes part of a struck span count again, and leaves each side of it struck.
fn Ledger.restore_part(edit self, struck: Struck, credit: Credit) {
  spec owners = (credit.apprentice, credit.supervisor)
  spec period = Period { from: credit.from, until: credit.until }
  claim if (old self).is_valid()
      and (old @struck).row(key_of(struck.credit)) == struck
      and struck.credit.within(period) == credit {
    @is_valid()
      and @has_gained(old self, [])
      and @also_counts(old self, [credit])
      and @total_of(owners) == (old self).total_of(owners) + credit.seconds()
  }

  @struck.remove(key_of(struck.credit))
  if struck.credit.before(credit.from) is some(earlier) {
    @struck.insert(key_of(earlier), Struck { ..struck, credit: earlier })
  }

  if struck.credit.since(credit.until) is some(later) {
    @struck.insert(key_of(later), Struck { ..struck, credit: later })
  }

  @record(credit)
  @join_at(credit.apprentice, credit.until)
}

// Makes one entry of two that meet at this time, if they have the same supervisor.
fn Ledger.join_at(edit self, apprentice: Name, time: Second) {
  claim if (old self).is_valid() { @is_valid() and @has_gained(old self, []) }
  claim if (old self).is_valid() { @also_counts(old self, []) }

  later = @entries.get((apprentice, time)) else return
  if @join_to_earlier(later) { @entries.remove(key_of(later)) }
}

// ## Reading

// This is 0 if the supervisor has never signed for the apprentice.
pub fn Ledger.signed_until(self, apprentice: Name, supervisor: Name) -> Second {
  @signatures.get((apprentice, supervisor)) else 0
}

// How many seconds count for an apprentice, under each supervisor who has ever credited them.
pub fn Ledger.earned_by(self, apprentice: Name) -> List<(Name, Int)> {
  claim every (supervisor, seconds) in result {
    @totals.row((apprentice, supervisor))?.seconds == seconds
  }

  @totals.all().under(apprentice).map(row => (row.key().1, row.value().seconds))
}

// How many seconds a supervisor has vouched for and not struck, for each apprentice.
pub fn Ledger.supervised_by(self, supervisor: Name) -> List<(Name, Int)> {
  @totals
    .all_with_key(it => it.supervisor, supervisor)
    .map(row => (row.key().0, row.value().seconds))
}

// Everyone who has ever been credited.
pub fn Ledger.apprentices(self) -> Set<Name> { Set.of(@totals.all().map(row => row.key().0)) }

// An apprentice's first entries that begin at `time` or later, oldest first.
pub fn Ledger.entries_from(self, apprentice: Name, time: Second, limit: Size) -> List<Credit> {
  claim if @is_keyed_right() { result.all(entry => entry.apprentice == apprentice) }

  @entries.all().under(apprentice).from((apprentice, time)).limit(limit).values()
}

// An apprentice's entries that begin in the period, and the one before, which may reach into it.
fn Ledger.entries_near(
  self,
  apprentice: Name,
  period: Period,
) -> store.Iter<(Name, Second), Credit> {
  first = @entry_before(apprentice, period.from)?.from else period.from
  @entries.all().under(apprentice).from((apprentice, first)).before((apprentice, period.until))
}

fn Ledger.struck_near(
  self,
  apprentice: Name,
  period: Period,
) -> store.Iter<(Name, Second), Struck> {
  first = @struck_before(apprentice, period.from)?.credit.from else period.from
  @struck.all().under(apprentice).from((apprentice, first)).before((apprentice, period.until))
}

fn Ledger.struck_before(self, apprentice: Name, time: Second) -> Struck? {
  var earlier = @struck.all().under(apprentice).before((apprentice, time)).reversed()
  earlier.next()?.value()
}
