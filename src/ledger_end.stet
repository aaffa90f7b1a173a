// Finds where the saved hours and signatures end, with the proof that nothing comes after that.
part of ledger

// The latest time at which a signature or any credited time ends, whether or not it's struck.
pub fn Ledger.latest_end(self) -> Second {
  // The harm: a clock that starts here can't credit a second again, or one that's been signed for.
  claim every supervisor: Name {
    every second: Int {
      every to: Name? {
        if second >= result { @times_credited(supervisor, second, to) == 0 }
      }
    }
  }

  claim every apprentice: Name {
    every supervisor: Name { @signed_until(apprentice, supervisor) <= result }
  }

  counted = latest_in(@entries, entry => entry.until)
  struck = latest_in(@struck, each => each.credit.until)
  latest = max(max(counted, struck), latest_in(@signatures, until => until))
  prove every supervisor: Name {
    every second: Int {
      every to: Name? {
        if second >= latest { @times_credited(supervisor, second, to) == 0 }
      }
    }
  } by {
    if second >= latest { nothing_after(self, supervisor, second, to) }
  }

  latest
}

proof fn nothing_after(ledger: Ledger, supervisor: Name, second: Int, to: Name?) {
  require every key: (Name, Second) {
    if ledger.entries.row(key) is some(entry) { entry.until <= second }
  }

  require every key: (Name, Second) {
    if ledger.struck.row(key) is some(each) { each.credit.until <= second }
  }

  claim ledger.times_counted(supervisor, second, to) == 0
  claim ledger.times_struck(supervisor, second, to) == 0

  unfold ledger.entries.sum(entry => if entry.supervisor == supervisor and entry.gives(second, to) {
    1
  } else {
    0
  })

  unfold ledger.struck.sum(
    each => if each.credit.supervisor == supervisor and each.credit.gives(second, to) {
      1
    } else {
      0
    }
  )
}

// This is 0 for an empty table.
fn latest_in<K: store.SavedKey, V: Copy + Owned>(
  table: store.Table<K, V>,
  end_of: pure fn(V) -> Second,
) -> Second {
  claim every key: K {
    if table.row(key) is some(row) { end_of(row) <= result }
  }

  var latest: Second = 0
  for row in table.all() { latest = max(latest, end_of(row.value())) }
  latest
}
