// What the terms in the ledger's claims mean. None of this runs.
part of ledger

// ## One ledger

// How many times a second has been credited under this supervisor, to one apprentice or to any.
pub spec fn Ledger.times_credited(self, supervisor: Name, second: Int, to: Name?) -> Int {
  @times_counted(supervisor, second, to) + @times_struck(supervisor, second, to)
}

pub spec fn Ledger.times_counted(self, supervisor: Name, second: Int, to: Name?) -> Int {
  @entries.sum(entry => if entry.supervisor == supervisor and entry.gives(second, to) {
    1
  } else {
    0
  })
}

pub spec fn Ledger.times_struck(self, supervisor: Name, second: Int, to: Name?) -> Int {
  claim result >= 0

  @struck.sum(each => if each.credit.supervisor == supervisor and each.credit.gives(second, to) {
    1
  } else {
    0
  })
}

pub spec fn Ledger.total_of(self, pair: (Name, Name)) -> Int { @totals.row(pair)?.seconds else 0 }

pub spec fn Ledger.is_valid(self) -> Bool { @is_keyed_right() and @adds_up() }

spec fn Ledger.is_keyed_right(self) -> Bool {
  every key: (Name, Second) {
    if @entries.row(key) is some(entry) { key == (entry.apprentice, entry.from) }
  }
    and every key: (Name, Second) {
      if @struck.row(key) is some(struck) { key == (struck.credit.apprentice, struck.credit.from) }
    }
}

// Each total is as many seconds as its entries have.
spec fn Ledger.adds_up(self) -> Bool {
  every pair: (Name, Name) {
    @total_of(pair) == @entries.sum(entry => if (entry.apprentice, entry.supervisor) == pair {
      entry.until - entry.from
    } else {
      0
    })
  }
}

// ## A ledger, and how it was

// It has every second that `was` has, for the same apprentice and under the same supervisor.
pub spec fn Ledger.has_all_of(self, was: Ledger) -> Bool {
  every supervisor: Name {
    every second: Int {
      every to: Name? {
        @times_credited(supervisor, second, to) >= was.times_credited(supervisor, second, to)
      }
    }
  }
}

// Whether this is the ledger `was`, with just the seconds of these credits added.
pub spec fn Ledger.has_gained(self, was: Ledger, credits: [Credit]) -> Bool {
  every supervisor: Name {
    every second: Int {
      every to: Name? {
        @times_credited(supervisor, second, to)
          == was.times_credited(supervisor, second, to) + times_in(credits, supervisor, second, to)
      }
    }
  }
}

// What counts is what did in `was`, and the seconds of these credits.
spec fn Ledger.also_counts(self, was: Ledger, credits: [Credit]) -> Bool {
  every supervisor: Name {
    every second: Int {
      every to: Name? {
        @times_counted(supervisor, second, to)
          == was.times_counted(supervisor, second, to) + times_in(credits, supervisor, second, to)
      }
    }
  }
}

// The same seconds count as in `was`.
pub spec fn Ledger.counts_the_same(self, was: Ledger) -> Bool {
  every supervisor: Name {
    every second: Int {
      every apprentice: Name {
        @times_counted(supervisor, second, apprentice)
          == was.times_counted(supervisor, second, apprentice)
      }
    }
  }
}

// The same seconds count as in `was`, apart from this pair's in the period.
pub spec fn Ledger.counts_the_same_outside(
  self,
  was: Ledger,
  pair: (Name, Name),
  period: Period,
) -> Bool {
  every supervisor: Name {
    every second: Int {
      every apprentice: Name {
        ((apprentice, supervisor) == pair and period.includes(second))
          or @times_counted(supervisor, second, apprentice)
            == was.times_counted(supervisor, second, apprentice)
      }
    }
  }
}

// Each second that counted in `was` still does, and none counts more often than `was` had it.
pub spec fn Ledger.only_gives_back(self, was: Ledger) -> Bool {
  every supervisor: Name {
    every second: Int {
      every apprentice: Name {
        was.times_counted(supervisor, second, apprentice)
          <= @times_counted(supervisor, second, apprentice)
          <= was.times_credited(supervisor, second, apprentice)
      }
    }
  }
}

// What was signed in `was` still is, and each second before a signature counts as it did.
pub spec fn Ledger.keeps_signed_hours(self, was: Ledger) -> Bool {
  every supervisor: Name {
    every apprentice: Name {
      @signed_until(apprentice, supervisor) >= was.signed_until(apprentice, supervisor)
        and every second in 0..was.signed_until(apprentice, supervisor) {
          @times_counted(supervisor, second, apprentice)
            == was.times_counted(supervisor, second, apprentice)
        }
    }
  }
}

// It has the same strikes and signatures as `was`.
pub spec fn Ledger.has_same_reviews(self, was: Ledger) -> Bool {
  identical(@struck, was.struck)
    and identical(@reasons, was.reasons)
    and identical(@signatures, was.signatures)
}
