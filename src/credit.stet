import ./units { Name, Period, Second, last_second }

// Time that an apprentice spent under a supervisor. It includes `from`, but not `until`.
pub data Credit { apprentice: Name, supervisor: Name, from: Second, until: Second }
  where from < until

pub fn Credit.seconds(self) -> Int { @until - @from }

// The part of this that's in the period.
pub fn Credit.within(self, period: Period) -> Credit? {
  claim every second: Int {
    (result is some(inside) and inside.includes(second))
      == (@includes(second) and period.includes(second))
  }

  from = max(@from, period.from)
  until = min(@until, period.until)
  if from < until { Credit { ..self, from, until } } else { none }
}

pub fn Credit.before(self, time: Second) -> Credit? { @within(Period { from: 0, until: time }) }

pub fn Credit.since(self, time: Second) -> Credit? {
  @within(Period { from: time, until: last_second })
}

// Whether this begins where an earlier credit of the apprentice's ends, under the same supervisor.
pub fn Credit.carries_on(self, earlier: Credit) -> Bool {
  earlier.until == @from and earlier.supervisor == @supervisor
}

pub spec fn Credit.includes(self, second: Int) -> Bool { @from <= second < @until }

// Whether this gives the second to one apprentice, or with none, to any.
pub spec fn Credit.gives(self, second: Int, to: Name?) -> Bool {
  @includes(second) and (to is none or to == @apprentice)
}

// How many of these credits give a second under this supervisor.
pub spec fn times_in(credits: [Credit], supervisor: Name, second: Int, to: Name?) -> Int {
  credits.count(credit => credit.supervisor == supervisor and credit.gives(second, to))
}
