import ./units { Name, Second }

// Time that an apprentice spent under a supervisor. It includes `from`, but not `until`.
pub data Credit { apprentice: Name, supervisor: Name, from: Second, until: Second }
  where from < until

pub fn Credit.seconds(self) -> Int { @until - @from }

pub spec fn Credit.includes(self, second: Int) -> Bool { @from <= second < @until }

// Whether this gives the second to one apprentice, or with none, to any.
pub spec fn Credit.gives(self, second: Int, to: Name?) -> Bool {
  @includes(second) and (to is none or to == @apprentice)
}

// How many of these credits give a second under this supervisor.
pub spec fn times_in(credits: [Credit], supervisor: Name, second: Int, to: Name?) -> Int {
  credits.count(credit => credit.supervisor == supervisor and credit.gives(second, to))
}
