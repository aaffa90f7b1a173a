import ./units { Name, Second }

// Time that an apprentice spent under a supervisor. It includes `from`, but not `until`.
pub data Credit { apprentice: Name, supervisor: Name, from: Second, until: Second }
  where from < until

pub fn Credit.seconds(self) -> Int { @until - @from }

pub spec fn Credit.includes(self, second: Int) -> Bool { @from <= second < @until }
