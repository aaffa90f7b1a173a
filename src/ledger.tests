fn credit_of(apprentice: Name, supervisor: Name, from: Second, until: Second) -> Credit {
  Credit { apprentice, supervisor, from, until }
}

// Ann has been credited from 100 to 200, and from 300 to 400.
fn sample() -> Ledger {
  var ledger = Ledger.new()
  ledger.record(credit_of("ann", "sam", 100, 200))
  ledger.record(credit_of("ann", "sam", 300, 400))
  ledger
}

test "a credit extends an entry only if it carries on under the same supervisor" {
  var ledger = sample()
  ledger.record(credit_of("ann", "sam", 400, 410))
  ledger.record(credit_of("ann", "sue", 410, 420))
  ledger.record(credit_of("anna", "sue", 420, 425))
  ledger.record(credit_of("ann", "sam", 200, 210))  // A countersignature may come late.

  expect ledger.entries_from("ann", 0, 9) == [
    credit_of("ann", "sam", 100, 210),
    credit_of("ann", "sam", 300, 410),
    credit_of("ann", "sue", 410, 420),
  ]
  expect ledger.entries_from("ann", 210, 1) == [credit_of("ann", "sam", 300, 410)]
  expect ledger.earned_by("ann") == [("sam", 220), ("sue", 10)]
  expect ledger.supervised_by("sue") == [("ann", 10), ("anna", 5)]
}

// Returns the rule that this edit of the sample breaks.
fn rule_broken_by(make_edit: fn(edit Ledger)) -> Text? { rule_broken_in(sample(), make_edit) }

fn rule_broken_in(before: Ledger, make_edit: fn(edit Ledger)) -> Text? {
  var after = copy before, tx = saved_state.fake_tx("", Moment.epoch())
  make_edit(edit after)
  guard_rules(before, after, edit tx)
  tx.broken_rule.map(failure => "{failure.text()}")
}

test "the rules refuse exactly those credits that overlap one of the apprentice's own" {
  from = each(50, 99, 101, 199, 200, 250, 299, 399, 400)
  until = each(100, 101, 200, 201, 300, 301, 450)
  if from >= until { return }

  overlaps = (from < 200 and until > 100) or (from < 400 and until > 300)
  supervisor: Name = each("sam", "sue")
  broken = rule_broken_by(ledger => ledger.record(credit_of("ann", supervisor, from, until)))
  expect broken == if overlaps { "no second counts twice for an apprentice" } else { none }
  expect rule_broken_by(ledger => ledger.record(credit_of("bob", "sam", from, until))) is none
}

test "the rules refuse to remove or shorten an entry, or to give it to another supervisor" {
  rule = "credited time is never removed or changed"
  expect rule_broken_by(ledger => ledger.entries.remove(("ann", 100))) == rule
  for changed in [credit_of("ann", "sam", 100, 199), credit_of("ann", "sue", 100, 200)] {
    expect rule_broken_by(ledger => ledger.entries.put(("ann", 100), changed)) == rule
  }
}

test "the rules refuse a total that its entries don't add up to" {
  expect rule_broken_by(ledger => ledger.totals.put(("ann", "sam"), Total { seconds: 201 }))
    == "each total is the sum of its entries"
}

test "the rules refuse an entry that's filed under another apprentice or time" {
  key: (Name, Second) = each(("bob", 100), ("ann", 250))
  expect rule_broken_by(ledger => ledger.entries.put(key, credit_of("ann", "sam", 100, 200)))
    == "no second counts twice for an apprentice"
}

test "the rules refuse to add to signed time, or to take a signature back" {
  var signed = sample()
  expect signed.sign("ann", "sam", 410) == 200

  rule = "signed hours never change"
  from: Second = each(50, 200, 400, 409)
  late = credit_of("ann", "sam", from, from + 20)
  expect rule_broken_in(signed, ledger => ledger.record(late)) == rule
  expect rule_broken_in(signed, ledger => ledger.signatures.put(("ann", "sam"), 409)) == rule
  expect rule_broken_in(signed, ledger => ledger.signatures.remove(("ann", "sam"))) == rule

  for fair in [credit_of("ann", "sam", 410, 420), Credit { ..late, supervisor: "sue" }] {
    expect rule_broken_in(signed, ledger => ledger.record(fair)) is none
  }
}

// ## Striking

const all_time = Period { from: 0, until: 1_000 }

// Ann's time from 150 to 200, and from 300 to 350, has been struck.
fn struck_sample() -> Ledger {
  var ledger = sample()
  expect ledger.strike("ann", "sam", Period { from: 150, until: 350 }, "asleep") == 100
  ledger
}

test "struck time leaves the entries and the totals, and keeps its first reason on the sheet" {
  var ledger = struck_sample()
  expect ledger.strike("ann", "sue", all_time, "not mine") == 0
  expect ledger.strike("ann", "sam", Period { from: 140, until: 160 }, "asleep") == 10
  expect ledger.strike("ann", "sam", Period { from: 340, until: 360 }, "lunch") == 10
  expect ledger.sign("ann", "sam", 370) == 50

  lines = [
    SheetLine { credit: credit_of("ann", "sam", 100, 140), mark: :signed },
    SheetLine { credit: credit_of("ann", "sam", 140, 200), mark: :struck("asleep") },
    SheetLine { credit: credit_of("ann", "sam", 300, 350), mark: :struck("asleep") },
    SheetLine { credit: credit_of("ann", "sam", 350, 360), mark: :struck("lunch") },
    SheetLine { credit: credit_of("ann", "sam", 360, 370), mark: :signed },
    SheetLine { credit: credit_of("ann", "sam", 370, 400), mark: :unsigned },
  ]
  for limit in 0..=7 {
    expect ledger.sheet("ann", all_time, limit) == lines.first_items(limit)
  }

  expect ledger.tally("ann", all_time) == Tally { signed: 50, unsigned: 30, struck: 120 }
  expect ledger.earned_by("ann") == [("sam", 80)]
}

test "the rules refuse exactly those strikes that take signed time" {
  from = each(0, 100, 119, 120, 150, 200, 349, 351)
  until = each(100, 101, 130, 150, 351, 360, 400, 450)
  if from > until { return }

  var signed = struck_sample()
  _ = signed.sign("ann", "sam", 120)
  broken = rule_broken_in(signed, ledger => {
    _ = ledger.strike("ann", "sam", Period { from, until }, "why")
  })

  expect broken == if from < 120 and until > 100 { "signed hours never change" } else { none }
}

test "the rules refuse to credit struck time again" {
  (from, until) = each((150, 151), (160, 170), (199, 210), (290, 301))
  again = credit_of("ann", each("sam", "sue"), from, until)
  expect rule_broken_in(struck_sample(), ledger => ledger.record(again))
    == "no second counts twice for an apprentice"
}

test "the rules refuse to drop struck time, or to change or leave out its reason" {
  rule = "struck time keeps its first reason until it's restored"
  unexplained = Struck { credit: credit_of("ann", "sam", 100, 110), reason: 1 }
  expect rule_broken_in(struck_sample(), ledger => ledger.struck.remove(("ann", 150))) == rule
  expect rule_broken_in(struck_sample(), ledger => ledger.reasons.put(0, "lazy")) == rule
  expect rule_broken_by(ledger => ledger.struck.put(("ann", 100), unexplained)) == rule
}

test "the rules refuse struck time that still counts, is already struck or was never credited" {
  from: Second = each(100, 160, 250)
  struck = Struck { credit: credit_of("ann", "sam", from, from + 10), reason: 0 }
  expect rule_broken_in(struck_sample(), ledger => ledger.struck.put(("ann", from), struck))
    == "striking and restoring only move time"
}

// ## Restoring

test "restored time joins the entries beside it, as if it had never been struck" {
  var ledger = struck_sample()
  expect ledger.strike("ann", "sam", Period { from: 120, until: 130 }, "lunch") == 10
  expect ledger.restore("ann", "sue", all_time) == 0

  middle: Second = each(0, 125, 150, 175, 250, 350)
  halves = [Period { from: 0, until: middle }, Period { from: middle, until: 1_000 }]
  var seconds = 0
  for half in each(copy halves[..], halves.reversed()) {
    seconds += ledger.restore("ann", "sam", half)
  }

  expect seconds == 110
  expect ledger.entries_from("ann", 0, 9) == sample().entries_from("ann", 0, 9)
  expect ledger.sheet("ann", all_time, 9) == sample().sheet("ann", all_time, 9)
  expect ledger.earned_by("ann") == [("sam", 200)]
}

test "restored time doesn't join another supervisor's" {
  var ledger = sample()
  ledger.record(credit_of("ann", "sue", 200, 300))
  entries = ledger.entries_from("ann", 0, 9)
  expect ledger.strike("ann", "sue", all_time, "asleep") == 100
  expect ledger.restore("ann", "sue", all_time) == 100
  expect ledger.entries_from("ann", 0, 9) == entries
}

test "a restore is refused, as the rules would refuse it, exactly when it adds to signed time" {
  from = each(0, 150, 169, 170, 171, 250, 349)
  until = each(150, 151, 170, 180, 250, 301, 350, 450)
  if from > until { return }

  period = Period { from, until }
  var signed = struck_sample()
  _ = signed.sign("ann", "sam", 170)
  broken = rule_broken_in(signed, ledger => {
    for struck in signed.struck.all().values() {
      if struck.credit.within(period) is some(credit) { ledger.restore_part(struck, credit) }
    }
  })

  if from < until and from < 170 and until > 150 {
    expect broken == "signed hours never change"
    expect signed.restore("ann", "sam", period) fails :signed
  } else {
    expect broken is none
    struck_seconds = signed.tally("ann", period).struck
    expect signed.restore("ann", "sam", period) == struck_seconds
  }
}

test "the rules refuse to restore time to someone else, or to shorten or reword what's left" {
  var before = struck_sample()
  expect before.strike("ann", "sam", Period { from: 390, until: 400 }, "lunch") == 10

  (restored, left, reason) = each(
    (credit_of("bob", "sam", 160, 200), credit_of("ann", "sam", 150, 160), 0),
    (credit_of("ann", "sue", 160, 200), credit_of("ann", "sam", 150, 160), 0),
    (credit_of("ann", "sam", 160, 200), credit_of("ann", "sam", 150, 159), 0),
    (credit_of("ann", "sam", 160, 200), credit_of("ann", "sam", 150, 160), 1),
  )
  broken = rule_broken_in(before, ledger => {
    ledger.struck.put(("ann", 150), Struck { credit: left, reason })
    ledger.record(restored)
  })

  expect broken == "struck time keeps its first reason until it's restored"
}

test "the rules refuse to restore more than was struck" {
  broken = rule_broken_in(struck_sample(), ledger => {
    ledger.struck.remove(("ann", 150))
    ledger.record(credit_of("ann", "sam", 150, 201))
  })

  expect broken == "striking and restoring only move time"
}

test "the rules refuse to make up struck time, even if as much is restored" {
  broken = rule_broken_in(struck_sample(), ledger => {
    _ = ledger.restore("ann", "sam", Period { from: 150, until: 160 }) catch _ { 0 }
    ledger.struck.put(("ann", 250), Struck { credit: credit_of("ann", "sam", 250, 260), reason: 0 })
  })

  expect broken == "striking and restoring only move time"
}
