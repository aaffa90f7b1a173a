import ./credit { Credit }

test "every change to the state has to follow the ledger's rules" {
  var before = State {}
  before.ledger.record_all([Credit { apprentice: "ann", supervisor: "sam", from: 0, until: 10 }])

  var after = copy before, tx = saved_state.fake_tx("", Moment.epoch())
  after.ledger.record_all([Credit { apprentice: "ann", supervisor: "sue", from: 5, until: 15 }])
  saved_state.run_rules(before, after, edit tx)
  expect tx.broken_rule.map(failure => "{failure.text()}")
    == "no second counts twice for an apprentice"
}
