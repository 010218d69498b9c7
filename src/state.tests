// These tests break each rule in `State.rules` on purpose. The mutations never do, so nothing else
// would notice if a rule were weakened or removed.

const merger = Matter { title: "Merger", client: "Acme", lawyers_needed: 1 }

// Returns the name of the rule that this change breaks, or none if it's allowed.
fn broken_by(user_id: Str, role: Role, change: fn(edit State)) -> Text? {
  var before = State {}
  var after = copy before, tx = saved_state.fake_tx(user_id, Moment.epoch(), role.rank())
  change(edit after)
  saved_state.run_rules(before, after, edit tx)
  tx.broken_rule.map(rule => "{rule.text()}")
}

test "only an officer sets someone else's name" {
  expect broken_by("ann", :lawyer, db => db.names.put("ann", "Ann")) is none
  expect broken_by("olga", :officer, db => db.names.put("ann", "Ann")) is none
  expect broken_by("bo", :lawyer, db => db.names.put("ann", "Ann"))
    == "only an officer sets someone else's name"
}

test "only an officer changes matters" {
  expect broken_by("olga", :officer, db => db.matters.put(9, merger)) is none
  expect broken_by("ann", :lawyer, db => db.matters.put(9, merger))
    == "only an officer changes matters"
}
