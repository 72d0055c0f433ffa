// These break each rule in `State.rules` on purpose. The routes never do, so nothing else would
// notice if a rule were weakened.

// Returns whether the rules let `user_id` make this edit.
fn is_allowed(user_id: Str, make_edit: fn(edit State)) -> Bool {
  before = State {}
  role = if user_id == "operator" { operator_role } else { 0 }
  var after = copy before, tx = saved_state.fake_tx(user_id, Moment.epoch(), role)
  make_edit(edit after)
  saved_state.run_rules(before, after, edit tx)
  tx.broken_rule is none
}

test "only an operator changes the policy" {
  toys = Category { deals_per_hour: 1 }
  expect is_allowed("operator", state => state.categories.put("toys", toys))
  expect not is_allowed("ayse", state => state.categories.put("toys", toys))
  expect is_allowed("operator", state => state.policy.look_back_days = 1)
  expect not is_allowed("ayse", state => state.policy.look_back_days = 1)
}
