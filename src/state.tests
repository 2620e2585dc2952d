// These tests break each rule in `State.rules` on purpose. The routes never do, so nothing else
// would notice if a rule were weakened or removed.

// Returns whether the rules let this member make this edit.
fn is_allowed(user_id: Str, role: Role, make_edit: fn(edit State)) -> Bool {
  before = State {}
  var after = copy before, tx = saved_state.fake_tx(user_id, Moment.epoch(), role.rank)
  make_edit(edit after)
  saved_state.run_rules(before, after, edit tx)
  tx.broken_rule is none
}

test "only a manager changes a category" {
  category = Category { version: 1, definition: Definition { name: "Giyim", attributes: [] } }
  expect is_allowed("meral", :manager, state => state.categories.put("giyim", category))
  expect not is_allowed("ann", :seller, state => state.categories.put("giyim", category))
}
