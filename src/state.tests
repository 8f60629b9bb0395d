// These tests break each rule in `State.rules` on purpose. The routes never do, so nothing else
// would notice if a rule were weakened or removed.

// Returns the name of the rule that `user_id` breaks by making this edit.
fn broken_rule(before: State, user_id: Str, make_edit: fn(edit State)) -> Text? {
  role = if user_id == "admin" { admin_role } else { 0 }
  var after = copy before, tx = saved_state.fake_tx(user_id, Moment.epoch(), role)
  make_edit(edit after)
  saved_state.run_rules(before, after, edit tx)
  "{try tx.broken_rule}"
}

test "only an admin gives out roles" {
  expect broken_rule(State {}, "admin", state => state.roles.put("eve", [:mechanic])) is none
  expect broken_rule(State {}, "eve", state => state.roles.put("eve", [:mechanic]))
    == "only an admin gives out roles"
}

test "a part is never removed from the catalog" {
  var before = State {}
  before.catalog.put("floor", Design { slot: "floor", fit_minutes: 1, remove_minutes: 1 })
  expect broken_rule(before, "eve", state => state.catalog.remove("floor"))
    == "a part is never removed from the catalog"
}
