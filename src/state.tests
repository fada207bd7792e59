// These tests break each rule in `State.rules` on purpose. The handlers never do, so nothing else
// would notice if a rule were weakened or removed.

// Returns the rule that `user_id` would break by making this edit, or none if it's allowed.
fn broken_rule(user_id: Str, make_edit: fn(edit State)) -> Text? {
  before = State {}
  role = if user_id == "owner" { owner_role } else { 0 }
  var after = copy before, tx = saved_state.fake_tx(user_id, Moment.epoch(), role: role)
  make_edit(edit after)
  saved_state.run_rules(before, after, edit tx)
  tx.broken_rule.map(failure => "{failure.text()}")
}

fn add_corners(edit state: State, count: Int) {
  for number in 0..count { state.corners.put("c{number}", Corner { name: "Corner" }) }
}

test "only the owner changes the map" {
  expect broken_rule("owner", state => add_corners(edit state, 1)) is none
  expect broken_rule("ann", state => add_corners(edit state, 1)) == "only the owner changes the map"
}

test "the map has at most 5,000 corners" {
  expect broken_rule("owner", state => add_corners(edit state, 5_000)) is none
  expect broken_rule("owner", state => add_corners(edit state, 5_001)) == "The map is full."
}
