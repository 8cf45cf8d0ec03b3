// These tests break each rule in `State.rules` on purpose. The routes never do, so nothing else
// would notice if a rule were weakened or removed.

// Returns the name of the rule that an edit breaks, or none if it's allowed.
fn broken_by(before: State, user_id: Str, role: Int, make_edit: fn(edit State)) -> Text? {
  var after = copy before, tx = saved_state.fake_tx(user_id, Moment.epoch(), role: role)
  make_edit(edit after)
  saved_state.run_rules(before, after, edit tx)
  tx.broken_rule.map(broken => "{broken.text()}")
}

fn open_monday(edit state: State) {
  state.labs.put("monday", Lab { title: "Monday", opened_at: Moment.epoch() })
  state.open_lab = "monday"
}

test "only an instructor opens or closes a lab" {
  expect broken_by(State {}, "ida", instructor_role, open_monday) is none
  expect broken_by(State {}, "ann", 0, open_monday) == "only an instructor opens or closes a lab"
}
