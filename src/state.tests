// These tests break each rule in `State.rules` on purpose. The routes never do, so nothing else
// would notice if a rule were weakened or removed.

fn is_allowed(before: State, make_edit: fn(edit State)) -> Bool {
  var after = copy before, tx = saved_state.fake_tx("ann", Moment.epoch())
  make_edit(edit after)
  saved_state.run_rules(before, after, edit tx)
  tx.broken_rule is none
}

fn add_drafts(edit state: State, count: Int) {
  for number in 0..count {
    state.drafts.put("{number}", Draft { title: "Bridge works" })
  }
}

test "there are at most 100 drafts" {
  expect is_allowed(State {}, state => add_drafts(edit state, 100))
  expect not is_allowed(State {}, state => add_drafts(edit state, 101))
}
