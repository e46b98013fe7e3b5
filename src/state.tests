// These tests break each rule in `State.rules` on purpose. The routes never do, so nothing else
// would notice if a rule were weakened or removed.

// Returns the name or the message of the rule that an edit breaks, or "" if it breaks none.
fn broken_rule(before: State, user_id: Str, role: Int, make_edit: fn(edit State)) -> Text {
  var after = copy before, tx = saved_state.fake_tx(user_id, Moment.epoch(), role)
  make_edit(edit after)
  saved_state.run_rules(before, after, edit tx)
  if tx.broken_rule is some(rule) { "{rule.text()}" } else { "" }
}

fn add_topics(edit state: State, count: Int) {
  for i in 0..count { state.topics.put("topic-{i}", Offered {}) }
}

test "only supervisors change the catalog" {
  expect broken_rule(State {}, "sue", 1, state => add_topics(edit state, 1)) == ""
  expect broken_rule(State {}, "ann", 0, state => add_topics(edit state, 1))
    == "only supervisors change the catalog"
}

test "the catalog is bounded" {
  expect broken_rule(State {}, "sue", 1, state => add_topics(edit state, 200)) == ""
  expect broken_rule(State {}, "sue", 1, state => add_topics(edit state, 201))
    == "The catalog is full."
}
