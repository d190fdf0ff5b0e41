import ./splitting

fn is_allowed(before: State, after: State) -> Bool {
  var tx = saved_state.fake_tx("", Moment.epoch())
  saved_state.run_rules(before, after, edit tx)
  tx.broken_rule is none
}

test "a change may add a revision, but not remove or replace one" {
  empty = State {}
  var first = copy empty, other = copy empty
  _ = first.articles.publish("post", splitting.split("a"))
  _ = other.articles.publish("post", splitting.split("b"))
  expect is_allowed(empty, first)
  expect not is_allowed(first, empty)
  expect not is_allowed(first, other)
}
