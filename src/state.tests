// These tests break the rule in `State.rules` on purpose, which the commands never do.

fn watch_by(shopper: Name) -> Watch {
  Watch { shopper, wish: Wish { sizes: :anything, colors: :anything, max_price: 100 } }
}

// Returns whether the rules allow this edit, starting from a line in which Ann has ticket 5.
fn is_allowed(make_edit: fn(edit State)) -> Bool {
  var before = State.new()
  before.watches.put(("coat", 5), watch_by("ann"))

  var after = copy before, tx = saved_state.fake_tx("", Moment.epoch())
  make_edit(edit after)
  saved_state.run_rules(before, after, edit tx)
  tx.broken_rule is none
}

test "nobody can cut in line, or take over a place" {
  expect is_allowed(state => state.watches.put(("coat", 6), watch_by("bo")))
  expect is_allowed(state => state.watches.remove(("coat", 5)))
  expect not is_allowed(state => state.watches.put(("coat", 4), watch_by("bo")))
  expect not is_allowed(state => state.watches.put(("coat", 5), watch_by("bo")))
}
