// These tests break each rule in `State.rules` on purpose. The routes never do, so nothing else
// would notice if a rule were weakened or removed.

fn is_allowed(before: State, make_edit: fn(edit State)) -> Bool {
  var after = copy before, tx = saved_state.fake_tx("ann", Moment.epoch())
  make_edit(edit after)
  saved_state.run_rules(before, after, edit tx)
  tx.broken_rule is none
}

test "a published edition never changes" {
  var before = State {}
  description = Frozen.of(Description { operations: Map() })
  before.editions.insert(1, Edition { description, published_at: Moment.epoch() })
  later = Edition { description, published_at: Moment.epoch() + 1h }
  expect is_allowed(before, state => state.editions.put(2, later))
  expect not is_allowed(before, state => state.editions.put(1, later))
  expect not is_allowed(before, state => state.editions.remove(1))
}
