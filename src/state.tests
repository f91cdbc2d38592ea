// These tests break each rule in `State.rules` on purpose. The routes never do, so nothing else
// would notice if a rule were weakened or removed.
import ./samples { edited, parse, shop }

fn is_allowed(before: State, role: Role, make_edit: fn(edit State)) -> Bool {
  var after = copy before, tx = saved_state.fake_tx("ann", Moment.epoch(), role.rank)
  make_edit(edit after)
  saved_state.run_rules(before, after, edit tx)
  tx.broken_rule is none
}

fn edition_of(description: Str) -> Edition {
  Edition {
    description: Frozen.of(parse(description)),
    changes: Frozen.of(List<Change>()),
    published_at: Moment.epoch(),
  }
}

fn draft_of(description: Str) -> Draft {
  Draft { title: "Next", revision: 1, description: Frozen.of(parse(description)) }
}

fn live_shop() -> State {
  var state = State {}
  state.editions.insert(1, edition_of(shop))
  state
}

test "a published edition never changes" {
  other = edition_of(edited(shop, "Shows one order.", "Shows an order."))
  expect is_allowed(live_shop(), :admin, state => state.editions.put(2, other))
  expect not is_allowed(live_shop(), :admin, state => state.editions.put(1, other))
  expect not is_allowed(live_shop(), :admin, state => state.editions.remove(1))
}

test "only maintainers publish" {
  expect is_allowed(State {}, :maintainer, state => state.editions.put(1, edition_of(shop)))
  expect not is_allowed(State {}, :engineer, state => state.editions.put(1, edition_of(shop)))
}

test "only staff change drafts" {
  expect is_allowed(State {}, :engineer, state => state.drafts.put("d", draft_of(shop)))
  expect not is_allowed(State {}, :partner, state => state.drafts.put("d", draft_of(shop)))
}

test "there are at most 200 drafts" {
  draft = draft_of(shop)
  count = each(200, 201)
  fits =
    is_allowed(State {}, :engineer, state => for i in 0..count { state.drafts.put("{i}", draft) })
  expect fits == (count == 200)
}
