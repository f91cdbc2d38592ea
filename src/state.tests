// These tests break each rule in `State.rules` on purpose. The routes never do, so nothing else
// would notice if a rule were weakened or removed.
import ./comparison { compare }
import ./samples { edited, parse, shop, without_zip }

fn is_allowed(before: State, role: Role, make_edit: fn(edit State)) -> Bool {
  var after = copy before, tx = saved_state.fake_tx("ann", Moment.epoch(), role.rank)
  make_edit(edit after)
  saved_state.run_rules(before, after, edit tx)
  tx.broken_rule is none
}

fn edition_of(description: Str) -> Edition {
  Edition {
    draft_id: "d",
    description: Frozen.of(parse(description)),
    changes: Frozen.of(List<Change>()),
    published_at: Moment.epoch(),
  }
}

fn draft_of(description: Str) -> Draft {
  Draft { title: "Next", revision: 1, description: Frozen.of(parse(description)) }
}

// A notice of 30 days that draft "d" removes the shop's zip.
fn zip_notice(given_at: Moment = Moment.epoch()) -> Notice {
  Notice {
    draft_id: "d",
    edition: 1,
    message: "No more zips.",
    given_at,
    days: 30,
    comparison: Frozen.of(compare(parse(shop), parse(without_zip(shop)))),
    changes: Frozen.of(List<Change>()),
  }
}

fn live_shop() -> State {
  var state = State {}
  state.editions.insert(1, edition_of(shop))
  state
}

test "a published edition never changes" {
  other = edition_of(edited(shop, "Shows one order.", "Shows an order."))
  expect is_allowed(live_shop(), :admin, state => state.editions.put(2, other))
  expect not is_allowed(live_shop(), :admin, state => state.editions.put(1, other))
  expect not is_allowed(live_shop(), :admin, state => state.editions.remove(1))
}

test "a breaking change waits for its notice period" {
  breaking = edition_of(without_zip(shop))
  var before = live_shop()
  expect not is_allowed(before, :admin, state => state.editions.put(2, breaking))

  before.notices.put("n", zip_notice(Moment.epoch() - 720h + 1ms))
  expect not is_allowed(before, :admin, state => state.editions.put(2, breaking))

  before.notices.put("n", zip_notice(Moment.epoch() - 720h))
  expect is_allowed(before, :admin, state => state.editions.put(2, breaking))
  expect not is_allowed(before, :admin, state => state.editions.put(3, breaking))
}

test "a notice is never backdated or edited" {
  var before = live_shop()
  backdated = zip_notice(Moment.epoch() - 1ms)
  expect not is_allowed(before, :admin, state => state.notices.put("n", backdated))

  before.notices.put("n", zip_notice())
  shortened = Notice { ..zip_notice(), days: 1 }
  expect not is_allowed(before, :admin, state => state.notices.put("n", shortened))
  expect is_allowed(before, :admin, state => state.notices.remove("n"))
}

test "only maintainers publish editions and notices" {
  expect is_allowed(State {}, :maintainer, state => state.notices.put("n", zip_notice()))
  expect not is_allowed(State {}, :engineer, state => state.notices.put("n", zip_notice()))
  expect is_allowed(State {}, :maintainer, state => state.editions.put(1, edition_of(shop)))
  expect not is_allowed(State {}, :engineer, state => state.editions.put(1, edition_of(shop)))
}

test "only staff change drafts" {
  expect is_allowed(State {}, :engineer, state => state.drafts.put("d", draft_of(shop)))
  expect not is_allowed(State {}, :partner, state => state.drafts.put("d", draft_of(shop)))
}

test "there are at most 200 drafts" {
  draft = draft_of(shop)
  count = each(200, 201)
  fits =
    is_allowed(State {}, :engineer, state => for i in 0..count { state.drafts.put("{i}", draft) })
  expect fits == (count == 200)
}

test "a draft has at most 10 notices" {
  notice = zip_notice()
  count = each(10, 11)
  fits =
    is_allowed(State {}, :admin, state => for i in 0..count { state.notices.put("{i}", notice) })
  expect fits == (count == 10)
}

test "a partner changes only their own registrations" {
  (id, owner) = (each("ann", "bo"), each("ann", "bo"))
  row = Private(owner, Set<Text>())
  expect is_allowed(State {}, :admin, state => state.registrations.put(id, row))
    == (id == "ann" and owner == "ann")
}
