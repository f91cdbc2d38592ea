// These tests break each rule in `State.rules` on purpose. The routes never do, so nothing else
// would notice if a rule were weakened or removed.
import server/members
import ./samples {
  changes_between, edited, parse, shop, with_city, with_depot, with_optional_depot, with_order_doc,
  without_zip,
}

// The first rule that an edit breaks. Rules overlap, so a test says which one it means.
fn broken_rule(before: State, role: Role, make_edit: fn(edit State)) -> Text? {
  var after = copy before, tx = saved_state.fake_tx("ann", Moment.epoch(), role.rank)
  make_edit(edit after)
  saved_state.run_rules(before, after, edit tx)
  tx.broken_rule.map(broken => "{broken}")
}

fn is_allowed(before: State, role: Role, make_edit: fn(edit State)) -> Bool {
  broken_rule(before, role, make_edit) is none
}

fn edition_of(description: Str) -> Edition {
  Edition {
    draft_id: "d",
    description: Frozen.of(parse(description)),
    changes: Frozen.of(List<Change>()),
    published_at: Moment.epoch(),
  }
}

fn draft_row(description: Str) -> Draft {
  Draft { title: "Next", revision: 1, description: Frozen.of(parse(description)) }
}

// A notice of 30 days that draft "d" removes the shop's zip.
fn zip_notice(given_at: Moment = Moment.epoch()) -> Notice {
  Notice {
    draft_id: "d",
    edition: 1,
    message: "No more zips.",
    given_at,
    days: 30,
    comparison: Frozen.of(compare(parse(shop), parse(without_zip(shop)))),
    changes: Frozen.of(changes_between(parse(shop), parse(without_zip(shop)))),
    draft: Frozen.of(Description.empty()),
  }
}

// The shop is live, and this is draft "d".
fn live_shop(draft: Str) -> State {
  var state = State {}
  state.editions.insert(1, edition_of(shop))
  state.drafts.insert("d", draft_row(draft))
  state
}

test "a published edition never changes" {
  reworded = edited(shop, "Shows one order.", "Shows an order.")
  (before, other) = (live_shop(reworded), edition_of(reworded))
  rule = "a published edition never changes"
  expect is_allowed(before, :admin, state => state.editions.put(2, other))
  expect broken_rule(before, :admin, state => state.editions.put(1, other)) == rule
  expect broken_rule(before, :admin, state => state.editions.remove(1)) == rule
}

test "a breaking change waits for its notice period" {
  breaking = edition_of(without_zip(shop))
  rule = "a breaking change waits for its notice period"
  var before = live_shop(without_zip(shop))
  expect broken_rule(before, :admin, state => state.editions.put(2, breaking)) == rule

  before.notices.put("n", zip_notice(Moment.epoch() - 720h + 1ms))
  expect broken_rule(before, :admin, state => state.editions.put(2, breaking)) == rule

  before.notices.put("n", zip_notice(Moment.epoch() - 720h))
  expect is_allowed(before, :admin, state => state.editions.put(2, breaking))
  expect broken_rule(before, :admin, state => state.editions.put(3, breaking))
    == "a new edition has the next number"

  before.notices.put("o", Notice { ..zip_notice(Moment.epoch() - 720h + 1ms), draft_id: "other" })
  expect broken_rule(before, :admin, state => state.editions.put(2, breaking)) == rule
}

test "a new edition is its draft, dated now" {
  (before, drafted) = (live_shop(with_city(shop)), edition_of(with_city(shop)))
  expect is_allowed(before, :admin, state => state.editions.put(2, drafted))

  other = each(
    edition_of(shop),
    Edition { ..drafted, draft_id: "missing" },
    Edition { ..drafted, draft_id: none },
    Edition { ..drafted, published_at: Moment.epoch() - 1ms },
  )
  expect broken_rule(before, :admin, state => state.editions.put(2, other))
    == "a new edition is its draft, dated now"
}

// The shop was edition 1, and this is edition 2.
fn after_shop(live: Str) -> State {
  var state = live_shop(shop)
  state.editions.insert(2, edition_of(live))
  state
}

fn restored_shop() -> Edition {
  Edition { ..edition_of(shop), draft_id: none, restored_from: 1 }
}

test "a restored edition is the one that it names, dated now" {
  wrong = with_order_doc(shop, "Wrong")
  (before, restored) = (after_shop(wrong), restored_shop())
  expect is_allowed(before, :admin, state => state.editions.put(3, restored))

  other = each(
    Edition { ..restored, description: Frozen.of(parse(wrong)) },
    Edition { ..restored, description: Frozen.of(parse(wrong)), restored_from: 2 },
    Edition { ..restored, restored_from: 0 },
    Edition { ..restored, restored_from: 3 },
    Edition { ..restored, draft_id: "d" },
    Edition { ..restored, published_at: Moment.epoch() - 1ms },
  )
  expect broken_rule(before, :admin, state => state.editions.put(3, other))
    == "a restored edition is the one that it names, dated now"
}

test "a restored edition breaks nothing" {
  expect broken_rule(
    after_shop(with_city(shop)),
    :admin,
    state => state.editions.put(3, restored_shop()),
  ) == "a restored edition breaks nothing"
}

test "no edition contradicts an open notice" {
  (announced, type_name) = (with_depot(shop, "string"), each("string", "integer"))
  next = with_optional_depot(shop, type_name)
  var before = live_shop(next)
  before.editions.put(1, edition_of(next))
  before.editions.insert(2, edition_of(shop))
  before.notices.put("n", Notice {
    ..zip_notice(),
    draft_id: "other",
    comparison: Frozen.of(compare(parse(shop), parse(announced))),
    changes: Frozen.of(changes_between(parse(shop), parse(announced))),
    draft: Frozen.of(parse(announced)),
  })

  edition = each(edition_of(next), Edition { ..edition_of(next), draft_id: none, restored_from: 1 })
  rule: Text? = if type_name == "string" { none } else { "no edition contradicts an open notice" }
  expect broken_rule(before, :admin, state => state.editions.put(3, edition)) == rule
}

test "a draft that's behind isn't published or announced" {
  base_edition: Int? = each(none, some(0), some(1), some(2))
  var before = live_shop(shop)
  before.drafts.put("d", Draft { ..draft_row(shop), base_edition })
  rule: Text? = if base_edition is some(0 | 2) {
    "a draft that's behind isn't published or announced"
  } else {
    none
  }

  expect broken_rule(before, :admin, state => state.editions.put(2, edition_of(shop))) == rule
  expect broken_rule(before, :admin, state => state.notices.put("n", zip_notice())) == rule
}

test "a new edition lists just what it changes" {
  draft = without_zip(with_city(shop))
  changes = changes_between(parse(shop), parse(draft))
  listed = each(
    changes,
    List<Change>(),
    changes.filter(change => change.breaking),
    changes + changes,
    changes_between(parse(with_city(shop)), parse(draft)),
  )
  edition = Edition { ..edition_of(draft), changes: Frozen.of(listed) }
  expect live_shop(draft).agrees_with_edition(edition) == (listed == changes)
}

test "a new notice is about its own draft and the live edition, and shows just what breaks" {
  draft = with_depot(without_zip(with_city(shop)), "string")
  var before = live_shop(draft)
  before.drafts.insert("other", draft_row(edited(shop, "POST", "PUT")))
  notice = Notice {
    ..zip_notice(),
    comparison: Frozen.of(compare(parse(shop), parse(draft))),
    changes: Frozen.of(
      changes_between(parse(shop), parse(draft)).filter(change => change.breaking)
    ),
    draft: Frozen.of(parse(draft)),
  }

  expect before.agrees_with_notice(notice)

  expect not before.agrees_with_notice(
    each(
      Notice { ..notice, draft_id: "other" },
      Notice { ..notice, draft_id: "missing" },
      Notice { ..notice, edition: 2 },
      Notice { ..notice, draft: none },
      Notice { ..notice, draft: zip_notice().draft },
      Notice { ..notice, comparison: zip_notice().comparison },
      Notice { ..notice, changes: Frozen.of(copy notice.changes.value[1..]) },
      Notice { ..notice, changes: Frozen.of(changes_between(parse(shop), parse(draft))) },
    )
  )
}

test "a notice is never backdated or edited" {
  rule = "a notice is never backdated or edited"
  var before = live_shop(without_zip(shop))
  backdated = zip_notice(Moment.epoch() - 1ms)
  expect broken_rule(before, :admin, state => state.notices.put("n", backdated)) == rule

  before.notices.put("n", zip_notice())
  shortened = Notice { ..zip_notice(), days: 1 }
  expect broken_rule(before, :admin, state => state.notices.put("n", shortened)) == rule
  expect is_allowed(before, :admin, state => state.notices.remove("n"))
}

test "only maintainers publish editions and notices" {
  role = each(Role.engineer, :maintainer)
  (breaking, safe) = (live_shop(without_zip(shop)), live_shop(shop))
  expect is_allowed(breaking, role, state => state.notices.put("n", zip_notice()))
    == (role == :maintainer)
  expect is_allowed(safe, role, state => state.editions.put(2, edition_of(shop)))
    == (role == :maintainer)
  expect is_allowed(after_shop(shop), role, state => state.editions.put(3, restored_shop()))
    == (role == :maintainer)
}

test "only staff change drafts" {
  expect is_allowed(State {}, :engineer, state => state.drafts.put("d", draft_row(shop)))
  expect not is_allowed(State {}, :partner, state => state.drafts.put("d", draft_row(shop)))
}

test "a role is only set by an admin, for someone else" {
  (role, is_own) = (each(Role.maintainer, :admin), each(false, true))
  var tx = saved_state.fake_tx("ann", Moment.epoch(), role.rank)
  id = members.add_account(edit tx, "bob", members.no_password(), database).to_member().id
  members.set_role(edit tx, id, Role.engineer.rank, members.allowed_by_app(), database)
  if is_own {
    var own = saved_state.fake_tx(id, Moment.epoch(), role.rank)
    own.members = tx.members
    tx = own
  }

  saved_state.run_rules(State {}, State {}, edit tx)
  expect (tx.broken_rule is none) == (role == :admin and not is_own)
}

test "there are at most 200 drafts" {
  draft = draft_row(shop)
  count = each(200, 201)
  fits =
    is_allowed(State {}, :engineer, state => for i in 0..count { state.drafts.put("{i}", draft) })
  expect fits == (count == 200)
}

test "a draft has at most 10 notices" {
  notice = zip_notice()
  count = each(10, 11)
  fits =
    is_allowed(State {}, :admin, state => for i in 0..count { state.notices.put("{i}", notice) })
  expect fits == (count == 10)
}

test "a partner changes only their own registrations" {
  (id, owner) = (each("ann", "bo"), each("ann", "bo"))
  row = Private(owner, Set<Text>())
  expect is_allowed(State {}, :admin, state => state.registrations.put(id, row))
    == (id == "ann" and owner == "ann")
}
