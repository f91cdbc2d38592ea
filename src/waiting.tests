import server/scenarios { day }
import ./model { Edit, every_slot, optional, Plan, required, Sketch, with_field }
import ./model_checks { check_wait }
import ./retirement { Days }
import ./samples {
  edited, keyed_at, moved_under, ring, shop, with_depot, with_optional_depot, without_operation,
  without_zip,
}
import ./scenes {
  add_announced, add_draft, at_once, check_waits_for, give_notice, hire, let_pass, publish_draft,
  publish_edition, reviewed, status_of, with_live_shop, with_server,
}

with scenarios

test "a draft waits for another draft's notice of the same change, until that's withdrawn" {
  with_live_shop(mia => {
    (a, b) = (add_draft(mia, without_zip(shop)), add_draft(mia, without_zip(shop)))
    c = add_draft(mia, edited(shop, `"quantity":`, `"count":`))
    long = give_notice(mia, a, days: 365)
    for draft in [b, c] { _ = give_notice(mia, draft, days: 30) }

    later = let_pass(day * 30)
    expect status_of(later, c) == "ready" and status_of(later, b) == "waiting"
    expect later.get("{b}/changes").text_at("ready_at") == long.text_at("ends_at")
    refused = publish_draft(later, b)
    expect refused.status() == 409 and refused.text_at("error") == "waiting"

    expect later.delete("/notices/{long.text_at("id")}").status() == 204
    expect status_of(later, b) == "ready" and status_of(later, a) == "needs_notice"
  })
}

test "a draft doesn't wait for a notice of the same field on another path" {
  with_live_shop(mia => {
    with_code = edited(shop, `"zip":`, `"depot": {"type": "string", "required": true}, "zip":`)
    _ = give_notice(mia, add_draft(mia, with_code), days: 365)
    draft = add_announced(mia, with_depot(shop, "string"))
    expect publish_draft(let_pass(day * 30), draft).status() == 201
  })
}

test "a field that becomes required waits for another draft's notice that it's new" {
  with_live_shop(mia => {
    long = give_notice(mia, add_draft(mia, with_depot(shop, "string")), days: 365)
    publish_edition(mia, with_optional_depot(shop, "string"))

    draft = add_announced(mia, with_depot(shop, "string"))
    expect mia.get("{draft}/changes").text_at("ready_at") == long.text_at("ends_at")
  })
}

test "removing an operation and moving it wait for each other" {
  with_live_shop(mia => {
    (removed, moved) = (without_operation(shop, "getOrder"), moved_under(shop, "/v2"))
    (slow, quick) = each((removed, moved), (moved, removed))
    long = give_notice(mia, add_draft(mia, slow), days: 365)
    draft = add_announced(mia, quick)
    check_waits_for(let_pass(day * 30), draft, long)
  })
}

// Each ring requires a key in one type, and no path reaches both of those.
test "a draft waits for a notice that's too much work to tell from its own" {
  set_time_limit(5m)
  with_server(() => {
    mia = hire("mia", "maintainer")
    publish_edition(mia, ring(1))
    (size, status) = each((4, "ready"), (1_000, "waiting"))
    (draft, other) =
      (add_draft(mia, keyed_at(ring(size), 0)), add_draft(mia, keyed_at(ring(size + 2), 1)))
    _ = give_notice(mia, draft)
    _ = give_notice(mia, other, days: 60)
    expect status_of(let_pass(day * 30), draft) == status
    expect publish_draft(let_pass(day * 30), draft).status() == 201
  })
}

test "of a notice and a publication that come at once, the notice holds if it came first" {
  with_live_shop(mia => {
    (draft, twin) = (add_draft(mia, without_zip(shop)), add_draft(mia, without_zip(shop)))
    _ = give_notice(mia, draft)
    later = let_pass(day * 30)
    notice = `{"revision":1,"live_edition":1,"message":"Not yet."}`
    statuses = at_once(
      () => later.post("{draft}/publish", reviewed(1, 1)).status(),
      () => later.post("{twin}/notices", notice).status(),
    )
    expect statuses.sorted() == [201, 409]
  })
}

// ## Against the model, without the server

test "a draft waits for a notice about one field just if it shares a break or takes a holder" {
  set_time_limit(5m)
  was = each(none, optional(:bare(:integer)), required(:bare(:colors)), optional(:many(1, :map)))
  then = each(was, none)
  for announced in every_slot() {
    other = Plan { live: with_field(then), draft: with_field(announced) }
    for now in every_slot().filter(slot => slot?.value is none | some(:wrapped(_, :bare))) {
      check_wait(Plan { live: with_field(was), draft: with_field(now) }, [(other, 60)])
    }
  }
}

test "a draft waits for the latest notice that shares a break with it, on any path" (
  live: Sketch,
  draft: Sketch,
  since: Edit,
  others: [(Edit, Days); 2],
) {
  earlier = live.after([since])
  check_wait(Plan { live, draft }, others.map(((one, days)) => {
    (Plan { live: earlier, draft: earlier.after([one]) }, days)
  }))
}
