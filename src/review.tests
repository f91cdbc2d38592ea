import server/scenarios { TestClient, anonymous, day }
import ./samples {
  edited, parse, shop, with_city, with_depot, with_optional_depot, with_order_doc, without_zip,
}
import ./scenes {
  add_announced, add_draft, at_once, check_contradicts, give_notice, hire, let_pass, merge_draft,
  publish_draft, publish_edition, reviewed, revise_draft, status_of, with_live_shop, with_server,
}

with scenarios

// ## Reviewing

test "before the first edition, a draft only adds operations" {
  with_server(() => {
    eve = hire("eve", "engineer")
    report = eve.get("{add_draft(eve, shop)}/changes")
    expect report.int_at("live_edition") == 0 and report.int_at("changes.size") == 3
    for i in 0..3 {
      expect report.text_at("changes.{i}.kind") == "operation_added"
    }
  })
}

test "reordering fields reports no change" {
  with_live_shop(mia => {
    street = `"street": {"type": "string", "required": true}`
    reordered = edited(without_zip(shop), street, street + `, "zip": {"type": "string"}`)
    expect mia.get("{add_draft(mia, reordered)}/changes").int_at("changes.size") == 0
  })
}

test "renaming a path's parameter moves the operation" {
  with_live_shop(mia => {
    report = mia.get("{add_draft(mia, edited(shop, ":id", ":order_id"))}/changes")
    expect report.text_at("status") == "needs_notice" and report.int_at("changes.size") == 1
    expect report.text_at("changes.0.kind") == "route_changed"
    expect report.text_at("changes.0.before") == "GET /orders/:id"
    expect report.text_at("changes.0.after") == "GET /orders/:order_id"
  })
}

test "a second operation on a live route is safe" {
  with_live_shop(mia => {
    second = `"findOrder": {"method": "GET", "path": "/orders/:id", "output": "Receipt"},`
    draft = add_draft(mia, edited(shop, `"getOrder":`, second + `"getOrder":`))
    report = mia.get("{draft}/changes")
    expect report.text_at("status") == "ready" and report.int_at("changes.size") == 1
    expect report.text_at("changes.0.kind") == "operation_added"
  })
}

test "a review and an edition spell a change's new type as the draft does" {
  with_live_shop(mia => {
    draft = add_draft(mia, with_depot(shop, "Address[]"))
    expect mia.get("{draft}/changes").text_at("changes.0.new_type") == "Address[]"

    _ = give_notice(mia, draft)
    expect publish_draft(let_pass(day * 30), draft).status() == 201
    expect anonymous().get("/editions/2/changes").text_at("changes.0.new_type") == "Address[]"
  })
}

// ## Publishing

test "a safe draft is published at once, and the edition before it stays readable" {
  with_live_shop(mia => {
    draft = add_draft(mia, with_city(shop))
    expect publish_draft(hire("eve", "engineer"), draft).status() == 403
    expect publish_draft(mia, draft).int_at("edition") == 2
    expect mia.get(draft).status() == 404
    expect parse(anonymous().get("/reference").json_at("description")) == parse(with_city(shop))
    expect parse(anonymous().get("/editions/1").json_at("description")) == parse(shop)
    expect anonymous().get("/editions/2/changes").text_at("changes.0.member") == "city"
  })
}

test "a draft that was revised after its review isn't published" {
  with_live_shop(mia => {
    draft = add_draft(mia, shop)
    _ = revise_draft(mia, draft, 1, with_city(shop))
    expect mia.post("{draft}/publish", reviewed(1, 1)).text_at("error") == "draft_changed"
  })
}

test "of two drafts that are published at once, the second has to be reviewed again" {
  with_live_shop(mia => {
    drafts = [add_draft(mia, shop), add_draft(mia, with_city(shop))]
    statuses = at_once(
      () => mia.post("{drafts[0]}/publish", reviewed(1, 1)).status(),
      () => mia.post("{drafts[1]}/publish", reviewed(1, 1)).status(),
    )
    expect statuses.sorted() == [201, 409]
  })
}

test "whatever fails, an acknowledged edition is kept and a retry doesn't publish it twice" {
  with_live_shop(mia => {
    path = "{add_draft(mia, with_city(shop))}/publish"
    client = mia.with_header("idempotency-key", "once")
    reply = simulate(() => client.post(path, reviewed(1, 1)))
    if reply.end is :status(201) { expect anonymous().get("/reference").int_at("edition") == 2 }

    expect client.post(path, reviewed(1, 1)).status() == 201
    expect anonymous().get("/reference").int_at("edition") == 2
  })
}

// ## The order of statuses and refusals

// Checks that the review has this status, and that publishing is refused with it as the code.
fn check_refused(maintainer: TestClient, draft: Str, status: Str) {
  expect status_of(maintainer, draft) == status
  refused = publish_draft(maintainer, draft)
  expect refused.status() == 409 and refused.text_at("error") == status
}

test "a draft goes through the five statuses in order, and publishing agrees with its review" {
  with_live_shop(mia => {
    typed = ["string", "boolean"].map(type_name => {
      give_notice(mia, add_draft(mia, with_depot(shop, type_name))).text_at("id")
    })

    long = give_notice(mia, add_draft(mia, without_zip(shop)), days: 90)
    draft = add_draft(mia, with_optional_depot(without_zip(shop), "integer"))
    publish_edition(mia, with_order_doc(shop, "Shows an order."))
    check_refused(mia, draft, "behind")
    report = mia.get("{draft}/changes")
    expect not report.contains("notice_id") and not report.contains("ready_at")

    expect merge_draft(mia, draft, 1, 2).status() == 200
    for id in typed {
      check_contradicts(mia, draft, id)
      expect mia.delete("/notices/{id}").status() == 204
    }

    check_refused(mia, draft, "needs_notice")
    expect give_notice(mia, draft, days: 30).status() == 201
    check_refused(mia, draft, "waiting")
    expect mia.get("{draft}/changes").text_at("ready_at") == long.text_at("ends_at")

    later = let_pass(day * 90)
    expect status_of(later, draft) == "ready"
    expect not later.get("{draft}/changes").contains("ready_at")
    expect publish_draft(later, draft).int_at("edition") == 3
  })
}

test "a draft that's behind says so before it contradicts a notice" {
  with_live_shop(mia => {
    _ = add_announced(mia, with_depot(shop, "string"))
    draft = add_draft(mia, with_optional_depot(shop, "integer"), base: 0)
    expect status_of(mia, draft) == "behind"
      and not mia.get("{draft}/changes").contains("notice_id")
    expect publish_draft(mia, draft).text_at("error") == "behind"
  })
}

test "a draft that's behind isn't published or announced, whatever else holds" {
  with_live_shop(mia => {
    drafts = [with_city(shop), without_zip(shop), without_zip(shop)].map(it => add_draft(mia, it))
    _ = give_notice(mia, drafts[2])
    expect drafts.map(it => status_of(mia, it)) == ["ready", "needs_notice", "waiting"]

    publish_edition(mia, with_order_doc(shop, "Shows an order."))
    for draft in drafts {
      report = mia.get("{draft}/changes")
      expect report.text_at("status") == "behind" and not report.contains("ready_at")
      expect report.int_at("changes.size") == 2
      for refused in [publish_draft(mia, draft), give_notice(mia, draft)] {
        expect refused.status() == 409 and refused.text_at("error") == "behind"
      }
    }
  })
}

test "a stale review is refused before a draft that's behind" {
  with_live_shop(mia => {
    draft = add_draft(mia, without_zip(shop), base: 0)
    (body, code) = each((reviewed(2, 1), "draft_changed"), (reviewed(1, 0), "edition_changed"))
    expect mia.post("{draft}/publish", body).text_at("error") == code
    expect mia.post("{draft}/notices", edited(body, "}", `,"message":"Bye"}`)).text_at("error")
      == code
  })
}
