import server/scenarios { TestClient, anonymous, day, power_loss, start }
import ./samples {
  edited, keyed_ring, moved_under, parse, ring, shop, with_city, with_depot, with_depot_record,
  with_gift, with_optional_depot, with_order_doc, with_progress, with_total, with_type,
  without_address, without_operation, without_zip,
}
import ./scenes {
  add_announced, add_draft, at_once, give_notice, hire, let_pass, listed_draft, merge_draft,
  old_notices, publish_after_notice, publish_draft, publish_edition, reviewed, revise_draft,
  status_of, with_live_shop, with_old_data, with_server,
}

with scenarios

test "before the first edition, a draft only adds operations" {
  with_server(() => {
    eve = hire("eve", "engineer")
    report = eve.get("{add_draft(eve, shop)}/changes")
    expect report.int_at("live_edition") == 0 and report.int_at("changes.size") == 3
    for i in 0..3 {
      expect report.text_at("changes.{i}.kind") == "operation_added"
    }
  })
}

test "a safe draft is published at once, and the edition before it stays readable" {
  with_live_shop(mia => {
    draft = add_draft(mia, with_city(shop))
    expect publish_draft(hire("eve", "engineer"), draft).status() == 403
    expect publish_draft(mia, draft).int_at("edition") == 2
    expect mia.get(draft).status() == 404
    expect parse(anonymous().get("/reference").json_at("description")) == parse(with_city(shop))
    expect parse(anonymous().get("/editions/1").json_at("description")) == parse(shop)
    expect anonymous().get("/editions/2/changes").text_at("changes.0.member") == "city"
  })
}

test "reordering fields reports no change" {
  with_live_shop(mia => {
    street = `"street": {"type": "string", "required": true}`
    reordered = edited(without_zip(shop), street, street + `, "zip": {"type": "string"}`)
    expect mia.get("{add_draft(mia, reordered)}/changes").int_at("changes.size") == 0
  })
}

test "a breaking draft isn't published without notice" {
  with_live_shop(mia => {
    expect publish_draft(mia, add_draft(mia, without_zip(shop))).text_at("error") == "needs_notice"
    expect anonymous().get("/reference").int_at("edition") == 1
  })
}

test "renaming a path's parameter moves the operation" {
  with_live_shop(mia => {
    report = mia.get("{add_draft(mia, edited(shop, ":id", ":order_id"))}/changes")
    expect report.text_at("status") == "needs_notice" and report.int_at("changes.size") == 1
    expect report.text_at("changes.0.kind") == "route_changed"
    expect report.text_at("changes.0.before") == "GET /orders/:id"
    expect report.text_at("changes.0.after") == "GET /orders/:order_id"
  })
}

test "a second operation on a live route is safe" {
  with_live_shop(mia => {
    second = `"findOrder": {"method": "GET", "path": "/orders/:id", "output": "Receipt"},`
    draft = add_draft(mia, edited(shop, `"getOrder":`, second + `"getOrder":`))
    report = mia.get("{draft}/changes")
    expect report.text_at("status") == "ready" and report.int_at("changes.size") == 1
    expect report.text_at("changes.0.kind") == "operation_added"
  })
}

// Checks that the review has this status, and that publishing is refused with it as the code.
fn check_refused(maintainer: TestClient, draft: Str, status: Str) {
  expect status_of(maintainer, draft) == status
  refused = publish_draft(maintainer, draft)
  expect refused.status() == 409 and refused.text_at("error") == status
}

test "a draft goes through the five statuses in order, and publishing agrees with its review" {
  with_live_shop(mia => {
    typed = ["string", "boolean"].map(type_name => {
      give_notice(mia, add_draft(mia, with_depot(shop, type_name))).text_at("id")
    })

    long = give_notice(mia, add_draft(mia, without_zip(shop)), days: 90)
    draft = add_draft(mia, with_optional_depot(without_zip(shop), "integer"))
    publish_edition(mia, with_order_doc(shop, "Shows an order."))
    check_refused(mia, draft, "behind")
    report = mia.get("{draft}/changes")
    expect not report.contains("notice_id") and not report.contains("ready_at")

    expect merge_draft(mia, draft, 1, 2).status() == 200
    for id in typed {
      check_contradicts(mia, draft, id)
      expect mia.delete("/notices/{id}").status() == 204
    }

    check_refused(mia, draft, "needs_notice")
    expect give_notice(mia, draft, days: 30).status() == 201
    check_refused(mia, draft, "waiting")
    expect mia.get("{draft}/changes").text_at("ready_at") == long.text_at("ends_at")

    later = let_pass(day * 90)
    expect status_of(later, draft) == "ready"
    expect not later.get("{draft}/changes").contains("ready_at")
    expect publish_draft(later, draft).int_at("edition") == 3
  })
}

test "a draft that was revised after its review isn't published" {
  with_live_shop(mia => {
    draft = add_draft(mia, shop)
    _ = revise_draft(mia, draft, 1, with_city(shop))
    expect mia.post("{draft}/publish", reviewed(1, 1)).text_at("error") == "draft_changed"
  })
}

test "of two drafts that are published at once, the second has to be reviewed again" {
  with_live_shop(mia => {
    drafts = [add_draft(mia, shop), add_draft(mia, with_city(shop))]
    statuses = at_once(
      () => mia.post("{drafts[0]}/publish", reviewed(1, 1)).status(),
      () => mia.post("{drafts[1]}/publish", reviewed(1, 1)).status(),
    )
    expect statuses.sorted() == [201, 409]
  })
}

test "whatever fails, an acknowledged edition is kept and a retry doesn't publish it twice" {
  with_live_shop(mia => {
    path = "{add_draft(mia, with_city(shop))}/publish"
    client = mia.with_header("idempotency-key", "once")
    reply = simulate(() => client.post(path, reviewed(1, 1)))
    if reply.end is :status(201) { expect anonymous().get("/reference").int_at("edition") == 2 }

    expect client.post(path, reviewed(1, 1)).status() == 201
    expect anonymous().get("/reference").int_at("edition") == 2
  })
}

// ## Notice periods

test "a breaking draft is published once its notice has run, even across a power failure" {
  with_live_shop(mia => {
    draft = add_draft(mia, without_zip(shop))
    ends_at = give_notice(mia, draft).text_at("ends_at")
    power_loss()
    start([])
    expect mia.get("{draft}/changes").text_at("ready_at") == ends_at
    expect publish_draft(let_pass(day * 30 - 1m), draft).text_at("error") == "waiting"
    expect publish_draft(let_pass(1m), draft).status() == 201
    expect anonymous().get("/notices").int_at("notices.size") == 0
  })
}

test "a breaking change that's added after the notice needs a period of its own" {
  with_live_shop(mia => {
    draft = add_announced(mia, without_zip(shop))
    _ = revise_draft(mia, draft, 1, edited(without_zip(shop), "POST", "PUT"))
    later = let_pass(day * 30)
    expect publish_draft(later, draft).text_at("error") == "needs_notice"

    _ = give_notice(later, draft)
    expect publish_draft(later, draft).text_at("error") == "waiting"
    expect publish_draft(let_pass(day * 30), draft).status() == 201
  })
}

test "a notice keeps running while safe editions are published" {
  with_live_shop(mia => {
    draft = add_announced(mia, without_zip(shop))
    publish_edition(mia, with_city(shop))

    // As it stands, the draft would now remove the city too.
    later = let_pass(day * 30)
    _ = revise_draft(later, draft, 1, without_zip(shop), base: 2)
    expect publish_draft(later, draft).text_at("error") == "needs_notice"
    _ = revise_draft(later, draft, 2, without_zip(with_city(shop)))
    expect publish_draft(later, draft).int_at("edition") == 3
  })
}

test "a shorter notice doesn't cut a longer one short" {
  with_live_shop(mia => {
    draft = add_draft(mia, without_zip(shop))
    for days in each([90, 30], [30, 90]) { _ = give_notice(mia, draft, days: days) }
    expect publish_draft(let_pass(day * 89), draft).text_at("error") == "waiting"
    expect publish_draft(let_pass(day), draft).status() == 201
  })
}

test "a draft waits for another draft's notice of the same change, until that's withdrawn" {
  with_live_shop(mia => {
    (a, b) = (add_draft(mia, without_zip(shop)), add_draft(mia, without_zip(shop)))
    c = add_draft(mia, edited(shop, `"quantity":`, `"count":`))
    long = give_notice(mia, a, days: 365)
    for draft in [b, c] { _ = give_notice(mia, draft, days: 30) }

    later = let_pass(day * 30)
    expect status_of(later, c) == "ready" and status_of(later, b) == "waiting"
    expect later.get("{b}/changes").text_at("ready_at") == long.text_at("ends_at")
    refused = publish_draft(later, b)
    expect refused.status() == 409 and refused.text_at("error") == "waiting"

    expect later.delete("/notices/{long.text_at("id")}").status() == 204
    expect status_of(later, b) == "ready" and status_of(later, a) == "needs_notice"
  })
}

test "a draft doesn't wait for a notice of the same field on another path" {
  with_live_shop(mia => {
    with_code = edited(shop, `"zip":`, `"depot": {"type": "string", "required": true}, "zip":`)
    _ = give_notice(mia, add_draft(mia, with_code), days: 365)
    draft = add_announced(mia, with_depot(shop, "string"))
    expect publish_draft(let_pass(day * 30), draft).status() == 201
  })
}

test "a field that becomes required waits for another draft's notice that it's new" {
  with_live_shop(mia => {
    long = give_notice(mia, add_draft(mia, with_depot(shop, "string")), days: 365)
    publish_edition(mia, with_optional_depot(shop, "string"))

    draft = add_announced(mia, with_depot(shop, "string"))
    expect mia.get("{draft}/changes").text_at("ready_at") == long.text_at("ends_at")
  })
}

// Each ring requires a key in one type, and no path reaches both of those.
test "a draft waits for a notice that's too much work to tell from its own" {
  set_time_limit(5m)
  with_server(() => {
    mia = hire("mia", "maintainer")
    publish_edition(mia, ring(1))
    (size, status) = each((4, "ready"), (1_000, "waiting"))
    (draft, other) =
      (add_draft(mia, keyed_at(ring(size), 0)), add_draft(mia, keyed_at(ring(size + 2), 1)))
    _ = give_notice(mia, draft)
    _ = give_notice(mia, other, days: 60)
    expect status_of(let_pass(day * 30), draft) == status
    expect publish_draft(let_pass(day * 30), draft).status() == 201
  })
}

fn keyed_at(text: Str, number: Int) -> Text {
  start_of_type = `"T#":{"fields":{`.replace("#", "{number}")
  edited(text, start_of_type, start_of_type + `"key":{"type":"string","required":true},`)
}

test "of a notice and a publication that come at once, the notice holds if it came first" {
  with_live_shop(mia => {
    (draft, twin) = (add_draft(mia, without_zip(shop)), add_draft(mia, without_zip(shop)))
    _ = give_notice(mia, draft)
    later = let_pass(day * 30)
    notice = `{"revision":1,"live_edition":1,"message":"Not yet."}`
    statuses = at_once(
      () => later.post("{draft}/publish", reviewed(1, 1)).status(),
      () => later.post("{twin}/notices", notice).status(),
    )
    expect statuses.sorted() == [201, 409]
  })
}

test "a withdrawn notice, or another draft's, doesn't count" {
  with_live_shop(mia => {
    (draft, twin) = (add_draft(mia, without_zip(shop)), add_draft(mia, without_zip(shop)))
    _ = give_notice(mia, twin)
    expect mia.delete("/notices/{give_notice(mia, draft).text_at("id")}").status() == 204
    expect publish_draft(let_pass(day * 30), draft).text_at("error") == "needs_notice"
  })
}

test "a new notice lets a draft through when its old one is too much work to check" {
  set_time_limit(5m)
  with_server(() => {
    mia = hire("mia", "maintainer")
    publish_edition(mia, ring(1))
    draft = add_draft(mia, keyed_ring(500))
    _ = give_notice(mia, draft, days: 60)
    _ = revise_draft(mia, draft, 1, keyed_ring(501))
    expect mia.post("{draft}/publish", reviewed(2, 1)).text_at("error") == "needs_notice"

    // The old notice's date still holds.
    expect give_notice(mia, draft).status() == 201
    expect publish_draft(let_pass(day * 30), draft).text_at("error") == "waiting"
    expect publish_draft(let_pass(day * 30), draft).status() == 201
  })
}

// ## What holds a removal that a notice announces

fn check_waits(maintainer: TestClient, draft: Str, notice: scenarios.Reply) {
  expect maintainer.get("{draft}/changes").text_at("ready_at") == notice.text_at("ends_at")
  expect status_of(maintainer, draft) == "waiting"
  expect publish_draft(maintainer, draft).text_at("error") == "waiting"
}

test "a draft that removes or retypes what holds a field waits for that field's date" {
  with_live_shop(mia => {
    long = give_notice(mia, add_draft(mia, without_zip(shop)), days: 365)
    holders = [
      without_address(shop),
      edited(shop, `{"type": "Address"}`, `{"type": "string"}`),
      without_operation(shop, "getOrder"),
      edited(shop, `"output": "Order"`, `"output": "Order[]"`),
    ].map(it => add_announced(mia, it))
    others = [
      edited(shop, `"quantity":`, `"count":`),
      moved_under(shop, "/v2"),
      edited(shop, `"street":`, `"road":`),
      without_operation(shop, "listCategories"),
    ].map(it => add_announced(mia, it))

    later = let_pass(day * 30)
    for draft in holders { check_waits(later, draft, long) }
    for draft in others { expect status_of(later, draft) == "ready" }

    expect later.delete("/notices/{long.text_at("id")}").status() == 204
    for draft in holders { expect status_of(later, draft) == "ready" }
  })
}

test "a draft that removes a field waits for the date of a value that it accepts" {
  with_live_shop(mia => {
    live = with_optional_depot(shop, "Status")
    publish_edition(mia, live)
    long = give_notice(mia, add_draft(mia, edited(live, `"open", `, "")), days: 365)
    if each(false, true) { publish_edition(mia, with_optional_depot(shop, "string")) }

    // The notice doesn't mention the output's value, which may go at any time.
    no_status = edited(anonymous().get("/reference").json_at("description"), `"status":`, `"step":`)
    (input, output) = (add_announced(mia, shop), add_announced(mia, no_status))
    later = let_pass(day * 30)
    check_waits(later, input, long)
    expect status_of(later, output) == "ready"
  })
}

test "removing an operation and moving it wait for each other" {
  with_live_shop(mia => {
    (removed, moved) = (without_operation(shop, "getOrder"), moved_under(shop, "/v2"))
    (slow, quick) = each((removed, moved), (moved, removed))
    long = give_notice(mia, add_draft(mia, slow), days: 365)
    draft = add_announced(mia, quick)
    check_waits(let_pass(day * 30), draft, long)
  })
}

// The notice empties a side that's an even number of steps around its ring, and the draft takes one
// that's an odd number around its own, so they never meet.
test "a draft waits for a removal that's too much work to tell from what it takes" {
  set_time_limit(5m)
  with_server(() => {
    mia = hire("mia", "maintainer")
    publish_edition(mia, ring_with_sides(1))
    size = each(4, 1_000)
    other = edited(
      ring_with_sides(size),
      `"T0":{"fields":{"side":{"type":"Side"}`,
      `"T0":{"fields":{"side":{"type":"empty"}`,
    )
    long = give_notice(mia, add_draft(mia, other), days: 60)
    draft = add_announced(
      mia,
      edited(
        ring_with_sides(size + 2),
        `"T1":{"fields":{"side":{"type":"Side"},`,
        `"T1":{"fields":{`,
      ),
    )
    later = let_pass(day * 30)
    if size == 4 {
      expect status_of(later, draft) == "ready"
    } else {
      check_waits(later, draft, long)
    }
  })
}

// Each type has a side, which is a record that has a key.
fn ring_with_sides(size: Int) -> Text {
  side = `"Side":{"fields":{"key":{"type":"string"}}},`
  edited(ring(size), `"types":{`, `"types":{` + side)
    .replace(`{"next":`, `{"side":{"type":"Side"},"next":`)
}

test "a field doesn't wait for the date of what holds it" {
  with_live_shop(mia => {
    holder = each(without_address(shop), without_operation(shop, "getOrder"))
    _ = give_notice(mia, add_draft(mia, holder), days: 365)
    draft = add_announced(mia, without_zip(shop))
    expect status_of(let_pass(day * 30), draft) == "ready"
  })
}

// ## The types that a notice promises

test "a review and an edition spell a change's new type as the draft does" {
  with_live_shop(mia => {
    draft = add_draft(mia, with_depot(shop, "Address[]"))
    expect mia.get("{draft}/changes").text_at("changes.0.new_type") == "Address[]"

    _ = give_notice(mia, draft)
    expect publish_draft(let_pass(day * 30), draft).status() == 201
    expect anonymous().get("/editions/2/changes").text_at("changes.0.new_type") == "Address[]"
  })
}

test "a new required input is published only with the type that was announced" {
  with_live_shop(mia => {
    draft = add_announced(mia, with_depot(shop, "string"))
    _ = revise_draft(mia, draft, 1, with_depot(shop, "Address[]"))
    later = let_pass(day * 30)
    refused = publish_draft(later, draft)
    expect refused.status() == 409 and refused.text_at("error") == "needs_notice"

    _ = revise_draft(later, draft, 2, with_depot(shop, "string"))
    expect status_of(later, draft) == "ready"
  })
}

test "a notice outlasts a new name or an optional field in its type, but not a required one" {
  with_live_shop(mia => {
    announced = with_gift(with_depot_record(shop))
    draft = add_draft(mia, announced)
    ends_at = give_notice(mia, draft).text_at("ends_at")
    renamed = announced.replace("Depot", "Warehouse")
    with_bay = edited(announced, `"code":`, `"bay": {"type": "string"}, "code":`)
    for i, description in [renamed, with_bay] {
      _ = revise_draft(mia, draft, i + 1, description)
      expect status_of(mia, draft) == "waiting"
      expect mia.get("{draft}/changes").text_at("ready_at") == ends_at
    }

    _ = revise_draft(mia, draft, 3, edited(with_bay, `"bay": {`, `"bay": {"required": true, `))
    expect status_of(mia, draft) == "needs_notice"
  })
}

test "a notice of an output's new type doesn't cover a value that's added inside it" {
  with_live_shop(mia => {
    announced = with_progress(with_depot_record(shop))
    draft = add_announced(mia, announced)
    _ = revise_draft(mia, draft, 1, edited(announced, `"shipped"`, `"shipped", "lost"`))
    expect status_of(mia, draft) == "needs_notice"
  })
}

test "a later notice's type replaces an earlier one's, after a period of its own" {
  with_live_shop(mia => {
    draft = add_announced(mia, with_depot(shop, "string"))
    _ = revise_draft(mia, draft, 1, with_depot(shop, "integer"))
    _ = give_notice(let_pass(day * 20), draft)
    expect status_of(let_pass(day * 20), draft) == "waiting"

    later = let_pass(day * 10)
    _ = revise_draft(later, draft, 2, with_depot(shop, "string"))
    expect status_of(later, draft) == "needs_notice"
    _ = revise_draft(later, draft, 3, with_depot(shop, "integer"))
    expect publish_draft(later, draft).status() == 201
  })
}

test "a breaking draft that makes an announced input optional still keeps to its type" {
  with_live_shop(mia => {
    draft = add_announced(mia, with_depot(without_zip(shop), "string"))
    (type_name, status) = each(("string", "waiting"), ("integer", "contradicts_notice"))
    _ = revise_draft(mia, draft, 1, with_optional_depot(without_zip(shop), type_name))
    expect status_of(mia, draft) == status
  })
}

test "a notice of a required input keeps its date if the same type is first published as optional" {
  with_live_shop(mia => {
    draft = add_draft(mia, with_depot(shop, "integer"))
    ends_at = give_notice(mia, draft).text_at("ends_at")
    type_name = each("integer", "number")
    later = let_pass(day * 10)
    publish_edition(later, with_optional_depot(shop, type_name))
    _ = revise_draft(later, draft, 1, with_depot(shop, "integer"), base: 2)
    if type_name == "integer" {
      expect status_of(later, draft) == "waiting"
      expect later.get("{draft}/changes").text_at("ready_at") == ends_at
      expect publish_draft(let_pass(day * 20), draft).status() == 201
    } else {
      expect status_of(later, draft) == "needs_notice"
    }
  })
}

// ## The routes that a notice promises

test "a draft can't go back to a route that its later notice replaced" {
  with_live_shop(mia => {
    draft = add_announced(mia, moved_under(shop, "/v2"))
    on_day_10 = let_pass(day * 10)
    _ = revise_draft(on_day_10, draft, 1, moved_under(shop, "/v3"))
    second = give_notice(on_day_10, draft).text_at("id")

    later = let_pass(day * 30)
    expect status_of(later, draft) == "ready"
    _ = revise_draft(later, draft, 2, moved_under(shop, "/v2"))
    expect status_of(later, draft) == "needs_notice"
    refused = publish_draft(later, draft)
    expect refused.status() == 409 and refused.text_at("error") == "needs_notice"

    expect later.delete("/notices/{second}").status() == 204
    expect status_of(later, draft) == "ready"
  })
}

test "a draft may drop a move that its later notice announced" {
  with_live_shop(mia => {
    draft = add_announced(mia, moved_under(without_zip(shop), "/v2"))
    _ = revise_draft(mia, draft, 1, moved_under(shop, "/v3"))
    _ = give_notice(mia, draft)
    _ = revise_draft(mia, draft, 2, without_zip(shop))
    expect publish_draft(let_pass(day * 30), draft).status() == 201
  })
}

// ## An optional input that a notice announces as required

// Checks that both the review and the refusal to publish name this notice.
fn check_contradicts(maintainer: TestClient, draft: Str, notice_id: Str) {
  report = maintainer.get("{draft}/changes")
  expect report.text_at("status") == "contradicts_notice" and not report.contains("ready_at")
  expect report.text_at("notice_id") == notice_id

  refused = publish_draft(maintainer, draft)
  expect refused.status() == 409 and refused.text_at("error") == "contradicts_notice"
  expect refused.text_at("message").contains(notice_id)
}

test "a draft can't go back on its notice's type by making the input optional" {
  with_live_shop(mia => {
    draft = add_draft(mia, with_depot(shop, "string"))
    id = give_notice(mia, draft).text_at("id")
    notices = anonymous().get("/notices").body
    _ = revise_draft(mia, draft, 1, with_optional_depot(shop, "integer"))
    check_contradicts(mia, draft, id)
    later = let_pass(day * 30)
    check_contradicts(later, draft, id)
    expect anonymous().get("/notices").body == notices

    _ = revise_draft(later, draft, 2, with_optional_depot(shop, "string"))
    expect status_of(later, draft) == "ready"
    expect not later.get("{draft}/changes").contains("notice_id")
  })
}

test "an optional input keeps to the type in another draft's notice, until that's withdrawn" {
  with_live_shop(mia => {
    id = give_notice(mia, add_draft(mia, with_depot(shop, "integer"))).text_at("id")
    b = add_draft(mia, with_optional_depot(shop, "string"))
    check_contradicts(mia, b, id)

    elsewhere = edited(shop, `"zip":`, `"depot": {"type": "string"}, "zip":`)
    for description in [with_optional_depot(shop, "number"), elsewhere] {
      expect status_of(mia, add_draft(mia, description)) == "ready"
    }

    expect mia.delete("/notices/{id}").status() == 204
    expect status_of(mia, b) == "ready"
  })
}

test "a second notice doesn't free a draft from the type in its first" {
  with_live_shop(mia => {
    base = with_type(without_zip(shop), "Depot", `{"fields": {"code": {"type": "string"}}}`)
    with_bay = edited(base, `"code":`, `"bay": {"type": "string", "required": true}, "code":`)
    (announced, revised) = each(
      (with_depot(base, "string"), with_optional_depot(base, "integer")),
      (with_depot(base, "Depot"), with_optional_depot(with_bay, "Depot")),
    )
    draft = add_draft(mia, announced)
    first = give_notice(mia, draft).text_at("id")
    _ = revise_draft(mia, draft, 1, revised)
    check_contradicts(mia, draft, first)
    expect give_notice(mia, draft).status() == 201

    later = let_pass(day * 30)
    check_contradicts(later, draft, first)
    expect later.delete("/notices/{first}").status() == 204
    expect status_of(later, draft) == "ready"
  })
}

test "a later notice's type doesn't replace an earlier one's for an optional input" {
  with_live_shop(mia => {
    draft = add_draft(mia, with_depot(shop, "string"))
    first = give_notice(mia, draft).text_at("id")
    _ = revise_draft(mia, draft, 1, with_depot(shop, "integer"))
    second = give_notice(mia, draft).text_at("id")
    (type_name, id) = each(("integer", first), ("string", second))
    _ = revise_draft(mia, draft, 2, with_optional_depot(shop, type_name))
    check_contradicts(let_pass(day * 30), draft, id)
  })
}

test "an optional input keeps to a notice's type when it comes back with all that holds it" {
  with_live_shop(mia => {
    with_code = edited(shop, `"zip":`, `"code": {"type": "integer", "required": true}, "zip":`)
    id = give_notice(mia, add_draft(mia, with_code)).text_at("id")
    smaller = each(without_address(shop), without_operation(shop, "placeOrder"))
    later = publish_after_notice(mia, smaller)

    optional = edited(shop, `"zip":`, `"code": {"type": "boolean"}, "zip":`)
    check_contradicts(later, add_draft(later, optional), id)
    expect status_of(later, add_draft(later, edited(optional, "boolean", "number"))) == "ready"
  })
}

// No path reaches both the key that's required and the one that's optional.
test "a draft contradicts a notice that's too much work to tell from it, and no other" {
  set_time_limit(5m)
  with_server(() => {
    mia = hire("mia", "maintainer")
    publish_edition(mia, ring(1))
    size = each(4, 1_000)
    _ = add_announced(mia, keyed_at(ring(size), 1).replace(`"key"`, `"lock"`))
    id = give_notice(mia, add_draft(mia, keyed_at(ring(size), 1))).text_at("id")
    optional = edited(keyed_at(ring(size + 2), 0), `"string","required":true`, `"integer"`)
    draft = add_draft(mia, optional)
    if size == 4 {
      expect status_of(mia, draft) == "ready"
    } else {
      check_contradicts(mia, draft, id)
    }

    expect status_of(mia, add_draft(mia, ring(size + 2))) == "ready"
  })
}

test "of a notice and a draft that contradicts it, which come at once, only one goes through" {
  with_live_shop(mia => {
    optional = add_draft(mia, with_optional_depot(shop, "integer"))
    required = add_draft(mia, with_depot(shop, "string"))
    notice = `{"revision":1,"live_edition":1,"message":"Send one."}`
    statuses = at_once(
      () => mia.post("{optional}/publish", reviewed(1, 1)).status(),
      () => mia.post("{required}/notices", notice).status(),
    )
    expect statuses.sorted() == [201, 409]
  })
}

test "a draft that's behind says so before it contradicts a notice" {
  with_live_shop(mia => {
    _ = add_announced(mia, with_depot(shop, "string"))
    draft = add_draft(mia, with_optional_depot(shop, "integer"), base: 0)
    expect status_of(mia, draft) == "behind"
      and not mia.get("{draft}/changes").contains("notice_id")
    expect publish_draft(mia, draft).text_at("error") == "behind"
  })
}

// ## Drafts that are behind

test "a draft that's behind isn't published or announced, whatever else holds" {
  with_live_shop(mia => {
    drafts = [with_city(shop), without_zip(shop), without_zip(shop)].map(it => add_draft(mia, it))
    _ = give_notice(mia, drafts[2])
    expect drafts.map(it => status_of(mia, it)) == ["ready", "needs_notice", "waiting"]

    publish_edition(mia, with_order_doc(shop, "Shows an order."))
    for draft in drafts {
      report = mia.get("{draft}/changes")
      expect report.text_at("status") == "behind" and not report.contains("ready_at")
      expect report.int_at("changes.size") == 2
      for refused in [publish_draft(mia, draft), give_notice(mia, draft)] {
        expect refused.status() == 409 and refused.text_at("error") == "behind"
      }
    }
  })
}

test "a stale review is refused before a draft that's behind" {
  with_live_shop(mia => {
    draft = add_draft(mia, without_zip(shop), base: 0)
    (body, code) = each((reviewed(2, 1), "draft_changed"), (reviewed(1, 0), "edition_changed"))
    expect mia.post("{draft}/publish", body).text_at("error") == code
    expect mia.post("{draft}/notices", edited(body, "}", `,"message":"Bye"}`)).text_at("error")
      == code
  })
}

test "a draft on an old base is behind until a PUT names the live one" {
  with_live_shop(mia => {
    publish_edition(mia, with_total(shop))
    draft = add_draft(mia, shop, base: 1)
    expect status_of(mia, draft) == "behind"
    expect revise_draft(mia, draft, 1, shop).status() == 200
    expect status_of(mia, draft) == "behind"
    expect revise_draft(mia, draft, 2, shop, base: 3).status() == 400
    expect revise_draft(mia, draft, 2, shop, base: 2).status() == 200
    expect status_of(mia, draft) == "needs_notice"
  })
}

// ## Notices that were saved before they showed types

test "an old notice reads as it did and keeps its date, but covers no change that needs a type" {
  with_old_data(mia => {
    notices = anonymous().get("/notices")
    expect notices.body == old_notices
    expect anonymous().get("/editions/1/changes").json_at("changes.0")
      == `{"kind":"operation_added","breaking":false,"affects":[{"operation":"listCategories"}]}`

    (depot, no_zip) = (listed_draft(mia, 0), listed_draft(mia, 1))
    expect status_of(mia, depot) == "needs_notice"
    expect status_of(mia, no_zip) == "waiting"
    expect mia.get("{no_zip}/changes").text_at("ready_at") == notices.text_at("notices.1.ends_at")

    _ = give_notice(mia, depot)
    expect mia.get("{depot}/changes").text_at("ready_at") == notices.text_at("notices.0.ends_at")
    expect publish_draft(let_pass(day * 365), no_zip).status() == 201
  })
}

test "an old notice of a new input doesn't cover its becoming required" {
  with_old_data(mia => {
    publish_edition(mia, with_optional_depot(shop, "string"))
    expect status_of(mia, listed_draft(mia, 0)) == "needs_notice"
  })
}

test "an old notice binds no optional input to a type" {
  with_old_data(mia => { publish_edition(mia, with_optional_depot(shop, "integer")) })
}

test "a draft that removes what holds a field waits for an old notice's date" {
  with_old_data(mia => {
    draft = add_announced(mia, without_address(shop))
    expect mia.get("{draft}/changes").text_at("ready_at")
      == anonymous().get("/notices").text_at("notices.1.ends_at")
  })
}
