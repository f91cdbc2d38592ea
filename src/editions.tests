import json
import server/scenarios { TestClient, anonymous, day, kill, start }
import ./samples {
  edited, parse, ring, shop, with_depot, with_gift, with_optional_depot, with_order_doc, with_total,
  without_operation, without_zip,
}
import ./scenes {
  add_announced, add_draft, admin, at_once, give_notice, hire, let_pass, log_in, merge_draft,
  publish_after_notice, publish_draft, publish_edition, restore_edition, sign_up, status_of,
  with_live_shop, with_server,
}

with scenarios

test "there's no reference until one is published" {
  with_server(() => { expect anonymous().get("/reference").status() == 404 })
}

// ## Restoring

// Runs a scene in which edition 2 has spoiled one of the shop's docs.
fn with_wrong_doc(scene: fn(TestClient)) {
  with_live_shop(mia => {
    publish_edition(mia, with_order_doc(shop, "Wrong"))
    scene(mia)
  })
}

// This compares text, so that the order counts.
fn has_description(path: Str, description: Str) -> Bool {
  anonymous().get(path).json_at("description") == json.encode(parse(description))
}

fn changes_of(number: Int) -> Text {
  anonymous().get("/editions/{number}/changes").json_at("changes")
}

test "an earlier edition goes live as the next one, dated now" {
  with_wrong_doc(_ => {
    mia = let_pass(day)
    reply = restore_edition(mia, 1, 2)
    expect reply.status() == 201 and reply.body == `{"edition":3}`
    if each(false, true) {
      kill()
      start([])
    }

    for path in ["/reference", "/editions/3"] {
      shown = anonymous().get(path)
      expect shown.int_at("edition") == 3 and shown.int_at("restored_from") == 1
      expect shown.text_at("published_at").starts_with("2027-03-02")
      expect has_description(path, shop)
    }

    expect changes_of(3) == "[]"
    expect has_description("/editions/2", with_order_doc(shop, "Wrong"))
    for number in 1..=2 {
      expect not anonymous().get("/editions/{number}").contains("restored_from")
    }

    publish_edition(mia, with_total(shop))
    expect not anonymous().get("/reference").contains("restored_from")
  })
}

test "a restored field is back in its place, and is listed as a change" {
  with_live_shop(mia => {
    expect restore_edition(publish_after_notice(mia, without_zip(shop)), 1, 2).status() == 201
    expect has_description("/reference", shop)
    listed = json.decode<Changelog>(anonymous().get("/editions/3/changes").body).changes.value
    expect listed.all(change => change.member == "zip" and change.affects.size == 1)
    expect listed
        .map(it => "{it.kind} {it.affects[0].operation} {it.affects[0].path else ""}")
        .sorted()
      == [
        "optional_input_added placeOrder input.customer.address",
        "output_added getOrder output.buyer.address",
      ]
  })
}

test "a restored operation is still registered" {
  with_live_shop(mia => {
    expect sign_up("ann").put("/registrations/listCategories", "").status() == 204
    smaller = without_operation(shop, "listCategories")
    expect restore_edition(publish_after_notice(mia, smaller), 1, 2).status() == 201
    expect changes_of(3)
      == `[{"kind":"operation_added","breaking":false,"affects":[{"operation":"listCategories"}]}]`
    expect log_in("ann").get("/registrations").contains("listCategories")
  })
}

test "a restore checks its caller, its form, the number and then the live edition" {
  with_wrong_doc(mia => {
    expect restore_edition(anonymous(), 1, 2).status() == 401
    for other in [sign_up("ann"), hire("eve", "engineer")] {
      expect restore_edition(other, 1, 2).status() == 403
    }

    for number in [1, 3] {
      expect mia.post("/editions/{number}/restore", `{}`).status() == 400
    }

    for number in [-1, 0, 3] { expect restore_edition(mia, number, 1).status() == 404 }
    for (number, live, code) in [
      (1, 1, "edition_changed"),
      (2, 1, "edition_changed"),
      (1, 3, "edition_changed"),
      (2, 2, "already_live"),
    ] {
      refused = restore_edition(mia, number, live)
      expect refused.status() == 409 and refused.text_at("error") == code
    }

    expect anonymous().get("/reference").int_at("edition") == 2
    expect restore_edition(admin(), 1, 2).status() == 201
  })
}

test "of two restores at once only one goes through, and any earlier edition can be restored again" {
  with_wrong_doc(mia => {
    other = hire("max", "maintainer")
    replies = at_once(() => restore_edition(mia, 1, 2), () => restore_edition(other, 1, 2))
      .sorted_by(reply => reply.status())
    expect replies.map(reply => reply.status()) == [201, 409]
    expect replies[1].text_at("error") == "edition_changed"

    expect restore_edition(mia, 1, 3).int_at("edition") == 4
    expect restore_edition(mia, 2, 4).int_at("edition") == 5
    expect has_description("/reference", with_order_doc(shop, "Wrong"))
    expect restore_edition(mia, 3, 5).int_at("edition") == 6
    expect has_description("/reference", shop)
    expect anonymous().get("/reference").int_at("restored_from") == 3
  })
}

test "a draft falls behind a restore, merges it and keeps its notice" {
  with_wrong_doc(mia => {
    draft = add_draft(mia, without_zip(with_order_doc(shop, "Wrong")))
    ends_at = give_notice(mia, draft).text_at("ends_at")
    notices = anonymous().get("/notices").body
    expect restore_edition(mia, 1, 2).status() == 201
    expect status_of(mia, draft) == "behind" and mia.get(draft).int_at("revision") == 1
    expect anonymous().get("/notices").body == notices

    expect merge_draft(mia, draft, 1, 3).status() == 200
    expect parse(mia.get(draft).json_at("description")) == parse(without_zip(shop))
    expect status_of(mia, draft) == "waiting"
    expect mia.get("{draft}/changes").text_at("ready_at") == ends_at
  })
}

test "a restore needs no room for a draft" {
  set_time_limit(5m)
  with_live_shop(mia => {
    publish_edition(mia, shop.replace("Category", "Group"))
    for _ in 0..200 { _ = add_draft(mia, shop) }
    drafts = mia.get("/drafts").body
    expect restore_edition(mia, 1, 2).status() == 201
    expect has_description("/editions/3", shop) and changes_of(3) == "[]"
    expect mia.get("/drafts").body == drafts
  })
}

test "a restore that would break callers is refused, after the other checks" {
  with_live_shop(mia => {
    publish_edition(
      mia,
      each(
        with_total(shop),
        with_gift(shop),
        edited(shop, `"getOrder":`, `"ping": {"method": "GET", "path": "/ping"}, "getOrder":`),
        edited(shop, `"sku": {"type": "string", "required": true}`, `"sku": {"type": "string"}`),
      ),
    )
    live = anonymous().get("/reference").body
    expect restore_edition(mia, 1, 1).text_at("error") == "edition_changed"
    refused = restore_edition(mia, 1, 2)
    expect refused.status() == 409 and refused.text_at("error") == "needs_notice"
    expect anonymous().get("/reference").body == live
  })
}

test "a draft's notice doesn't let a restore break callers, even once it has run" {
  with_live_shop(mia => {
    publish_edition(mia, with_total(shop))
    draft = add_announced(mia, shop)
    expect restore_edition(mia, 1, 2).text_at("error") == "needs_notice"

    later = let_pass(day * 30)
    expect restore_edition(later, 1, 2).text_at("error") == "needs_notice"
    expect publish_draft(later, draft).int_at("edition") == 3
  })
}

test "a break that has been undone needs notice again" {
  with_live_shop(mia => {
    later = publish_after_notice(mia, without_zip(shop))
    expect restore_edition(later, 1, 2).status() == 201
    expect restore_edition(later, 2, 3).text_at("error") == "needs_notice"
  })
}

test "a restore can't bring back an optional input against a notice's type" {
  with_live_shop(mia => {
    publish_edition(mia, with_optional_depot(shop, "integer"))
    later = publish_after_notice(mia, shop)
    id = give_notice(later, add_draft(later, with_depot(shop, "string"))).text_at("id")
    refused = restore_edition(later, 2, 3)
    expect refused.status() == 409 and refused.text_at("error") == "contradicts_notice"
    expect refused.text_at("message").contains(id)
    expect anonymous().get("/reference").int_at("edition") == 3

    expect later.delete("/notices/{id}").status() == 204
    expect restore_edition(later, 2, 3).status() == 201
  })
}

test "a restore that would break callers says so before it contradicts a notice" {
  with_live_shop(mia => {
    publish_edition(mia, with_optional_depot(shop, "integer"))
    later = publish_after_notice(mia, with_total(shop))
    _ = add_announced(later, with_depot(with_total(shop), "string"))
    expect restore_edition(later, 2, 3).text_at("error") == "needs_notice"
  })
}

// Each ring is easy to compare with the one before it, but the first and the last aren't.
test "a restore that's too much work to compare is refused" {
  set_time_limit(5m)
  with_server(() => {
    mia = hire("mia", "maintainer")
    for size in [500, 1, 501] { publish_edition(mia, ring(size)) }
    refused = restore_edition(mia, 1, 3)
    expect refused.status() == 422 and refused.text_at("error") == "too_complex"
    expect refused.text_at("message").starts_with("Edition 1 is too much work")
    expect restore_edition(mia, 2, 3).int_at("edition") == 4
  })
}

test "whatever fails, an acknowledged restore is kept and a retry doesn't make it twice" {
  with_wrong_doc(mia => {
    client = mia.with_header("idempotency-key", "once")
    reply = simulate(() => restore_edition(client, 1, 2))
    if reply.end is :status(201) { expect anonymous().get("/reference").int_at("edition") == 3 }

    expect restore_edition(client, 1, 2).status() == 201
    expect anonymous().get("/reference").int_at("edition") == 3
  })
}
