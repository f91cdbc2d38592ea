import server/scenarios { anonymous, day, kill, start }
import ./model { Sketch }
import ./samples {
  edited, keyed_ring, parse, ring, shop, with_city, with_depot, with_optional_depot, with_order_doc,
  with_total, without_zip,
}
import ./scenes {
  add_draft, admin, at_once, draft_body, drafted, give_notice, hire, let_pass, listed_draft,
  merge_draft, publish_draft, publish_edition, reviewed, revise_draft, sign_up, status_of,
  with_live_shop, with_server,
}

with scenarios

test "a draft is saved, revised and discarded" {
  with_server(() => {
    eve = hire("eve", "engineer")
    draft = add_draft(eve, shop)
    renamed = edited(shop, "zip", "postcode")
    expect revise_draft(eve, draft, 1, renamed).int_at("revision") == 2

    kill()
    start([])
    expect parse(eve.get(draft).json_at("description")) == parse(renamed)
    expect eve.get("/drafts").int_at("drafts.0.revision") == 2
    expect eve.delete(draft).status() == 204
    expect eve.get(draft).status() == 404
  })
}

test "a draft that names an unknown type is refused, and told where" {
  with_server(() => {
    reply = hire("eve", "engineer").post("/drafts", draft_body(edited(shop, "Line[]", "Item[]")))
    expect reply.status() == 400 and reply.text_at("error") == "unknown_type"
    expect reply.text_at("field") == "description.types.NewOrder.fields.lines"
  })
}

test "a title has 1 to 200 characters, and a base of null names none" {
  with_live_shop(mia => {
    body = edited(draft_body(shop), `"title"`, `"base_edition":null,"title"`)
    for length in [0, 201] {
      refused = mia.post("/drafts", edited(body, "Next", "é".repeat(length)))
      expect refused.status() == 400 and refused.text_at("error") == "bad_request"
      expect refused.text_at("field") == "title"
    }

    saved = mia.post("/drafts", edited(body, "Next", "é".repeat(200)))
    expect saved.status() == 201 and saved.int_at("base_edition") == 1
  })
}

test "of two revisions that are made at once, only one is saved" {
  with_server(() => {
    eve = hire("eve", "engineer")
    draft = add_draft(eve, shop)
    statuses = at_once(
      () => revise_draft(eve, draft, 1, shop).status(),
      () => revise_draft(eve, draft, 1, shop).status(),
    )
    expect statuses.sorted() == [200, 409]
  })
}

test "only current staff see a draft" {
  with_server(() => {
    eve = hire("eve", "engineer")
    draft = add_draft(eve, shop)
    expect anonymous().get(draft).status() == 401
    expect sign_up("ann").get(draft).status() == 403
    expect admin().put("/members/eve/role", `{"role":"partner"}`).status() == 204
    expect eve.get(draft).status() == 403
  })
}

// The sketch's JSON with no defaults in it, and a doc that brings it to this size.
fn padded(sketch: Sketch, size: Int) -> Text {
  pad = `"pad":{"method":"GET","path":"/","doc":"#"}`
    + if sketch.calls.any(it => it is not none) { "," } else { "" }
  var text = edited(json.encode(sketch.description()), `"operations":{`, `"operations":{` + pad)
  for spelled in [`,"required":false`, `,"input":"empty"`, `,"output":"empty"`] {
    text = text.replace(spelled, "")
  }

  edited(text, "#", "x".repeat(size - text.size + 1))
}

test "a description that was saved can be sent back as it's shown" (sketch: Sketch) {
  set_time_limit(5m)
  with_server(() => {
    eve = admin()
    draft = add_draft(eve, padded(sketch, (1 << 20) - draft_body("").size))
    shown = eve.get(draft).json_at("description")
    expect revise_draft(eve, draft, 1, shown).status() == 200
    expect eve.post("/drafts", draft_body(shown)).status() == 201
  })
}

test "a description may have 1 MiB" (sketch: Sketch) {
  set_time_limit(5m)
  with_server(() => {
    eve = admin()
    draft = add_draft(eve, padded(sketch, 1 << 20))
    too_large = padded(sketch, (1 << 20) + 1)
    expect eve.post("/drafts", draft_body(too_large)).status() == 413
    expect revise_draft(eve, draft, 1, too_large).status() == 413
  })
}

// ## Bases

test "a draft's base is the live edition unless it names one, and is shown with its revision" {
  with_live_shop(mia => {
    (named, base): (Int?, Int) = each((none, 1), (some(0), 0), (some(1), 1))
    expect mia.post("/drafts", draft_body(shop, named)).int_at("base_edition") == base
    draft = listed_draft(mia, 0)
    expect revise_draft(mia, draft, 1, shop).int_at("base_edition") == base

    kill()
    start([])
    expect mia.get("/drafts").int_at("drafts.0.base_edition") == base
    expect mia.get(draft).int_at("base_edition") == base
    expect mia.get("{draft}/changes").int_at("base_edition") == base
    expect revise_draft(mia, draft, 2, shop, base: 1 - base).int_at("base_edition") == 1 - base
  })
}

test "a base that hasn't been published is refused" {
  with_live_shop(mia => {
    (draft, base) = (add_draft(mia, shop), each(-1, 2))
    expect mia.post("/drafts", draft_body(shop, base)).status() == 400
    expect revise_draft(mia, draft, 1, shop, base).status() == 400
    expect revise_draft(mia, draft, 9, shop, base).text_at("error") == "unknown_edition"
  })
}

test "a draft on an old base is behind until a PUT names the live one" {
  with_live_shop(mia => {
    publish_edition(mia, with_total(shop))
    draft = add_draft(mia, shop, base: 1)
    expect status_of(mia, draft) == "behind"
    expect revise_draft(mia, draft, 1, shop).status() == 200
    expect status_of(mia, draft) == "behind"
    expect revise_draft(mia, draft, 2, shop, base: 3).status() == 400
    expect revise_draft(mia, draft, 2, shop, base: 2).status() == 200
    expect status_of(mia, draft) == "needs_notice"
  })
}

// ## Merging

test "a draft takes in later editions, and keeps its notice's date" {
  with_live_shop(mia => {
    (eve, draft) = (hire("eve", "engineer"), add_draft(mia, without_zip(shop)))
    ends_at = give_notice(mia, draft).text_at("ends_at")
    notices = anonymous().get("/notices").body
    corrected = with_order_doc(with_total(shop), "Shows an order.")
    publish_edition(mia, with_total(shop))
    publish_edition(mia, corrected)
    expect status_of(eve, draft) == "behind"
    expect publish_draft(mia, draft).text_at("error") == "behind"
    expect give_notice(mia, draft).text_at("error") == "behind"
    expect anonymous().get("/notices").body == notices

    expect merge_draft(sign_up("ann"), draft, 1, 3).status() == 403
    for revision in [1, 2] {
      reply = merge_draft(eve, draft, revision, 3)
      expect reply.status() == 200 and reply.text_at("title") == "Next"
      expect reply.int_at("revision") == 2 and reply.int_at("base_edition") == 3
    }

    report = eve.get("{draft}/changes")
    expect report.int_at("changes.size") == 2
    for i in 0..2 { expect report.text_at("changes.{i}.member") == "zip" }
    expect report.text_at("status") == "waiting" and report.text_at("ready_at") == ends_at
    expect anonymous().get("/notices").body == notices

    expect publish_draft(let_pass(day * 30), draft).status() == 201
    expect parse(anonymous().get("/reference").json_at("description"))
      == parse(without_zip(corrected))
  })
}

test "a field's parts merge separately, and so do an enum's values" {
  with_live_shop(mia => {
    ours = edited(edited(shop, "integer", "number"), `"shipped"`, `"shipped", "lost"`)
    draft = add_draft(mia, ours)
    publish_edition(mia, edited(edited(shop, "It's 1", "It's one"), `"open", `, ""))
    expect merge_draft(mia, draft, 1, 2).status() == 200
    expect drafted(mia, draft) == parse(edited(edited(ours, "It's 1", "It's one"), `"open", `, ""))
    expect mia.get(draft).json_at("description.types.Status.values") == `["shipped","lost"]`
    expect status_of(mia, draft) == "needs_notice"
  })
}

test "conflicts are listed until one request settles them all" {
  with_live_shop(mia => {
    quantity = `"quantity": {"type": "integer", "doc": "It's 1 if it's left out."}`
    without_quantity = edited(shop, ",\n      " + quantity, "")
    draft = add_draft(mia, with_order_doc(without_quantity, "Mine"))
    publish_edition(mia, with_order_doc(edited(shop, "integer", "number"), "Theirs"))
    before = mia.get(draft).body

    first = `{"at":["operations","getOrder","doc"],`
      + `"base":"Shows one order.","live":"Theirs","draft":"Mine"}`
    second = `{"at":["types","Line","fields","quantity"],`
      + `"base":{"type":"integer","required":false,"doc":"It's 1 if it's left out."},`
      + `"live":{"type":"number","required":false,"doc":"It's 1 if it's left out."}}`
    refused = merge_draft(mia, draft, 1, 2)
    expect refused.status() == 409 and refused.text_at("error") == "conflicts"
    expect refused.json_at("conflicts") == "[{first},{second}]"

    their_doc = `{"at":["operations","getOrder","doc"],"take":"live"}`
    our_field = `{"at":["types","Line","fields","quantity"],"take":"draft"}`
    expect merge_draft(mia, draft, 1, 2, their_doc).json_at("conflicts") == "[{second}]"
    bad: List<Text> = [
      `{"at":["types","Line"],"take":"live"}`,
      "{their_doc},{our_field},{their_doc}",
      edited(their_doc, "live", "base"),
    ]
    for choices in bad {
      expect merge_draft(mia, draft, 1, 2, choices).status() == 400
    }

    expect mia.get(draft).body == before

    expect merge_draft(mia, draft, 1, 2, "{their_doc},{our_field}").status() == 200
    expect drafted(mia, draft) == parse(with_order_doc(without_quantity, "Theirs"))
  })
}

test "an announced input merges with an optional one, unless their types differ" {
  with_live_shop(mia => {
    draft = add_draft(mia, with_depot(shop, "integer"))
    ends_at = give_notice(mia, draft).text_at("ends_at")
    type_name = each("integer", "number")
    early = with_optional_depot(shop, type_name)
    publish_edition(mia, edited(early, `"depot": {`, `"depot": {"doc": "Where from.", `))
    expect status_of(mia, draft) == "behind"

    reply = merge_draft(mia, draft, 1, 2)
    if type_name == "integer" {
      expect mia.get(draft).json_at("description.types.NewOrder.fields.depot")
        == `{"type":"integer","required":true,"doc":"Where from."}`
      expect status_of(mia, draft) == "waiting"
      expect mia.get("{draft}/changes").text_at("ready_at") == ends_at
    } else {
      expect reply.json_at("conflicts")
        == `[{"at":["types","NewOrder","fields","depot","type"],"live":"number","draft":"integer"}]`
    }
  })
}

test "a type that an edition renamed stays for the draft's new use of it" {
  with_live_shop(mia => {
    ours = edited(shop, `"buyer":`, `"category": {"type": "Category"}, "buyer":`)
    (draft, theirs) = (add_draft(mia, ours), shop.replace("Category", "Group"))
    publish_edition(mia, theirs)
    expect merge_draft(mia, draft, 1, 2).status() == 200

    var expected = parse(theirs)
    for name in ["Order", "Category"] { expected.types[name] = parse(ours).types[name] }
    expect drafted(mia, draft) == expected
    report = mia.get("{draft}/changes")
    expect report.text_at("status") == "ready" and report.int_at("changes.size") == 1
    expect report.text_at("changes.0.kind") == "output_added"
  })
}

test "reordering, or spelling out a default, isn't an edit" {
  with_live_shop(mia => {
    street = `"street": {"type": "string", "required": true}`
    zip = `"zip": {"type": "string", "required": false}`
    draft = add_draft(mia, edited(without_zip(shop), street, "{street}, {zip}"))
    publish_edition(mia, shop.replace("Address", "Postal"))
    expect merge_draft(mia, draft, 1, 2).status() == 200
    expect drafted(mia, draft) == parse(shop.replace("Address", "Postal"))
  })
}

test "a draft on edition 0 has removed nothing" {
  with_live_shop(mia => {
    draft = add_draft(mia, without_zip(with_city(shop)), base: 0)
    expect merge_draft(mia, draft, 1, 1).status() == 200
    expect drafted(mia, draft) == parse(with_city(shop))
  })
}

test "a draft that isn't behind has nothing to choose" {
  with_live_shop(mia => {
    (draft, choice) = (add_draft(mia, shop), `{"at":["types","Line"],"take":"live"}`)
    expect merge_draft(mia, draft, 1, 1, choice).text_at("error") == "bad_choice"
    expect merge_draft(mia, draft, 1, 0, choice).text_at("error") == "edition_changed"
  })
}

test "a merged description may have 1 MiB" {
  set_time_limit(5m)
  with_live_shop(mia => {
    (excess, status) = each((0, 200), (1, 413))
    room = (1 << 20) - parse(with_order_doc(with_total(shop), "")).byte_count()
    draft = add_draft(mia, with_order_doc(shop, "x".repeat(room + excess)))
    publish_edition(mia, with_total(shop))
    reply = merge_draft(mia, draft, 1, 2)
    expect reply.status() == status
    if excess > 0 {
      expect reply.text_at("error") == "too_large" and mia.get(draft).int_at("revision") == 1
    }
  })
}

test "a draft that's too complex to review can be merged" {
  set_time_limit(5m)
  with_server(() => {
    mia = hire("mia", "maintainer")
    publish_edition(mia, ring(500))
    draft = add_draft(mia, keyed_ring(500))
    publish_edition(mia, ring(1))
    publish_edition(mia, ring(501))
    expect mia.get("{draft}/changes").text_at("error") == "too_complex"
    expect mia.post("{draft}/publish", reviewed(1, 3)).text_at("error") == "behind"
    expect merge_draft(mia, draft, 1, 3).status() == 200
    expect status_of(mia, draft) == "needs_notice"
  })
}

test "of a merge and a revision that are made at once, only one is saved" {
  with_live_shop(mia => {
    draft = add_draft(mia, shop)
    publish_edition(mia, with_total(shop))
    statuses = at_once(
      () => merge_draft(mia, draft, 1, 2).status(),
      () => revise_draft(mia, draft, 1, with_city(shop)).status(),
    )
    expect statuses.sorted() == [200, 409]
    (saved, status) = if statuses[0] == 200 {
      (with_total(shop), "ready")
    } else {
      (with_city(shop), "behind")
    }

    expect drafted(mia, draft) == parse(saved) and status_of(mia, draft) == status
  })
}

test "a draft that's merged as another edition is published is left behind" {
  with_live_shop(mia => {
    draft = add_draft(mia, shop)
    publish_edition(mia, with_total(shop))
    other = add_draft(mia, with_city(with_total(shop)))
    statuses = at_once(
      () => merge_draft(mia, draft, 1, 2).status(),
      () => mia.post("{other}/publish", reviewed(1, 2)).status(),
    )
    expect statuses[1] == 201 and status_of(mia, draft) == "behind"
  })
}

test "whatever fails, a retry doesn't merge twice" {
  with_live_shop(mia => {
    (draft, client) = (add_draft(mia, with_city(shop)), mia.with_header("idempotency-key", "once"))
    publish_edition(mia, with_total(shop))
    reply = simulate(() => merge_draft(client, draft, 1, 2))
    if reply.end is :status(200) { expect status_of(mia, draft) == "ready" }

    expect merge_draft(client, draft, 1, 2).int_at("revision") == 2
    expect drafted(mia, draft) == parse(with_total(with_city(shop)))
  })
}
