import server/scenarios { anonymous, day }
import ./model { Edit, every_slot, optional, Plan, Record, required, Sketch, Slot, with_field }
import ./model_checks { check_contradiction }
import ./samples {
  edited, keyed_at, ring, shop, with_depot, with_optional_depot, with_type, without_address,
  without_operation, without_zip,
}
import ./scenes {
  add_announced, add_draft, at_once, check_contradicts, give_notice, hire, let_pass,
  publish_after_notice, publish_edition, reviewed, revise_draft, status_of, with_live_shop,
  with_server,
}

with scenarios

test "a draft can't go back on its notice's type by making the input optional" {
  with_live_shop(mia => {
    draft = add_draft(mia, with_depot(shop, "string"))
    id = give_notice(mia, draft).text_at("id")
    notices = anonymous().get("/notices").body
    _ = revise_draft(mia, draft, 1, with_optional_depot(shop, "integer"))
    check_contradicts(mia, draft, id)
    later = let_pass(day * 30)
    check_contradicts(later, draft, id)
    expect anonymous().get("/notices").body == notices

    _ = revise_draft(later, draft, 2, with_optional_depot(shop, "string"))
    expect status_of(later, draft) == "ready"
    expect not later.get("{draft}/changes").contains("notice_id")
  })
}

test "a breaking draft that makes an announced input optional still keeps to its type" {
  with_live_shop(mia => {
    draft = add_announced(mia, with_depot(without_zip(shop), "string"))
    (type_name, status) = each(("string", "waiting"), ("integer", "contradicts_notice"))
    _ = revise_draft(mia, draft, 1, with_optional_depot(without_zip(shop), type_name))
    expect status_of(mia, draft) == status
  })
}

test "an optional input keeps to the type in another draft's notice, until that's withdrawn" {
  with_live_shop(mia => {
    id = give_notice(mia, add_draft(mia, with_depot(shop, "integer"))).text_at("id")
    b = add_draft(mia, with_optional_depot(shop, "string"))
    check_contradicts(mia, b, id)

    elsewhere = edited(shop, `"zip":`, `"depot": {"type": "string"}, "zip":`)
    for description in [with_optional_depot(shop, "number"), elsewhere] {
      expect status_of(mia, add_draft(mia, description)) == "ready"
    }

    expect mia.delete("/notices/{id}").status() == 204
    expect status_of(mia, b) == "ready"
  })
}

test "a second notice doesn't free a draft from the type in its first" {
  with_live_shop(mia => {
    base = with_type(without_zip(shop), "Depot", `{"fields": {"code": {"type": "string"}}}`)
    with_bay = edited(base, `"code":`, `"bay": {"type": "string", "required": true}, "code":`)
    (announced, revised) = each(
      (with_depot(base, "string"), with_optional_depot(base, "integer")),
      (with_depot(base, "Depot"), with_optional_depot(with_bay, "Depot")),
    )
    draft = add_draft(mia, announced)
    first = give_notice(mia, draft).text_at("id")
    _ = revise_draft(mia, draft, 1, revised)
    check_contradicts(mia, draft, first)
    expect give_notice(mia, draft).status() == 201

    later = let_pass(day * 30)
    check_contradicts(later, draft, first)
    expect later.delete("/notices/{first}").status() == 204
    expect status_of(later, draft) == "ready"
  })
}

test "a later notice's type doesn't replace an earlier one's for an optional input" {
  with_live_shop(mia => {
    draft = add_draft(mia, with_depot(shop, "string"))
    first = give_notice(mia, draft).text_at("id")
    _ = revise_draft(mia, draft, 1, with_depot(shop, "integer"))
    second = give_notice(mia, draft).text_at("id")
    (type_name, id) = each(("integer", first), ("string", second))
    _ = revise_draft(mia, draft, 2, with_optional_depot(shop, type_name))
    check_contradicts(let_pass(day * 30), draft, id)
  })
}

test "an optional input keeps to a notice's type when it comes back with all that holds it" {
  with_live_shop(mia => {
    with_code = edited(shop, `"zip":`, `"code": {"type": "integer", "required": true}, "zip":`)
    id = give_notice(mia, add_draft(mia, with_code)).text_at("id")
    smaller = each(without_address(shop), without_operation(shop, "placeOrder"))
    later = publish_after_notice(mia, smaller)

    optional = edited(shop, `"zip":`, `"code": {"type": "boolean"}, "zip":`)
    check_contradicts(later, add_draft(later, optional), id)
    expect status_of(later, add_draft(later, edited(optional, "boolean", "number"))) == "ready"
  })
}

// No path reaches both the key that's required and the one that's optional.
test "a draft contradicts a notice that's too much work to tell from it, and no other" {
  set_time_limit(5m)
  with_server(() => {
    mia = hire("mia", "maintainer")
    publish_edition(mia, ring(1))
    size = each(4, 1_000)
    _ = add_announced(mia, keyed_at(ring(size), 1).replace(`"key"`, `"lock"`))
    id = give_notice(mia, add_draft(mia, keyed_at(ring(size), 1))).text_at("id")
    optional = edited(keyed_at(ring(size + 2), 0), `"string","required":true`, `"integer"`)
    draft = add_draft(mia, optional)
    if size == 4 {
      expect status_of(mia, draft) == "ready"
    } else {
      check_contradicts(mia, draft, id)
    }

    expect status_of(mia, add_draft(mia, ring(size + 2))) == "ready"
  })
}

test "of a notice and a draft that contradicts it, which come at once, only one goes through" {
  with_live_shop(mia => {
    optional = add_draft(mia, with_optional_depot(shop, "integer"))
    required = add_draft(mia, with_depot(shop, "string"))
    notice = `{"revision":1,"live_edition":1,"message":"Send one."}`
    statuses = at_once(
      () => mia.post("{optional}/publish", reviewed(1, 1)).status(),
      () => mia.post("{required}/notices", notice).status(),
    )
    expect statuses.sorted() == [201, 409]
  })
}

// ## Against the model, without the server

test "a draft contradicts a notice about one field just if it adds that as optional, of a bad type" {
  set_time_limit(5m)
  (then, was) =
    each<(Slot?, Slot?)>((none, none), (none, optional(:bare(:boolean))), (optional(:one(1)), none))
  for announced in every_slot() {
    given = Plan { live: with_field(then), draft: with_field(announced) }
    for now in every_slot() {
      check_contradiction(Plan { live: with_field(was), draft: with_field(now) }, [given])
    }
  }
}

// Since the notices, the live edition may have lost or reshaped whatever holds the field.
test "a draft contradicts just the notices that the model says, at any depth" (
  sketch: Sketch,
  record: Record,
  values: [model.Value; 3],
  since: [Edit; 2],
  revision: Edit,
) {
  before = sketch.after([:set_field(record, 0, none)])
  given = values[..2].map(value => {
    Plan { live: before, draft: sketch.after([:set_field(record, 0, required(value))]) }
  })

  draft = sketch.after([:set_field(record, 0, optional(values[2]))])
  for count in 0..=2 {
    for drafted in [draft, draft.after([revision])] {
      check_contradiction(Plan { live: before.after(since[..count]), draft: drafted }, given)
    }
  }
}
