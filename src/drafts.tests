import tasks
import server/scenarios { anonymous, kill, start }
import ./model { Sketch }
import ./samples { edited, parse, shop }
import ./scenes {
  add_draft, admin, draft_body, hire, listed_draft, revise_draft, sign_up, with_live_shop,
  with_old_data, with_server,
}

with scenarios

test "a draft is saved, revised and discarded" {
  with_server(() => {
    eve = hire("eve", "engineer")
    draft = add_draft(eve, shop)
    renamed = edited(shop, "zip", "postcode")
    expect revise_draft(eve, draft, 1, renamed).int_at("revision") == 2

    kill()
    start([])
    expect parse(eve.get(draft).json_at("description")) == parse(renamed)
    expect eve.get("/drafts").int_at("drafts.0.revision") == 2
    expect eve.delete(draft).status() == 204
    expect eve.get(draft).status() == 404
  })
}

test "a draft that names an unknown type is refused, and told where" {
  with_server(() => {
    reply = hire("eve", "engineer").post("/drafts", draft_body(edited(shop, "Line[]", "Item[]")))
    expect reply.status() == 400 and reply.text_at("error") == "unknown_type"
    expect reply.text_at("field") == "description.types.NewOrder.fields.lines"
  })
}

test "of two revisions that are made at once, only one is saved" {
  with_server(() => {
    eve = hire("eve", "engineer")
    draft = add_draft(eve, shop)
    statuses = simulate(only: [], () => {
      tasks.map_index(2, _ => revise_draft(eve, draft, 1, shop).status())
    })

    expect statuses.sorted() == [200, 409]
  })
}

test "only current staff see a draft" {
  with_server(() => {
    eve = hire("eve", "engineer")
    draft = add_draft(eve, shop)
    expect anonymous().get(draft).status() == 401
    expect sign_up("ann").get(draft).status() == 403
    expect admin().put("/members/eve/role", `{"role":"partner"}`).status() == 204
    expect eve.get(draft).status() == 403
  })
}

// The sketch's JSON with no defaults in it, and a doc that brings it to this size.
fn padded(sketch: Sketch, size: Int) -> Text {
  pad = `"pad":{"method":"GET","path":"/","doc":"#"}`
    + if sketch.calls.any(it => it is not none) { "," } else { "" }
  var text = edited(json.encode(sketch.description()), `"operations":{`, `"operations":{` + pad)
  for spelled in [`,"required":false`, `,"input":"empty"`, `,"output":"empty"`] {
    text = text.replace(spelled, "")
  }

  edited(text, "#", "x".repeat(size - text.size + 1))
}

test "a description that was saved can be sent back as it's shown" (sketch: Sketch) {
  set_time_limit(5m)
  with_server(() => {
    eve = admin()
    draft = add_draft(eve, padded(sketch, (1 << 20) - draft_body("").size))
    shown = eve.get(draft).json_at("description")
    expect revise_draft(eve, draft, 1, shown).status() == 200
    expect eve.post("/drafts", draft_body(shown)).status() == 201
  })
}

test "a description may have 1 MiB" (sketch: Sketch) {
  set_time_limit(5m)
  with_server(() => {
    eve = admin()
    draft = add_draft(eve, padded(sketch, 1 << 20))
    too_large = padded(sketch, (1 << 20) + 1)
    expect eve.post("/drafts", draft_body(too_large)).status() == 413
    expect revise_draft(eve, draft, 1, too_large).status() == 413
  })
}

// ## Bases

test "a draft's base is the live edition unless it names one, and is shown with its revision" {
  with_live_shop(mia => {
    (named, base): (Int?, Int) = each((none, 1), (some(0), 0), (some(1), 1))
    expect mia.post("/drafts", draft_body(shop, named)).int_at("base_edition") == base
    draft = listed_draft(mia, 0)
    expect revise_draft(mia, draft, 1, shop).int_at("base_edition") == base

    kill()
    start([])
    expect mia.get("/drafts").int_at("drafts.0.base_edition") == base
    expect mia.get(draft).int_at("base_edition") == base
    expect mia.get("{draft}/changes").int_at("base_edition") == base
    expect revise_draft(mia, draft, 2, shop, base: 1 - base).int_at("base_edition") == 1 - base
  })
}

test "a base that hasn't been published is refused" {
  with_live_shop(mia => {
    (draft, base) = (add_draft(mia, shop), each(-1, 2))
    expect mia.post("/drafts", draft_body(shop, base)).status() == 400
    expect revise_draft(mia, draft, 1, shop, base).status() == 400
    expect revise_draft(mia, draft, 9, shop, base).text_at("error") == "unknown_edition"
  })
}

test "an old draft has no base until a PUT names one" {
  with_old_data(mia => {
    draft = listed_draft(mia, 1)
    expect revise_draft(mia, draft, 1, shop).status() == 200
    for route in ["/drafts", draft, "{draft}/changes"] {
      expect not mia.get(route).contains("base_edition")
    }

    expect revise_draft(mia, draft, 2, shop, base: 1).int_at("base_edition") == 1
  })
}
