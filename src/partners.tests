import server/scenarios { TestClient, anonymous, stored_rows, becomes_true }
import ./samples {
  edited, shop, with_depot, with_depot_record, with_gift, with_progress, without_zip,
}
import ./scenes { add_announced, add_draft, at_once, give_notice, sign_up, with_live_shop }

with scenarios

fn partner_calling(name: Str, operation: Str) -> TestClient {
  partner = sign_up(name)
  expect partner.put("/registrations/{operation}", "").status() == 204
  partner
}

test "a partner is warned about just the operations that they've registered" {
  with_live_shop(mia => {
    (ann, bo) = (partner_calling("ann", "getOrder"), partner_calling("bo", "listCategories"))
    draft = add_draft(mia, without_zip(shop))
    expect ann.get("/warnings").int_at("notices.size") == 0

    _ = give_notice(mia, draft)
    expect ann.get("/warnings").json_at("notices.0.changes")
      == `[{"kind":"output_removed","breaking":true,"type":"Address","member":"zip",`
        + `"affects":[{"operation":"getOrder","path":"output.buyer.address"}]}]`
    expect bo.get("/warnings").int_at("notices.size") == 0
  })
}

test "a warning says what its change is from and to" {
  with_live_shop(mia => {
    ann = partner_calling("ann", "placeOrder")
    draft = edited(shop, `"zip": {"type": "string"}`, `"zip": {"type": "integer[]"}`)
    _ = add_announced(mia, draft)
    expect ann.get("/warnings").json_at("notices.0.changes")
      == `[{"kind":"input_type_changed","breaking":true,"type":"Address","member":"zip",`
        + `"before":"string","after":"integer[]","new_type":"integer[]",`
        + `"affects":[{"operation":"placeOrder","path":"input.customer.address"}]}]`
  })
}

test "a warning of a required string shows its type, and needs no definitions" {
  with_live_shop(mia => {
    ann = partner_calling("ann", "placeOrder")
    _ = add_announced(mia, with_depot(shop, "string"))
    warnings = ann.get("/warnings")
    expect warnings.text_at("notices.0.changes.0.new_type") == "string"
    expect warnings.json_at("notices.0.types") == `{}`
  })
}

test "a notice defines its new types without docs, and none of the draft's others" {
  with_live_shop(mia => {
    ann = partner_calling("ann", "placeOrder")
    types = `{"Depot":{"fields":{"code":{"type":"string","required":true}}}}`
    given = give_notice(mia, add_draft(mia, with_gift(with_depot_record(shop))))
    expect given.json_at("types") == types
    for route in ["/notices", "/warnings"] {
      expect ann.get(route).json_at("notices.0.types") == types
    }

    for route in ["/", "/reference", "/editions/1/changes", "/notices", "/warnings"] {
      reply = ann.get(route)
      expect not ["gift", "Gift", "Dora"].any(secret => reply.contains(secret))
    }
  })
}

fn type_names(page: scenarios.Reply) -> List<Text> {
  json.decode<Map<Text, json.RawJson>>(page.json_at("notices.0.types")).keys().sorted()
}

test "a warning has just the types that its own changes lead to" {
  with_live_shop(mia => {
    _ = add_announced(mia, with_progress(with_depot_record(shop)))
    expect type_names(anonymous().get("/notices")) == ["Depot", "Progress", "Status"]

    warnings = partner_calling("ann", "getOrder").get("/warnings")
    expect warnings.int_at("notices.0.changes.size") == 1
    expect warnings.text_at("notices.0.changes.0.new_type") == "Progress"
    expect type_names(warnings) == ["Progress", "Status"]
  })
}

test "warnings follow registrations that change after the notice" {
  with_live_shop(mia => {
    _ = add_announced(mia, edited(shop, "getOrder", "showOrder"))
    ann = partner_calling("ann", "getOrder")
    expect ann.get("/warnings").text_at("notices.0.changes.0.kind") == "operation_removed"
    expect ann.delete("/registrations/getOrder").status() == 204
    expect ann.get("/warnings").int_at("notices.size") == 0
  })
}

test "pages of warnings skip the notices about other operations" {
  with_live_shop(mia => {
    for description in [without_zip(shop), edited(shop, "POST", "PUT"), without_zip(shop)] {
      _ = add_announced(mia, description)
    }

    ann = partner_calling("ann", "getOrder")
    first = ann.get("/warnings?limit=1")
    rest = ann.get("/warnings?from={first.text_at("next")}")
    expect rest.int_at("notices.size") == 1
    expect rest.text_at("notices.0.id") != first.text_at("notices.0.id")
  })
}

test "registering twice is harmless, and only what's registered can be unregistered" {
  with_live_shop(_ => {
    (ann, path) = (sign_up("ann"), "/registrations/getOrder")
    expect ann.delete(path).status() == 404
    for _ in 0..2 { expect ann.put(path, "").status() == 204 }
    expect ann.get("/registrations").json_at("operations") == `["getOrder"]`
    expect ann.delete(path).status() == 204
    expect ann.get("/registrations").json_at("operations") == "[]"
  })
}

test "an operation that's only drafted can't be registered" {
  with_live_shop(mia => {
    _ = add_draft(mia, edited(shop, "getOrder", "showOrder"))
    expect sign_up("ann").put("/registrations/showOrder", "").status() == 404
  })
}

test "registrations that are made at once are all kept" {
  with_live_shop(_ => {
    ann = sign_up("ann")
    _ = at_once(
      () => ann.put("/registrations/placeOrder", ""),
      () => ann.put("/registrations/getOrder", ""),
    )
    expect ann.get("/registrations").json_at("operations") == `["getOrder","placeOrder"]`
  })
}

test "a partner's registrations are deleted with their account, and nobody else's are" {
  with_live_shop(_ => {
    (ann, bo) = (partner_calling("ann", "getOrder"), partner_calling("bo", "getOrder"))
    expect ann.delete("/me").status() == 204
    expect becomes_true(1m, () => stored_rows("registrations").size == 1)
    expect bo.get("/registrations").int_at("operations.size") == 1
  })
}
