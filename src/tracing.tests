import error
import ./description { Label }
import ./model { Between, differences_by_path, echo, Edit, every_slot, Met, Sketch, with_field }
import ./samples { changes_between, edited, parse, ring, shop, with_depot, without_zip }

fn report(live: Str, draft: Str) -> List<Text> {
  changes_between(parse(live), parse(draft)).map(change => {
    uses = change.affects.map(it => "{it.operation} {it.path else "itself"}").join(", ")
    "{change.kind} {change.type else ""}.{change.member else ""}: {uses}"
  })
}

test "a change to a shared type is traced to each operation that uses it" {
  expect report(
    shop,
    edited(shop, `"zip":`, `"city": {"type": "string", "required": true}, "zip":`),
  )
    == [
      "required_input_added Address.city: placeOrder input.customer.address",
      "output_added Address.city: getOrder output.buyer.address",
    ]
}

test "a change is listed once, however many operations it affects" {
  live = edited(shop, `"output": "Receipt"`, `"output": "Customer"`)
  expect report(live, without_zip(live))
    .has("output_removed Address.zip: getOrder output.buyer.address, placeOrder output.address")
}

test "a change to a recursive type is listed once, by its shortest path" {
  expect report(shop, edited(shop, `"name": {"type": "string", "required": true},`, ""))
    == ["output_removed Category.name: listCategories output"]
}

test "a change to an operation affects only that one" {
  expect report(shop, edited(shop, "POST", "PUT")) == ["route_changed .: placeOrder itself"]
}

test "a report that's too large is refused, and not cut short" {
  live = parse(ring(20))
  draft = parse(ring(20).replace(`"next":{`, `"next":{"required":true,`))
  expect changes_between(live, draft).size == 40
  expect changes_between(live, draft, limit: 5_000) fails error.Error { status: 422, .. }
}

test "tracing costs what NOTES.md says" {
  (live, draft) = (parse(shop), parse(without_zip(shop)))
  (input, output) = ("input.customer.address".size, "output.buyer.address".size)
  cost = (3 + input + 200 + 40 + "placeOrder".size + input)
    + (3 + output + 200 + 40 + "getOrder".size + output)
  expect changes_between(live, draft, limit: cost).size == 2
  expect changes_between(live, draft, limit: cost - 1) fails error.Error { status: 422, .. }
}

test "a list of changes is never longer than its limit" (word: Label) {
  text = word.repeat(100).first_bytes(100)
  with_long_member = edited(shop, `"zip"`, json.quote(text))
  with_long_path = edited(shop, `"address"`, json.quote(text))
  with_long_type = shop.replace("Address", "A".repeat(100))
  with_long_route = edited(shop, `"/orders"`, json.quote("/" + text.repeat(9)))
  (live, draft) = each(
    (with_long_member, without_zip(shop)),
    (with_long_path, without_zip(with_long_path)),
    (with_long_type, without_zip(shop)),
    (with_long_route, shop),
    (shop, with_long_route),
    (shop, with_depot(with_long_type, "A".repeat(100) + "[]".repeat(50))),
  )

  size = json.encode(changes_between(parse(live), parse(draft))).size
  expect changes_between(parse(live), parse(draft), limit: size - 1) fails error.Error {
    status: 422,
    ..,
  }
}

// ## Against the model

// Checks that each change is true of the path that it shows, and that each operation has all of its
// differences, once for each pair of types and by a shortest path. Returns the changes.
fn checked_changes(live: Sketch, draft: Sketch) -> List<Change> {
  expected = differences_by_path(live, draft)
  var shortest = Map<(Met, Between?), Int>(), reported = Map<(Met, Between?), Int>()
  for met, between in expected {
    edit depth = shortest.get_or_insert((Met { ..met, path: none }, between), depth_of(met))
    depth = min(depth, depth_of(met))
  }

  changes = changes_between(live.description(), draft.description("Renamed"))
  for Change { kind, breaking, type, member, before, after, new_type, affects } in changes {
    expect not affects.is_empty()
    for Affected { operation, path } in affects {
      met = Met { operation, path, kind: kind.name, breaking, member, before, after }
      expect expected.has(met)
      expect type == expected[met]?.live
      expect new_type == draft.new_type(met, "Renamed")
      expect reported.put((Met { ..met, path: none }, expected[met]), depth_of(met)) is none
    }
  }

  expect reported == shortest
  changes
}

fn depth_of(met: Met) -> Int { met.path?.count(".") else 0 }

test "the changes agree with a walk down every path" (live: Sketch, edits: List<Edit>) {
  _ = checked_changes(live, live.after(edits))
}

test "they agree for two unrelated interfaces too" (live: Sketch, draft: Sketch) {
  _ = checked_changes(live, draft)
}

// Drawn interfaces seldom hit a case such as a map of integers that becomes a map of numbers.
test "they agree for every change to one field, and that meets every kind of change" {
  var kinds = Set<Kind>()
  for was in every_slot() {
    for now in every_slot() {
      // One operation is moved, one is added and one is removed.
      draft = with_field(now).after([:move(0), :set_call(1, echo), :set_call(2, none)])
      kinds.extend(checked_changes(with_field(was), draft).map(change => change.kind))
    }
  }

  expect kinds == Set.of(Kind.all)
}

test "reordering fields, values, types and operations reports no change" (sketch: Sketch) {
  expect changes_between(sketch.description(), sketch.description(is_reversed: true)) == []
}
