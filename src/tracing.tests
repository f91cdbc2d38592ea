import error
import ./comparison { compare }
import ./model { differences_by_path, Edit, Sketch }
import ./samples { edited, parse, ring, shop, without_zip }

fn report(live: Str, draft: Str) -> List<Text> {
  changes_in(compare(parse(live), parse(draft))).map(change => {
    uses = change.affects.map(it => "{it.operation} {it.path else "itself"}").join(", ")
    "{change.kind} {change.type else ""}.{change.member else ""}: {uses}"
  })
}

test "a change to a shared type is traced to each operation that uses it" {
  expect report(
    shop,
    edited(shop, `"zip":`, `"city": {"type": "string", "required": true}, "zip":`),
  )
    == [
      "required_input_added Address.city: placeOrder input.customer.address",
      "output_added Address.city: getOrder output.buyer.address",
    ]
}

test "a change is listed once, however many operations it affects" {
  live = edited(shop, `"output": "Receipt"`, `"output": "Customer"`)
  expect report(live, without_zip(live))
    .has("output_removed Address.zip: getOrder output.buyer.address, placeOrder output.address")
}

test "a change to a recursive type is listed once, by its shortest path" {
  expect report(shop, edited(shop, `"name": {"type": "string", "required": true},`, ""))
    == ["output_removed Category.name: listCategories output"]
}

test "a change to an operation affects only that one" {
  expect report(shop, edited(shop, "POST", "PUT")) == ["route_changed .: placeOrder itself"]
}

test "a report that's too large is refused, and not cut short" {
  comparison =
    compare(parse(ring(20)), parse(ring(20).replace(`"next":{`, `"next":{"required":true,`)))
  expect changes_in(comparison).size == 40
  expect changes_in(comparison, limit: 5_000) fails error.Error { status: 422, .. }
}

// Turns the model's "op0.input.f1.f0 input_removed" into "op0 f0 input_removed".
fn without_path(line: Str) -> Text { "{line.cut('.').0} {line.cut_last('.').1 else ""}" }

test "the changes agree with a walk down every path" (live: Sketch, edits: List<Edit>) {
  draft = live.after(edits)
  expected = differences_by_path(live, draft)
  var reported = Set<Text>()
  for change in changes_in(compare(live.description(), draft.description("Renamed"))) {
    for affected in change.affects {
      line = "{affected.operation}.{try affected.path}.{try change.member} {change.kind}"
      expect expected.get(line) == change.breaking
      reported.add(without_path(line))
    }
  }

  expect reported == Set.of(expected.keys().map(line => without_path(line)))
}

test "reordering fields and operations reports no change" (sketch: Sketch) {
  expect changes_in(compare(sketch.description(), sketch.description(is_reversed: true))) == []
}
