import error
import ./description { Field, Fields, Label, max_bytes }
import ./differences { Kind }
import ./model { Sketch }
import ./samples { edited, parse, ring, shop }

fn kinds(live: Str, draft: Str) -> List<Kind> {
  compare(parse(live), parse(draft)).places
    .values()
    .flat_map(findings => findings.differences.map(difference => difference.kind))
    .sorted_by(kind => kind.name)
}

test "a shared type is judged as an input and as an output" {
  draft = edited(shop, `"zip": {"type": "string"}`, `"zip": {"type": "string", "required": true}`)
  expect kinds(shop, draft) == [:input_now_required, :output_now_required]
  expect compare(parse(shop), parse(draft)).is_breaking()
}

test "an optional field breaks nobody" {
  draft = edited(shop, `"zip":`, `"city": {"type": "string"}, "zip":`)
  expect kinds(shop, draft) == [:optional_input_added, :output_added]
  expect not compare(parse(shop), parse(draft)).is_breaking()
}

test "renaming a type, or adding one that nothing uses, is no change" {
  expect kinds(shop, shop.replace("Address", "Location")) == []
  expect kinds(shop, edited(shop, `"Line":`, `"Spare": {"values": []}, "Line":`)) == []
}

test "an operation that took nothing may start to take optional fields, but not required ones" {
  route = `"path": "/categories"`
  expect kinds(shop, edited(shop, route, route + `, "input": "Customer"`))
    == [:optional_input_added]
  expect kinds(shop, edited(shop, route, route + `, "input": "Receipt"`)) == [:required_input_added]
}

test "unrolling a recursive type is no change" { expect kinds(ring(2), ring(3)) == [] }

test "a change is found 2,000 levels down" {
  draft = edited(ring(2_000), `{"next":{"type":"T0"}}`, `{"key":{"type":"string","required":true}}`)
  expect kinds(ring(2_000), draft)
    == [:input_removed, :output_added, :output_removed, :required_input_added]
}

test "a comparison that's too much work is refused, and not cut short" {
  expect compare(parse(ring(7)), parse(ring(11)), limit: 1_000) fails error.Error {
    status: 422,
    ..,
  }
}

test "comparing costs what NOTES.md says" {
  cost = (10 + 4 + 4) + 2 * (10 + 1 + 1 + 4)  // The operation, and then its type on each side.
  expect compare(parse(ring(1)), parse(ring(1)), limit: cost) succeeds
  expect compare(parse(ring(1)), parse(ring(1)), limit: cost - 1) fails error.Error {
    status: 422,
    ..,
  }
}

// Values of one character are the most work for their size.
test "the densest description that can be saved can be compared with itself" {
  set_time_limit(120s)
  var values = Set<Label>(), fields: Fields = Map(), dense = parse(ring(1))
  for code in 32..127 {
    if code != 34 and code != 92 { values.add("{Char(u8(code))}") }  // Those two need escapes.
  }

  for i in 0..2_520 {
    dense.types["E{i}"] = :values(values)
    fields["{i}"] = Field { type: Type { name: "E{i}" } }
  }

  dense.types["T0"] = :fields(fields)
  expect dense.byte_count() <= max_bytes
  expect not compare(dense, dense).is_breaking()
}

test "comparing any description with itself takes at most a unit a byte, which fits" (
  sketch: Sketch,
) {
  description = sketch.description()
  expect compare(description, description, limit: description.byte_count()) succeeds
  expect max_bytes <= max_comparing_work
}
