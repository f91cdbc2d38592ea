import ./samples { edited, parse, shop }

fn verdicts(findings: Findings) -> Text {
  findings.differences
    .map(it => "{if it.kind.is_breaking { "breaking" } else { "safe" }} {it.kind}")
    .join(", ")
}

// A description whose record T has this one field, or none if it's "".
fn record_with(field: Str) -> Description {
  fields = if field.is_empty() { "" } else { `"x":` + field }
  parse(`{"operations":{},"types":{"E":{"values":["a"]},"T":{"fields":{` + fields + "}}}}")
}

fn field_change(side: Side, before: Str, after: Str) -> Text {
  place = Place.types(Pair { side, live: "T", draft: "T" })
  verdicts(examine(record_with(before), record_with(after), place))
}

fn retyped(side: Side, before: Str, after: Str) -> Text {
  field_change(side, "\{\"type\":\"{before}\"}", "\{\"type\":\"{after}\"}")
}

const optional = `{"type":"string"}`
const required = `{"type":"string","required":true}`

test "an input field is added, removed, required or made optional" {
  expect field_change(:input, "", optional) == "safe optional_input_added"
  expect field_change(:input, "", required) == "breaking required_input_added"
  expect field_change(:input, each(optional, required), "") == "breaking input_removed"
  expect field_change(:input, required, optional) == "safe input_now_optional"
  expect field_change(:input, optional, required) == "breaking input_now_required"
}

test "an output field is added, removed, required or made optional" {
  expect field_change(:output, "", each(optional, required)) == "safe output_added"
  expect field_change(:output, each(optional, required), "") == "breaking output_removed"
  expect field_change(:output, required, optional) == "breaking output_now_optional"
  expect field_change(:output, optional, required) == "safe output_now_required"
}

test "an input may get wider, and an output narrower" {
  (narrow, wide) = each(("integer", "number"), ("E", "string"), ("integer[]", "number[]"))
  expect retyped(:input, narrow, wide) == "safe input_type_widened"
  expect retyped(:input, wide, narrow) == "breaking input_type_changed"
  expect retyped(:output, wide, narrow) == "safe output_type_narrowed"
  expect retyped(:output, narrow, wide) == "breaking output_type_changed"
}

test "any other change of type is breaking" {
  side = each(Side.all)
  (before, after) =
    each(("boolean", "string"), ("T", "E"), ("T", "T[]"), ("T[]", `T{}`), ("integer", "number[]"))
  expect retyped(side, before, after) == "breaking {side}_type_changed"
  expect retyped(side, after, before) == "breaking {side}_type_changed"
}

test "a field's doc isn't part of its structure" {
  expect field_change(each(Side.all), optional, `{"type":"string","doc":"New words."}`) == ""
}

fn status_change(side: Side, values: Str) -> Text {
  draft = parse(edited(shop, `"open", "shipped"`, values))
  verdicts(examine(parse(shop), draft, :types(Pair { side, live: "Status", draft: "Status" })))
}

test "an enum gains or loses a value" {
  expect status_change(:input, `"open", "shipped", "lost"`) == "safe input_value_added"
  expect status_change(:output, `"open", "shipped", "lost"`) == "breaking output_value_added"
  expect status_change(:input, `"open"`) == "breaking input_value_removed"
  expect status_change(:output, `"open"`) == "safe output_value_removed"
  expect status_change(each(Side.all), `"shipped", "open"`) == ""
}

fn operation_change(name: Str, before: Str, after: Str) -> Text {
  verdicts(examine(parse(shop), parse(edited(shop, before, after)), :operation(name)))
}

test "an operation is added, removed, moved or given another type" {
  expect operation_change("showOrder", "getOrder", "showOrder") == "safe operation_added"
  expect operation_change("getOrder", "getOrder", "showOrder") == "breaking operation_removed"
  expect operation_change("getOrder", "/orders/:id", "/sales/:id") == "breaking route_changed"
  expect operation_change("placeOrder", "POST", "PUT") == "breaking route_changed"
  expect operation_change("getOrder", `"output": "Order"`, `"output": "string"`)
    == "breaking output_type_changed"
}
