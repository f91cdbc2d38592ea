import ./samples { edited, parse, shop }

test "a type reads back as it was written" {
  text = each("string", "Order", "Order[]", `v2.Order[]{}[]`)
  expect "{try Type.read(text)}" == text
}

test "a malformed type is refused" {
  expect Type.read(each("", "[]", "Order[", "Order[}", "Order[]x", "1st", "a b", "café")) is none
}

test "a description's order doesn't matter" {
  one = `{"operations":{},"types":{"A":{"fields":{"x":{"type":"A"},"y":{"type":"string"}}}}}`
  other = `{"operations":{},"types":{"A":{"fields":{"y":{"type":"string"},"x":{"type":"A"}}}}}`
  expect json.decode<Description>(one) == json.decode<Description>(other)
}

test "a field can't be given twice" {
  twice = `{"operations":{},"types":{"A":{"fields":{"x":{"type":"A"},"x":{"type":"string"}}}}}`
  expect json.try_decode<Description>(twice) is none
}

test "every type that's used has to be defined, under a name that isn't built in" {
  parse(shop).check_names()
  unknown = parse(edited(shop, `"output": "Order"`, `"output": "Sale"`))
  expect unknown.check_names() fails BadName {
    path: "operations.getOrder.output",
    reason: :unknown_type,
  }

  redefined = parse(`{"operations":{},"types":{"string":{"values":[]}}}`)
  expect redefined.check_names() fails BadName { path: "types.string", reason: :built_in_name }
}
