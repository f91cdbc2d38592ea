test "a type reads back as it was written" {
  text = each("string", "Order", "Order[]", `v2.Order[]{}[]`)
  expect "{try Type.read(text)}" == text
}

test "a malformed type is refused" {
  expect Type.read(each("", "[]", "Order[", "Order[}", "Order[]x", "1st", "a b", "café")) is none
}

test "a description's order doesn't matter" {
  one = `{"operations":{},"types":{"A":{"fields":{"x":{"type":"A"},"y":{"type":"string"}}}}}`
  other = `{"operations":{},"types":{"A":{"fields":{"y":{"type":"string"},"x":{"type":"A"}}}}}`
  expect json.decode<Description>(one) == json.decode<Description>(other)
}

test "a field can't be given twice" {
  twice = `{"operations":{},"types":{"A":{"fields":{"x":{"type":"A"},"x":{"type":"string"}}}}}`
  expect json.try_decode<Description>(twice) is none
}
