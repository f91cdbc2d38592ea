import ./samples {
  edited, parse, shop, with_depot, with_order_doc, with_total, with_type, without_zip,
}

fn merged(live: Str, draft: Str, choices: [Choice] = []) -> Description {
  merge(parse(shop), parse(live), parse(draft), choices)
}

fn conflicts(live: Str, draft: Str) -> List<Conflict> {
  _ = merged(live, draft) catch Unsettled(e) { return e.conflicts }
  []
}

fn with_status(definition: Str) -> Text {
  edited(shop, `{"values": ["open", "shipped"]}`, definition)
}

fn with_operations(operations: Str) -> Text {
  edited(shop, `"getOrder":`, operations + `, "getOrder":`)
}

test "what one side did is taken, and so is what both did alike" {
  expect merged(without_zip(with_total(shop)), without_zip(with_order_doc(shop, "Mine")))
    == parse(without_zip(with_total(with_order_doc(shop, "Mine"))))
}

test "the draft's order is kept, and the live edition's additions follow in theirs" {
  live = with_status(`{"values": ["z", "open", "b", "shipped"]}`)
  draft = with_status(`{"values": ["shipped", "m", "open"]}`)
  expect json.encode(merged(live, draft).types["Status"])
    == `{"values":["shipped","m","open","z","b"]}`
}

test "an operation that both sides added is merged as if the base had only defaults" {
  live = with_operations(`"ping": {"method": "GET", "path": "/", "input": "Line"}`)
  draft =
    with_operations(`"ping": {"method": "GET", "path": "/", "input": "empty", "output": "Line"}`)
  expect merged(live, draft) == parse(edited(draft, "empty", "Line"))
  expect json.encode(conflicts(live, edited(draft, "empty", "Order")))
    == `[{"at":["operations","ping","input"],"live":"Line","draft":"Order"}]`
}

test "a record and an enum that were added under one name conflict as a whole" {
  found =
    conflicts(with_type(shop, "Tag", `{"fields": {}}`), with_type(shop, "Tag", `{"values": []}`))
  expect json.encode(found) == `[{"at":["types","Tag"],"live":{"fields":{}},"draft":{"values":[]}}]`
}

test "switching a type's kind conflicts as a whole with any different edit" {
  record = with_status(`{"fields": {}}`)
  other = with_status(each(`{"values": ["open"]}`, `{"fields": {"a": {"type": "string"}}}`))
  expect conflicts(record, other).map(it => it.at) == [["types", "Status"]]
  expect merged(record, record) == parse(record)
  expect merged(record, with_status(`{"values": ["shipped", "open"]}`)) == parse(record)
}

test "conflicts are sorted key by key, in byte order" {
  labels = ["é", "a.b", "a", "a b", "Z"]
  fields = labels.map(label => json.quote(label) + `: {"type": "#"}`).join(",")
  text = with_type(shop, "Tag", `{"fields": {` + fields + "}}")
  expect conflicts(text.replace("#", "Line"), text.replace("#", "Order")).map(it => it.at[3])
    == ["Z", "a", "a b", "a.b", "é"]
}

test "a choice has to name a conflict, and only once" {
  (live, draft) = (with_depot(shop, "integer"), with_depot(shop, "string"))
  choice = Choice { at: ["types", "NewOrder", "fields", "depot", "type"], source: :live }
  expect merged(live, draft, [choice]) == parse(live)
  expect merged(live, draft, [choice, choice]) fails BadChoice { position: 1 }
  expect merged(live, shop, [choice]) fails BadChoice { position: 0 }
  expect merged(live, draft, [Choice { ..choice, at: [] }]) fails BadChoice { position: 0 }
}

// ## Removed types

fn with_types(types: Str) -> Description { parse(`{"operations":{},"types":{` + types + "}}") }

test "a removed type stays while it's used, however indirectly" {
  (a, b) = (`"A":{"fields":{"b":{"type":"B[]"}}}`, `"B":{"fields":{"a":{"type":"A"}}}`)
  (c, user) = (`"C":{"fields":{"c":{"type":"C"}}}`, `"User":{"fields":{"a":{"type":"A"}}}`)
  (base, using) = (with_types("{a},{b},{c}"), with_types("{b},{user},{c},{a}"))
  (live, draft) = each((with_types(""), using), (using, with_types("")))
  expect json.encode(merge(base, live, draft, [])) == json.encode(with_types("{b},{user},{a}"))
}

test "a removed type that was edited conflicts, and stays whatever the choice if it's used" {
  draft = with_types(`"A":{"values":["x"]},"User":{"fields":{"a":{"type":"A"}}}`)
  (base, live) = (with_types(`"A":{"values":[]}`), with_types(""))
  expect merge(base, live, draft, []) fails Unsettled { .. }
  expect merge(base, live, draft, [Choice { at: ["types", "A"], source: each(Source.all) }])
    == draft
}
