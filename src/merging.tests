import ./samples {
  edited, parse, shop, with_depot, with_order_doc, with_total, with_type, without_zip,
}

fn merged(live: Str, draft: Str, choices: [Choice] = []) -> Description {
  merge(parse(shop), parse(live), parse(draft), choices)
}

fn conflicts(live: Str, draft: Str) -> List<Conflict> {
  _ = merged(live, draft) catch Unsettled(e) { return e.conflicts }
  []
}

fn with_status(definition: Str) -> Text {
  edited(shop, `{"values": ["open", "shipped"]}`, definition)
}

fn with_operations(operations: Str) -> Text {
  edited(shop, `"getOrder":`, operations + `, "getOrder":`)
}

test "what one side did is taken, and so is what both did alike" {
  expect merged(without_zip(with_total(shop)), without_zip(with_order_doc(shop, "Mine")))
    == parse(without_zip(with_total(with_order_doc(shop, "Mine"))))
}

test "the draft's order is kept, and the live edition's additions follow in theirs" {
  live = with_status(`{"values": ["z", "open", "b", "shipped"]}`)
  draft = with_status(`{"values": ["shipped", "m", "open"]}`)
  expect json.encode(merged(live, draft).types["Status"])
    == `{"values":["shipped","m","open","z","b"]}`
}

test "an operation that both sides added is merged as if the base had only defaults" {
  live = with_operations(`"ping": {"method": "GET", "path": "/", "input": "Line"}`)
  draft =
    with_operations(`"ping": {"method": "GET", "path": "/", "input": "empty", "output": "Line"}`)
  expect merged(live, draft) == parse(edited(draft, "empty", "Line"))
  expect json.encode(conflicts(live, edited(draft, "empty", "Order")))
    == `[{"at":["operations","ping","input"],"live":"Line","draft":"Order"}]`
}

test "a record and an enum that were added under one name conflict as a whole" {
  found =
    conflicts(with_type(shop, "Tag", `{"fields": {}}`), with_type(shop, "Tag", `{"values": []}`))
  expect json.encode(found) == `[{"at":["types","Tag"],"live":{"fields":{}},"draft":{"values":[]}}]`
}

test "switching a type's kind conflicts as a whole with any different edit" {
  record = with_status(`{"fields": {}}`)
  other = with_status(each(`{"values": ["open"]}`, `{"fields": {"a": {"type": "string"}}}`))
  expect conflicts(record, other).map(it => it.at) == [["types", "Status"]]
  expect merged(record, record) == parse(record)
  expect merged(record, with_status(`{"values": ["shipped", "open"]}`)) == parse(record)
}

test "a type that both sides switched keeps the draft's order, even if the live one is taken" {
  (a, b) = (`"a":{"type":"string","required":true}`, `"b":{"type":"string","required":true}`)
  live = with_status(`{"fields":{` + "{a},{b}}}")
  draft = with_status(`{"fields":{` + "{b}}}")
  result = merged(live, draft, [Choice { at: ["types", "Status"], source: :live }])
  expect json.encode(result.types["Status"]) == `{"fields":{` + "{b},{a}}}"
}

test "conflicts are sorted key by key, in byte order" {
  labels = ["é", "a.b", "a", "a b", "Z"]
  fields = labels.map(label => json.quote(label) + `: {"type": "#"}`).join(",")
  text = with_type(shop, "Tag", `{"fields": {` + fields + "}}")
  expect conflicts(text.replace("#", "Line"), text.replace("#", "Order")).map(it => it.at[3])
    == ["Z", "a", "a b", "a.b", "é"]
}

test "a choice has to name a conflict, and only once" {
  (live, draft) = (with_depot(shop, "integer"), with_depot(shop, "string"))
  choice = Choice { at: ["types", "NewOrder", "fields", "depot", "type"], source: :live }
  expect merged(live, draft, [choice]) == parse(live)
  expect merged(live, draft, [choice, choice]) fails BadChoice { position: 1 }
  expect merged(live, shop, [choice]) fails BadChoice { position: 0 }
  expect merged(live, draft, [Choice { ..choice, at: [] }]) fails BadChoice { position: 0 }
}

// ## Removed types

fn with_types(types: Str) -> Description { parse(`{"operations":{},"types":{` + types + "}}") }

test "a removed type stays while it's used, however indirectly" {
  (a, b) = (`"A":{"fields":{"b":{"type":"B[]"}}}`, `"B":{"fields":{"a":{"type":"A"}}}`)
  (c, user) = (`"C":{"fields":{"c":{"type":"C"}}}`, `"User":{"fields":{"a":{"type":"A"}}}`)
  (base, using) = (with_types("{a},{b},{c}"), with_types("{b},{user},{c},{a}"))
  (live, draft) = each((with_types(""), using), (using, with_types("")))
  expect json.encode(merge(base, live, draft, [])) == json.encode(with_types("{b},{user},{a}"))
}

test "a removed type that was edited conflicts, and stays whatever the choice if it's used" {
  draft = with_types(`"A":{"values":["x"]},"User":{"fields":{"a":{"type":"A"}}}`)
  (base, live) = (with_types(`"A":{"values":[]}`), with_types(""))
  expect merge(base, live, draft, []) fails Unsettled { .. }
  expect merge(base, live, draft, [Choice { at: ["types", "A"], source: each(Source.all) }])
    == draft
}

// ## Drawn descriptions

type Two = Int where 0 <= it < 2
type Three = Int where 0 <= it < 3

// A type is given by its number, and is "empty" if there's none or the outline doesn't define it.
data Slot { type: Three?, required: Bool, doc: Two? }
data Call { method: Three, path: Three, input: Three?, output: Three?, doc: Two? }
type Shape = record([Slot?; 3]) | choice([Bool; 3])
data Outline { calls: [Call?; 3], shapes: [Shape?; 3], is_reversed: Bool }

type Edit =
  | set_call(Three, Call?)
  | set_shape(Three, Shape)
  | remove_shape(Three)
  | set_member(Three, Three, Slot?)
  | reorder

fn Outline.after(self, edits: [Edit]) -> Outline {
  var next = self
  for one in edits {
    match one {
      :set_call(i, call) => next.calls[i] = call
      :set_shape(i, shape) => next.shapes[i] = shape
      :remove_shape(i) => next.shapes[i] = none
      :set_member(i, j, slot) => match edit next.shapes[i] {
        some(:record(slots)) => slots[j] = slot
        some(:choice(values)) => values[j] = not values[j]
        none => {}
      }
      :reorder => next.is_reversed = not next.is_reversed
    }
  }

  next
}

fn Outline.type_of(self, number: Three?) -> Type {
  Type { name: if number is some(i) and @shapes[i] is not none { "T{i}" } else { "empty" } }
}

fn Outline.description(self) -> Description {
  order = if @is_reversed { [2, 1, 0] } else { [0, 1, 2] }
  var built = Description { operations: Map() }
  for i in order {
    call = @calls[i] else continue
    built.operations["op{i}"] = Operation {
      method: ["GET", "PUT", "POST"][call.method],
      path: "/{call.path}",
      input: @type_of(call.input),
      output: @type_of(call.output),
      doc: call.doc.map(n => "Doc {n}"),
    }
  }

  for i in order {
    shape = @shapes[i] else continue
    built.types["T{i}"] = match shape {
      :choice(has) => {
        var values = Set<Label>()
        for j in order {
          if has[j] { values.add("v{j}") }
        }

        :values(values)
      }
      :record(slots) => {
        var fields: Fields = Map()
        for j in order {
          Slot { type, required, doc } = slots[j] else continue
          fields["f{j}"] = Field { type: @type_of(type), required, doc: doc.map(n => "Doc {n}") }
        }

        :fields(fields)
      }
    }
  }

  built
}

// ## A plain model, which calls none of the code that it checks

// All that a description has but its defaults, in order. A type's own entry is its kind.
type Facts = Map<Keys, Text>

fn facts_of(description: Description) -> Facts {
  var facts: Facts = Map()
  for name, operation in description.operations {
    facts[["operations", name]] = "operation"
    facts[["operations", name, "method"]] = operation.method
    facts[["operations", name, "path"]] = operation.path
    facts[["operations", name, "input"]] = "{operation.input}"
    facts[["operations", name, "output"]] = "{operation.output}"
    facts[["operations", name, "doc"]] = operation.doc else "none"
  }

  for name, definition in description.types {
    facts[["types", name]] = if definition is :fields(_) { "record" } else { "enum" }
    match definition {
      :values(values) => for value in values { facts[["types", name, "values", value]] = "value" }
      :fields(fields) => for label, field in fields {
        facts[["types", name, "fields", label]] = "field"
        facts[["types", name, "fields", label, "type"]] = "{field.type}"
        facts[["types", name, "fields", label, "required"]] = "{field.required}"
        facts[["types", name, "fields", label, "doc"]] = field.doc else "none"
      }
    }
  }

  facts.filter((keys, value) => keys.has("type") or value is not "empty" | "false" | "none")
}

fn under(facts: Facts, at: Keys) -> Facts {
  facts.filter((keys, _) => keys.first_items(at.size) == at)
}

data Sides { base: Facts, live: Facts, draft: Facts }

fn Sides.keys(self) -> List<Keys> { Set.of(@draft.keys() + @live.keys()).keys() }

// A fact is decided along with the outermost thing around it that a side lacks or has switched. It
// has none if there's nothing to decide.
fn Sides.unit_of(self, keys: Keys) -> Keys? {
  for size in 1..=keys.size {
    at = copy keys[..size]
    if @live.get(at) != @draft.get(at) or (@base.has(at) and @base.get(at) != @draft.get(at)) {
      return at
    }
  }

  none
}

fn Sides.conflicts(self) -> List<Keys> {
  Set.of(@keys().filter_map(keys => @unit_of(keys))).keys().sorted().filter(at => {
    (base, live, draft) = (under(@base, at), under(@live, at), under(@draft, at))
    base != live and base != draft and live != draft
  })
}

fn Sides.merged(self, choices: [Choice]) -> Facts {
  var facts: Facts = Map()
  for keys in @keys() {
    is_live = @unit_of(keys) is some(at)
      and (under(@draft, at) == under(@base, at) or choices.has(Choice { at, source: :live }))
    facts[keys] = (if is_live { @live.get(keys) } else { @draft.get(keys) }) else continue
  }

  for _ in 0..3 {
    for used in facts.values().filter(value => value.starts_with("T")) {
      at: Keys = ["types", used]
      if facts.has(at) { continue }
      for keys, value in under(if @live.has(at) { @live } else { @draft }, at) {
        facts[keys] = value
      }
    }
  }

  facts
}

fn siblings(all: [Keys], of: Keys) -> List<Keys> {
  all.filter(keys => keys[..keys.size - 1] == of[..of.size - 1])
}

fn json_at(description: Description, at: Keys) -> Text? {
  var text = json.encode(description)
  for key in at {
    text = (try json.decode<Map<Text, RawJson>>(text).get(key)).json()
  }

  text
}

test "a merge agrees with a plain model" (
  outline: Outline,
  edits: [List<Edit>; 3],
  sources: [Source; 4],
) {
  shared = outline.after(edits[0].first_items(2))
  base = outline.description()
  (live, draft) = (shared.after(edits[1]).description(), shared.after(edits[2]).description())
  sides = Sides { base: facts_of(base), live: facts_of(live), draft: facts_of(draft) }

  var found = List<Conflict>()
  _ = merge(base, live, draft, []) catch Unsettled(e) { found = e.conflicts }
  expect found.map(it => it.at) == sides.conflicts()
  for conflict in found {
    expect [conflict.base, conflict.live, conflict.draft].map(it => it.map(raw => raw.json()))
      == [base, live, draft].map(it => json_at(it, conflict.at))
  }

  choices = List.filled_by(found.size, i => Choice { at: found[i].at, source: sources[i % 4] })
  result = merge(base, live, draft, choices)
  result.check_names()
  facts = facts_of(result)
  expect facts == sides.merged(choices)

  // Every second key is a name. The others, such as "doc", always come in one order.
  in_order = sides.keys().filter(keys => facts.has(keys) and keys.size % 2 == 0)
  for keys in in_order {
    expect siblings(facts.keys(), keys) == siblings(in_order, keys)
  }
}
