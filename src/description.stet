// The description of an interface: its operations, and the named types that they share. Data nests
// by naming a type, which may be the type that it's in.
part proofs/description

import json { Json }

const name_chars = ascii_set_where(c => c is 'a'..='z' | 'A'..='Z' | '0'..='9' | '_' | '-' | '.')

// An operation's or a type's name. It's safe to use as one segment of a URL's path.
pub type Name = Text
  where is_name(it), "must be a letter followed by up to 99 letters, digits, _, - or ."

// A field's name, or a value of an enum.
pub type Label = Text where 1 <= it.size <= 100

pub type Method = Text
  where it is "GET" | "HEAD" | "POST" | "PUT" | "PATCH" | "DELETE" | "OPTIONS",
    "must be an HTTP method, in capitals"

pub type RoutePath = Text
  where it.starts_with("/") and it.size <= 1_000, "must start with / and have up to 1,000 bytes"

// "[]" for a list and "{}" for a map with text keys, innermost first.
pub type Containers = Text
  where it.size <= 100 and it.bytes.chunks(2).all(pair => pair == "[]" or pair == `{}`)

// The type of a value, written as in "string", "Order" or "Order[]".
pub data Type { name: Name, containers: Containers = "" }

pub Type is Shown {
  fn text(self) -> Text { "{@name}{@containers}" }
}

pub Type is FromText {
  misfit = "must be a type, such as string, Order or Order[]"

  fn read(text: Str) -> Type? {
    end = text.skip(0, name_chars)
    name = try Name.of(try text.slice(0, end))
    Type { name, containers: try Containers.of(try text.slice(end, text.size)) }
  }
}

pub data Field is Json { type: Type, required: Bool = false, doc: Text? = none }
pub type Fields = Map<Label, Field>
pub type Definition = fields(Fields) | values(Set<Label>)
pub Definition is Json

fn Definition.without_docs(self) -> Definition {
  claim result.is_without_docs(self)

  var bare = self
  if edit bare is :fields(fields) {
    for _, edit field in fields { field.doc = none }
  }

  bare
}

pub spec fn Definition.uses(self, name: Name) -> Bool {
  self is :fields(fields) and any _, field in fields { field.type.name == name }
}

pub fn Definition.used_names(self) -> List<Name> {
  claim every name: Name { result.has(name) == @uses(name) }

  if self is :fields(fields) { fields.map((_, field) => field.type.name) } else { [] }
}

pub data Operation is Json {
  method: Method,
  path: RoutePath,
  input: Type = Type { name: "empty" },
  output: Type = Type { name: "empty" },
  doc: Text? = none,
}

pub fn Operation.route(self) -> Text { "{@method} {@path}" }

// Everything is in a Map or a Set, so two descriptions that differ only in order are equal.
pub data Description is Json {
  operations: Map<Name, Operation>,
  types: Map<Name, Definition> = Map(),
}

// It has no operations and no types.
pub fn Description.empty() -> Description { Description { operations: Map() } }

// The limit on a description's `byte_count`.
pub const max_bytes = 1 << 20

// The size of its JSON without spaces or defaults, so that it doesn't matter how it was written.
pub fn Description.byte_count(self) -> Int {
  // These can't appear inside a string, where a quote is escaped.
  defaults = [`,"required":false`, `,"input":"empty"`, `,"output":"empty"`]
  text = json.encode(self)
  text.size - defaults.sum(spelled => text.count(spelled) * spelled.size)
}

// "empty" is a record with no fields, and the others are single values.
const built_in_types: List<Text> = ["string", "integer", "number", "boolean", "empty"]
const empty_record: Definition = :fields(Map())

// Returns none for a single value, such as a string.
pub fn Description.definition(self, name: Str) -> read Definition? {
  from self

  if name == "empty" { empty_record } else { @types.get(name) }
}

// An operation or a definition names this type, even if it's a definition that nothing uses.
pub spec fn Description.uses(self, name: Name) -> Bool {
  (any _, operation in @operations {
    operation.input.name == name or operation.output.name == name
  }) or any _, definition in @types { definition.uses(name) }
}

pub fn Description.used_names(self) -> List<Name> {
  claim every name: Name { result.has(name) == @uses(name) }

  var names = List<Name>()
  for _, operation in @operations {
    names.push(operation.input.name)
    names.push(operation.output.name)
  }

  for _, definition in @types { names.append(definition.used_names()) }

  names
}

// The definitions of these named types and of all that they lead to, without docs.
pub fn Description.excerpt(self, roots: [Type]) -> Map<Name, Definition> {
  // It shows nothing but docless definitions that some path leads to. (No description may define
  // "empty".)
  claim every name, shown in result {
    @types.get(name) is some(whole) and shown.is_without_docs(whole)
  }

  claim if not @types.has("empty") {
    every name, _ in result { @leads_to(roots, name) }
  }

  // And it defines every name that it or the roots use.
  claim every root in roots { result.has(root.name) or not @types.has(root.name) }
  claim every name, _ in result { @has_known_fields(name, result, []) }

  var found = Map<Name, Definition>(), pending = roots.map(root => root.name)
  proof roots_lead_to_themselves(self, roots)
  while pending.pop() is some(name) {
    invariant every done, shown in found {
      @types.get(done) is some(whole) and shown.is_without_docs(whole)
    }

    invariant if not @types.has("empty") {
      (every done, _ in found { @leads_to(roots, done) })
        and every next in pending { @leads_to(roots, next) }
    }

    invariant every root in roots { @is_known(root.name, found, pending) }
    invariant every done, _ in found { @has_known_fields(done, found, pending) }

    if found.has(name) { continue }
    definition = @types.get(name) else continue  // A built-in type has none.
    proof paths_go_on(self, roots, name)
    if definition is :fields(fields) { pending.append(fields.map((_, field) => field.type.name)) }
    found[name] = definition.without_docs()
  }

  found
}

pub spec fn Description.is_record(self, name: Str) -> Bool {
  name == "empty" or @types.get(name) is some(:fields(_))
}

pub spec fn Description.is_enum(self, name: Str) -> Bool {
  name != "empty" and @types.get(name) is some(:values(_))
}

// Returns none unless the type is a record that has this field.
pub spec fn Description.field(self, type_name: Str, label: Str) -> Field? {
  if type_name != "empty" and @types.get(type_name) is some(:fields(fields)) {
    fields.get(label)
  } else {
    none
  }
}

// The type that a path of fields leads to from `root`, or none if there's no such path.
pub spec fn Description.type_at(self, root: Type, path: [Text]) -> Type? {
  label = path.last() else return root
  parent = try @type_at(root, path[..path.size - 1])
  @field(parent.name, label)?.type
}

// A value on the wire, inside its lists and maps and without its fields.
pub type Value = text(Text) | whole_number | fraction | boolean | object

pub spec fn Description.allows(self, type_name: Str, value: Value) -> Bool {
  if @is_record(type_name) { return value == :object }
  if @types.get(type_name) is some(:values(values)) {
    return value is :text(text) and values.has(text)
  }

  match value {
    :text(_) => type_name == "string"
    :whole_number => type_name == "integer" or type_name == "number"
    :fraction => type_name == "number"
    :boolean => type_name == "boolean"
    :object => false
  }
}

pub type NameProblem = unknown_type | built_in_name
pub data BadName { path: Text, reason: NameProblem }

// Every type that's used is defined, and no built-in one is defined again.
pub spec fn Description.is_valid(self) -> Bool {
  every name: Name {
    if built_in_types.has(name) {
      not @types.has(name)
    } else {
      @types.has(name) or not @uses(name)
    }
  }
}

pub fn Description.check_names(self) {
  claim succeeds == @is_valid()

  for name, operation in @operations {
    invariant every done, checked in @operations {
      _rest.has(done) or (@is_defined(checked.input) and @is_defined(checked.output))
    }

    @check_defined(operation.input, "operations.{name}.input")
    @check_defined(operation.output, "operations.{name}.output")
  }

  for name, definition in @types {
    invariant every done, defined in @types {
      _rest.has(done)
        or (not built_in_types.has(done)
          and if defined is :fields(fields) {
            every _, field in fields { @is_defined(field.type) }
          })
    }

    if built_in_types.has(name) {
      fail BadName { path: "types.{name}", reason: :built_in_name }
    }

    :fields(fields) = definition else continue
    for label, field in fields {
      invariant every done, checked in fields { _rest.has(done) or @is_defined(checked.type) }

      @check_defined(field.type, "types.{name}.fields.{label}")
    }
  }
}

fn Description.check_defined(self, used: Type, path: Str) {
  claim succeeds == @is_defined(used)

  if not (built_in_types.has(used.name) or @types.has(used.name)) {
    fail BadName { path, reason: :unknown_type }
  }
}

fn is_name(text: Str) -> Bool {
  1 <= text.size <= 100 and text[0].is_letter() and text.skip(0, name_chars) == text.size
}
