// A slow, plain model of the comparison, which walks every path through a very small interface. It
// follows the table in README.md, and calls none of the code that it checks.
import ./description { Definition, Description, Field, Fields, Label, Name, Operation, Type }

pub type Record = Int where 0 <= it < 3
type Position = Int where 0 <= it < 2

pub type Leaf = string | integer | number | boolean | empty | colors | sizes
pub type Item = record(Record) | leaf(Leaf)

pub table Wrapping | suffix: Str {
  bare             | ""
  list             | "[]"
  map              | `{}`
  map_of_lists     | `[]{}`
}

// Most values are records, so that paths run deep.
pub type Value = one(Record) | many(Record, Wrapping) | bare(Leaf) | wrapped(Item, Wrapping)

pub data Slot { value: Value, is_required: Bool }
pub data Call { is_put: Bool = false, is_moved: Bool = false, input: Value, output: Value }

pub fn optional(value: Value) -> Slot? { Slot { value, is_required: false } }
pub fn required(value: Value) -> Slot? { Slot { value, is_required: true } }

// Up to three operations, three records with up to two fields each, and the two enums in Leaf, with
// up to two values each.
pub data Sketch { calls: [Call?; 3], records: [[Slot?; 2]; 3], enums: [[Bool; 2]; 2] }

pub type CallNumber = Int where 0 <= it < 3

pub type Edit =
  | set_field(Record, Position, Slot?)
  | flip_required(Record, Position)
  | flip_value(Position, Position)
  | set_call(CallNumber, Call?)
  | set_input(CallNumber, Value)
  | set_output(CallNumber, Value)
  | move(CallNumber)

pub fn Sketch.after(self, edits: [Edit]) -> Sketch {
  var next = self
  for one in edits {
    match one {
      :set_field(record, i, slot) => next.records[record][i] = slot
      :flip_required(record, i) => if edit next.records[record][i] is some(slot) {
        slot.is_required = not slot.is_required
      }
      :flip_value(choice, i) => next.enums[choice][i] = not next.enums[choice][i]
      :set_call(i, call) => next.calls[i] = call
      :set_input(i, value) => if edit next.calls[i] is some(call) { call.input = value }
      :set_output(i, value) => if edit next.calls[i] is some(call) { call.output = value }
      :move(i) => if edit next.calls[i] is some(call) { call.is_moved = not call.is_moved }
    }
  }

  next
}

fn Value.parts(self) -> (Item, Wrapping) {
  match self {
    :one(record) => (:record(record), :bare)
    :many(record, wrapping) => (:record(record), wrapping)
    :bare(leaf) => (:leaf(leaf), :bare)
    :wrapped(item, wrapping) => (item, wrapping)
  }
}

fn Call.method(self) -> Text {
  if @is_put { "PUT" } else { "POST" }
}

fn Call.path(self) -> Text {
  if @is_moved { "/new" } else { "/old" }
}

fn Call.route(self) -> Text { "{@method()} {@path()}" }

// ## A world that's small enough to try all of

pub const echo = Call { input: :one(0), output: :one(0) }

// Two operations take and return a record that has just this field.
pub fn with_field(slot: Slot?) -> Sketch {
  key = Slot { value: :bare(:string), is_required: true }
  Sketch {
    calls: [echo, none, echo],
    records: [[slot, none], [key, none], [none, key]],
    enums: [[true, false], [false, true]],
  }
}

// All that the field can be, without making its record recursive.
pub fn every_slot() -> List<Slot?> {
  var slots: List<Slot?> = [none]
  for item in Leaf.all.map(leaf => Item.leaf(leaf)) + [:record(1), :record(2)] {
    for wrapping in Wrapping.all {
      for is_required in [false, true] {
        slots.push(Slot { value: :wrapped(item, wrapping), is_required })
      }
    }
  }

  slots
}

// ## As a description

// `prefix` starts the name of each record and enum.
pub fn Sketch.description(self, prefix: Str = "T", is_reversed: Bool = false) -> Description {
  var built = Description { operations: Map() }
  for i in positions(3, is_reversed) {
    call = @calls[i] else continue
    built.operations["op{i}"] = Operation {
      method: call.method(),
      path: call.path(),
      input: call.input.as_type(prefix),
      output: call.output.as_type(prefix),
    }
  }

  for record in positions(3, is_reversed) {
    var fields: Fields = Map()
    for i in positions(2, is_reversed) {
      slot = @records[record][i] else continue
      fields["f{i}"] = Field { type: slot.value.as_type(prefix), required: slot.is_required }
    }

    built.types["{prefix}{record}"] = :fields(fields)
  }

  for choice in positions(2, is_reversed) {
    var values = Set<Label>()
    for i in positions(2, is_reversed) {
      if @enums[choice][i] { values.add("v{i}") }
    }

    built.types["{prefix}{["colors", "sizes"][choice]}"] = :values(values)
  }

  built
}

fn positions(count: Int, is_reversed: Bool) -> List<Int> {
  List.filled_by(count, i => if is_reversed { count - 1 - i } else { i })
}

fn Value.as_type(self, prefix: Str) -> Type {
  (item, wrapping) = @parts()
  Type { name: item.type_name(prefix), containers: wrapping.suffix }
}

fn Item.type_name(self, prefix: Str) -> Text {
  match self {
    :record(record) => "{prefix}{record}"
    :leaf(leaf) if leaf is :colors | :sizes => "{prefix}{leaf}"
    :leaf(leaf) => "{leaf}"
  }
}

// ## The differences

// A difference as a caller meets it. `path` leads from the operation to the record or the enum.
pub data Met {
  operation: Text,
  path: Text? = none,
  kind: Text,
  breaking: Bool,
  member: Text? = none,
  before: Text? = none,
  after: Text? = none,
}

// The names of the live type and the drafted one, in which a difference was found.
pub data Between { live: Text, draft: Text }

// The records pair up in nine ways, and then a path may go on to an enum or to `empty`. So no
// shortest path to a pair is longer than this.
const max_path = 10

// Every difference along every path. One in an operation itself is between no types.
pub fn differences_by_path(live: Sketch, draft: Sketch) -> Map<Met, Between?> {
  var walk = Walk { live, draft }
  for i in 0..3 {
    at = Spot { operation: "op{i}" }
    match (live.calls[i], draft.calls[i]) {
      (none, none) => {}
      (none, some(_)) => walk.note(at, "operation_added", false)
      (some(_), none) => walk.note(at, "operation_removed", true)
      (some(was), some(now)) => {
        (before, after) = (was.route(), now.route())
        if before != after {
          walk.note(at, "route_changed", true, before: before, after: after)
        }

        walk.visit_member(at, "input", "input", was.input, now.input)
        walk.visit_member(at, "output", "output", was.output, now.output)
      }
    }
  }

  walk.found
}

data Spot { operation: Text, path: Text? = none, depth: Int = 0, between: Between? = none }
type Walk { live: Sketch, draft: Sketch, found: Map<Met, Between?> = Map() }

fn Walk.note(
  edit self,
  at: Spot,
  kind: Str,
  breaking: Bool,
  member: Text? = none,
  before: Text? = none,
  after: Text? = none,
) {
  met = Met { operation: at.operation, path: at.path, kind, breaking, member, before, after }
  @found[met] = at.between
}

fn Walk.visit_member(edit self, at: Spot, side: Str, member: Str, was: Value, now: Value) {
  ((live, live_wrapping), (draft, draft_wrapping)) = (was.parts(), now.parts())
  before = live.sort() + live_wrapping.suffix
  after = draft.sort() + draft_wrapping.suffix
  if before != after {
    (sent, understood) = if side == "input" { (live, draft) } else { (draft, live) }
    fits = live_wrapping == draft_wrapping
      and (sent.sort()[..], understood.sort()[..]) is ("integer", "number") | ("enum", "string")
    verb = if not fits { "changed" } else if side == "input" { "widened" } else { "narrowed" }
    @note(at, "{side}_type_{verb}", not fits, member, before, after)
  }

  if live.sort() != draft.sort() or at.depth == max_path { return }
  inside = Spot {
    operation: at.operation,
    path: if at.path is some(path) { "{path}.{member}" } else { member },
    depth: at.depth + 1,
    between: Between { live: live.type_name("T"), draft: draft.type_name("T") },
  }

  for i in 0..2 {
    @visit_field(inside, side, "f{i}", @live.field(live, i), @draft.field(draft, i))
    match (@live.has_value(live, i), @draft.has_value(draft, i)) {
      (false, true) => @note(inside, "{side}_value_added", side == "output", "v{i}")
      (true, false) => @note(inside, "{side}_value_removed", side == "input", "v{i}")
      else => {}
    }
  }
}

fn Walk.visit_field(edit self, at: Spot, side: Str, label: Str, live: Slot?, draft: Slot?) {
  match (live, draft) {
    (none, none) => {}
    (some(_), none) => @note(at, "{side}_removed", true, label)
    (none, some(_)) if side == "output" => @note(at, "output_added", false, label)
    (none, some(slot)) if slot.is_required => @note(at, "required_input_added", true, label)
    (none, some(_)) => @note(at, "optional_input_added", false, label)
    (some(was), some(now)) => {
      match (was.is_required, now.is_required) {
        (false, true) => @note(at, "{side}_now_required", side == "input", label)
        (true, false) => @note(at, "{side}_now_optional", side == "output", label)
        else => {}
      }

      @visit_member(at, side, label, was.value, now.value)
    }
  }
}

fn Item.sort(self) -> Text {
  match self {
    :record(_) | :leaf(:empty) => "record"
    :leaf(:colors | :sizes) => "enum"
    :leaf(leaf) => "{leaf}"
  }
}

fn Sketch.field(self, item: Item, i: Int) -> Slot? {
  if item is :record(record) { @records[record][i] } else { none }
}

fn Sketch.has_value(self, item: Item, i: Int) -> Bool {
  match item {
    :leaf(:colors) => @enums[0][i]
    :leaf(:sizes) => @enums[1][i]
    else => false
  }
}

// ## Notices

// A draft and the edition that's live. A notice is the Plan at the time that it was given.
pub data Plan { live: Sketch, draft: Sketch }

pub fn Plan.breaks(self) -> List<Met> {
  differences_by_path(@live, @draft).keys().filter(met => met.breaking)
}

// `notices` are the draft's own, oldest first. One has to have told of every break, and the draft
// has to keep to the types and the routes in that one and in any later one.
pub fn Plan.is_covered_by(self, notices: [Plan]) -> Bool {
  broken = @breaks()
  for notice in reverse notices {
    if not (@keeps_types_of(notice) and @keeps_routes_of(notice)) { return false }
    told = Set.of(notice.breaks())
    if broken.all(met => told.has(met) or told.has(met.as_new_input())) { return true }
  }

  false
}

// Whether a caller would meet one of its breaks in the notice too, whatever that's from and to, or
// it removes or retypes what holds one of the notice's removals.
pub fn Plan.waits_for(self, notice: Plan) -> Bool {
  broken = @breaks()
  own = Set.of(broken.map(met => met.for_waiting()))
  taken = Set.of(broken.filter(met => met.takes_its_member()).map(met => met.steps()))
  notice.breaks().any(told => {
    steps = told.steps()
    own.has(told.for_waiting())
      or (told.kind is "input_removed" | "output_removed" | "input_value_removed"
        and List
          .filled_by(steps.size, count => copy steps[..count])
          .any(holder => taken.has(holder)))
  })
}

fn Met.for_waiting(self) -> Met {
  kind: Text = if @kind == "route_changed" { "operation_removed" } else { @as_new_input().kind }
  Met { ..@without_outlines(), kind }
}

fn Met.takes_its_member(self) -> Bool {
  @kind is "operation_removed" | "input_removed" | "output_removed"
    or @kind.ends_with("type_changed")
}

// From the operation to the member, as in ["op0", "input", "f1"].
fn Met.steps(self) -> List<Text> {
  "{@operation}.{@path else ""}.{@member else ""}".split('.')
    .map(it => copy it)
    .filter(it => it != "")
}

// Whether callers would lose something that the notice says will be removed. This goes by what the
// two descriptions have, and not by their differences.
pub fn Plan.loses_what_is_in(self, notice: Plan) -> Bool {
  notice.breaks().any(told => match told.kind {
    "operation_removed" => {
      number = number_in(told.operation)
      @live.calls[number] is some(was) and @draft.calls[number]?.route() != was.route()
    }
    "input_removed" | "output_removed" =>
      @live.slot_of(told) is not none and @draft.slot_of(told) is none
    "input_value_removed" => @live.accepts(told) and not @draft.accepts(told)
    else => false
  })
}

// Whether the enum's value that a difference is about can be sent by that path.
fn Sketch.accepts(self, met: Met) -> Bool {
  item = (@slot_of(Met { ..met, member: none }) else return false).value.parts().0
  item == :leaf(:string) or @has_value(item, number_in(met.member else panic("it has a value")))
}

// To a caller, a field that becomes required is a new required input.
fn Met.as_new_input(self) -> Met {
  if @kind == "input_now_required" { Met { ..self, kind: "required_input_added" } } else { self }
}

// The kinds of change that have to keep to the type in an announced one.
fn kinds_bound_by(announced: Str) -> List<Text> {
  match announced {
    "required_input_added" => ["required_input_added", "input_now_required", "optional_input_added"]
    "input_type_changed" => ["input_type_changed"]
    "output_type_changed" => ["output_type_changed"]
    else => []
  }
}

fn Met.without_outlines(self) -> Met { Met { ..self, breaking: true, before: none, after: none } }

fn Plan.keeps_routes_of(self, notice: Plan) -> Bool {
  told = notice.moves()
  @moves().all((number, route) => not told.has(number) or told[number] == route)
}

// Where each operation that's moved goes.
fn Plan.moves(self) -> Map<Int, Text> {
  var routes = Map<Int, Text>()
  for i in 0..3 {
    if (@live.calls[i], @draft.calls[i]) is (some(was), some(now)) and was.route() != now.route() {
      routes[i] = now.route()
    }
  }

  routes
}

fn Plan.keeps_types_of(self, notice: Plan) -> Bool {
  made = Set.of(differences_by_path(@live, @draft).keys().map(met => met.without_outlines()))
  var promises = Set<(Text, Value, Value)>()
  for told in notice.breaks() {
    if kinds_bound_by(told.kind).any(kind => made.has(Met { ..told.without_outlines(), kind })) {
      side = if told.kind.starts_with("output") { "output" } else { "input" }
      promises.add((side, notice.draft.value_of(told), @draft.value_of(told)))
    }
  }

  @draft.serves(notice.draft, promises)
}

// Whether the draft has an optional input that the live edition lacks, where the notice told of a
// new required one, and would break whoever sends that.
pub fn Plan.contradicts(self, notice: Plan) -> Bool {
  var promises = Set<(Text, Value, Value)>()
  for told in notice.breaks() {
    if told.kind != "required_input_added" or @live.slot_of(told) is not none { continue }
    if @draft.slot_of(told) is some(slot) and not slot.is_required {
      promises.add(("input", notice.draft.value_of(told), slot.value))
    }
  }

  not @draft.serves(notice.draft, promises)
}

// Each promise has a side, its value in the announced sketch and its value in this one.
fn Sketch.serves(self, announced: Sketch, promises: Set<(Text, Value, Value)>) -> Bool {
  var walk = Walk { live: announced, draft: self }
  for (side, promised, drafted) in promises {
    walk.visit_member(Spot { operation: "" }, side, "promised", promised, drafted)
  }

  not walk.found.any((met, _) => met.breaking)
}

// The type that a change to this draft shows. `prefix` is as in `description`.
pub fn Sketch.new_type(self, met: Met, prefix: Str = "T") -> Type? {
  if kinds_bound_by(met.kind).is_empty() { none } else { @value_of(met).as_type(prefix) }
}

// The definitions that are shown beside these changes to this draft.
pub fn Sketch.types_for(self, changes: [Met]) -> Map<Name, Definition> {
  typed = changes.filter(met => @new_type(met) is not none)
  var items = Set.of(typed.map(met => @value_of(met).parts().0))
  for _ in 0..3 {  // Each round goes one record deeper.
    for item in items.keys() {
      for i in 0..2 {
        if @field(item, i) is some(slot) { items.add(slot.value.parts().0) }
      }
    }
  }

  var types = @description().types
  types.retain((name, _) => items.any(item => item.type_name("T") == name))
  types
}

// The value of the member that a difference is about.
fn Sketch.value_of(self, met: Met) -> Value { @slot_of(met)?.value else panic("no such member") }

// Returns none if this sketch has no such member.
fn Sketch.slot_of(self, met: Met) -> Slot? {
  steps = met.steps()
  call = try @calls[number_in(met.operation)]
  value = if steps[1] == "input" { call.input } else { call.output }
  var slot = Slot { value, is_required: true }
  for label in steps[2..] { slot = try @field(slot.value.parts().0, number_in(label)) }

  slot
}

// The number in a name such as "op2" or "f0".
fn number_in(name: Str) -> Int { name.last_bytes(1).to_int() else panic("it has no number") }
