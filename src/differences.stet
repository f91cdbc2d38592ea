// What counts as a difference, and whether it breaks callers. This module looks at one level of
// nesting at a time, and comparison.stet follows it to every depth.
//
// Types are compared by their structure and not by their names, so renaming, splitting or merging
// them makes no difference by itself.
part proofs/differences

import ./description { Description, Field, Fields, Label, Operation, Type, Value }

pub type Side = input | output

// A live type, and the draft's type for the same value.
pub data Pair { side: Side, live: Text, draft: Text }

// Something that the live edition and the draft may differ at.
pub type Place = operation(Text) | types(Pair)

pub table Kind         | is_breaking: Bool {
  operation_added      | false
  operation_removed    | true
  route_changed        | true
  optional_input_added | false
  required_input_added | true
  input_removed        | true  // Callers who send it expect it to have an effect.
  input_now_optional   | false
  input_now_required   | true
  input_type_widened   | false
  input_type_changed   | true
  input_value_added    | false
  input_value_removed  | true
  output_added         | false
  output_removed       | true
  output_now_optional  | true
  output_now_required  | false
  output_type_narrowed | false
  output_type_changed  | true
  output_value_added   | true  // Callers may handle only the values that they know.
  output_value_removed | false
}

// Whether callers have to know the member's new type to get ready for the change.
pub fn Kind.shows_type(self) -> Bool {
  self is :required_input_added | :input_type_changed | :output_type_changed
}

// `member` is a field or an enum's value. For an operation, it's "input" or "output".
pub data Difference { kind: Kind, member: Text? = none, before: Text? = none, after: Text? = none }

// What differs at one place, and the places that are nested directly inside it, by member.
pub data Findings { differences: Set<Difference> = Set(), nested: Map<Text, Place> = Map() }

// The type that the draft gives to a member of this place, or none if it has no such member.
pub fn Place.drafted_type(self, draft: Description, member: Text?) -> Type? {
  claim if self is :types(pair) and member is some(name) {
    result == draft.field(pair.draft, name)?.type
  }

  claim if self is :operation(name) and draft.operations.get(name) is some(operation) {
    (member != "input" or result == operation.input)
      and (member != "output" or result == operation.output)
  }

  label = try member
  match self {
    :operation(name) => match label {
      "input" => draft.operations.get(name)?.input
      "output" => draft.operations.get(name)?.output
      else => none
    }
    :types(pair) => match draft.definition(pair.draft) {
      some(:fields(fields)) => fields.get(label)?.type
      else => none
    }
  }
}

pub fn examine(live: Description, draft: Description, place: Place) -> Findings {
  claim if result.is_safe() { result.vouches_for(live, draft, place) }
  claim if live == draft and place.is_mirrored() { result.is_unchanged() }
  claim every member: Text {
    result.nested.get(member) == place.inner(live, draft, member)
  }

  match place {
    :operation(name) => match (live.operations.get(name), draft.operations.get(name)) {
      (some(before), some(after)) => compare_operations(live, draft, before, after)
      (some(_), none) => only(:operation_removed)
      (none, some(_)) => only(:operation_added)
      (none, none) => Findings {}
    }
    :types(pair) => match (live.definition(pair.live), draft.definition(pair.draft)) {
      (some(:fields(before)), some(:fields(after))) =>
        compare_records(live, draft, pair.side, before, after)
      (some(:values(before)), some(:values(after))) => compare_enums(pair.side, before, after)
      else => panic("only two records or two enums are paired")
    }
  }
}

// A type that was announced for a member, and the one that the draft now gives it.
pub data Promise { side: Side, announced: Type, drafted: Type }

// What would differ at the promised member, if the announced description were live.
pub fn examine_promise(announced: Description, draft: Description, promise: Promise) -> Findings {
  claim if result.is_safe() {
    result.follows(announced, draft, promise.side, "", promise.announced, promise.drafted)
  }

  var findings = Findings {}
  findings.compare_types(announced, draft, promise.side, "", promise.announced, promise.drafted)
  findings
}

fn only(kind: Kind) -> Findings { Findings { differences: Set.of([Difference { kind }]) } }

fn compare_operations(
  live: Description,
  draft: Description,
  before: Operation,
  after: Operation,
) -> Findings {
  claim if result.is_safe() { result.follows_operation(live, draft, before, after) }
  claim if live == draft and before == after { result.is_unchanged() }

  var findings = Findings {}
  if before.method != after.method or before.path != after.path {
    findings.differences.put(Difference {
      kind: :route_changed,
      before: before.route(),
      after: after.route(),
    })
  }

  findings.compare_types(live, draft, :input, "input", before.input, after.input)
  findings.compare_types(live, draft, :output, "output", before.output, after.output)
  findings
}

// ## Records

type Presence = absent | optional | required

fn presence(field: Field) -> Presence {
  if field.required { :required } else { :optional }
}

table presence_change(side: Side, before: Presence, after: Presence) -> Kind? {
  :input  | :absent                | :optional              => :optional_input_added
  :input  | :absent                | :required              => :required_input_added
  :input  | :optional or :required | :absent                => :input_removed
  :input  | :required              | :optional              => :input_now_optional
  :input  | :optional              | :required              => :input_now_required
  :output | :absent                | :optional or :required => :output_added
  :output | :optional or :required | :absent                => :output_removed
  :output | :required              | :optional              => :output_now_optional
  :output | :optional              | :required              => :output_now_required
  _       | _                      | _                      => none
}

fn compare_records(
  live: Description,
  draft: Description,
  side: Side,
  before: Fields,
  after: Fields,
) -> Findings {
  claim if result.is_safe() {
    (every label, field in before {
      result.keeps(live, draft, side, label, field, after.get(label))
    }) and every label, field in after { before.has(label) or may_be_added(side, field) }
  }

  claim if live == draft and before == after { result.is_unchanged() }
  claim every label: Text {
    result.nested.get(label)
      == field_pairing(live, draft, side, before.get(label), after.get(label))
  }

  var findings = Findings {}
  for label, field in before {
    invariant every done: Text {
      findings.nested.get(done)
        == if _rest.has(done) {
          none
        } else {
          field_pairing(live, draft, side, before.get(done), after.get(done))
        }
    }

    invariant if live == draft and before == after { findings.is_unchanged() }
    invariant if findings.is_safe() {
      every done, was in before {
        _rest.has(done) or findings.keeps(live, draft, side, done, was, after.get(done))
      }
    }

    if after.get(label) is some(drafted) {
      findings.add(presence_change(side, presence(field), presence(drafted)), label)
      findings.compare_types(live, draft, side, label, field.type, drafted.type)
    } else {
      findings.add(presence_change(side, presence(field), :absent), label)
    }
  }

  for label, field in after {
    if not before.has(label) {
      findings.add(presence_change(side, :absent, presence(field)), label)
    }
  }

  findings
}

fn Findings.add(edit self, change: Kind?, member: Str) {
  if change is some(kind) { @differences.put(Difference { kind, member }) }
}

// ## Enums

fn compare_enums(side: Side, before: Set<Label>, after: Set<Label>) -> Findings {
  claim if before == after { result.is_unchanged() }
  claim result.nested.is_empty()
  claim if result.is_safe() {
    if side == :input {
      every value in before { after.has(value) }
    } else {
      every value in after { before.has(value) }
    }
  }

  (added, removed) = match side {
    :input => (Kind.input_value_added, Kind.input_value_removed)
    :output => (Kind.output_value_added, Kind.output_value_removed)
  }

  var findings = Findings {}
  for value in before {
    if not after.has(value) { findings.add(removed, value) }
  }

  for value in after {
    if not before.has(value) { findings.add(added, value) }
  }

  findings
}

// ## The type of one member

fn Findings.compare_types(
  edit self,
  live: Description,
  draft: Description,
  side: Side,
  member: Str,
  live_type: Type,
  draft_type: Type,
) {
  claim if @is_safe() {
    (old self).is_safe() and @follows(live, draft, side, member, live_type, draft_type)
  }

  claim @nested.get(member)
    == (pairing(live, draft, side, live_type, draft_type) else (old @nested).get(member))
  claim every other: Text {
    other == member or @nested.get(other) == (old @nested).get(other)
  }

  claim if live == draft and live_type == draft_type and (old self).is_unchanged() {
    @is_unchanged()
  }

  (before, after) = (outline(live, live_type), outline(draft, draft_type))
  if before != after {
    kind = type_change(side, before, after)
    @differences.put(Difference { kind, member, before: before.text(), after: after.text() })
  }

  if before.item == after.item and before.item is not :single(_) {
    @nested[member] = :types(Pair { side, live: live_type.name, draft: draft_type.name })
  }
}

// A type, without the name or the contents of its record or enum.
data Outline { item: Item, containers: Text }
type Item = single(Text) | record | enum

fn outline(description: Description, of: Type) -> Outline {
  item: Item = match description.definition(of.name) {
    some(:fields(_)) => :record
    some(:values(_)) => :enum
    none => :single(of.name)
  }

  Outline { item, containers: of.containers }
}

fn Outline.text(self) -> Text {
  match @item {
    :single(name) => "{name}{@containers}"
    :record => "record{@containers}"
    :enum => "enum{@containers}"
  }
}

// Callers still work if they may send more than before, or are sent less.
fn type_change(side: Side, before: Outline, after: Outline) -> Kind {
  match side {
    :input => if is_narrower(before, after) { :input_type_widened } else { :input_type_changed }
    :output => if is_narrower(after, before) { :output_type_narrowed } else { :output_type_changed }
  }
}

fn is_narrower(narrow: Outline, wide: Outline) -> Bool {
  narrow.containers == wide.containers
    and (narrow.item, wide.item) is (:single("integer"), :single("number"))
      | (:enum, :single("string"))
}
