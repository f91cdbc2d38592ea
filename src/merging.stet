// Merges the edits that a draft and the live edition have each made to the draft's base.
import json { Json, RawJson }
import ./description { Definition, Description, Field, Fields, Label, Name, Operation, Type }

// The keys that lead to a part of a description's JSON, such as ["operations", "getOrder", "doc"].
pub type Keys = List<Text>

pub data Conflict is Json { at: Keys, base: RawJson?, live: RawJson?, draft: RawJson? }

pub type Source = live | draft
pub data Choice { at: Keys, source: Source }
pub Choice is Json { source as "take" }

// The choice at this position names no conflict, or one that an earlier choice names.
pub data BadChoice { position: Int }
pub data Unsettled { conflicts: List<Conflict> }

pub fn merge(
  base: Description,
  live: Description,
  draft: Description,
  choices: [Choice],
) -> Description {
  var merger = Merger { choices: Map.of(choices, choice => (choice.at, choice.source)) }
  merged = Description {
    operations: merger.operations(base.operations, live.operations, draft.operations),
    types: merger.types(base.types, live.types, draft.types),
  }

  for position, choice in choices {
    if not merger.settled.swap_remove(choice.at) { fail BadChoice { position } }
  }

  if not merger.unsettled.is_empty() {
    fail Unsettled { conflicts: merger.unsettled.sorted_by(conflict => conflict.at[..]) }
  }

  with_used_types(merged, live, draft)
}

// Puts back each removed type that's still used, and then those that it uses. Whichever side uses
// one has it, and the other doesn't.
fn with_used_types(merged: Description, live: Description, draft: Description) -> Description {
  var types = merged.types, pending = merged.used_names()
  while pending.pop() is some(name) {
    if types.has(name) { continue }
    definition = draft.types.get(name) else live.types.get(name) else continue  // It's built in.
    pending.append(definition.used_names())
    types[name] = definition
  }

  Description { operations: merged.operations, types: in_order(types, live.types, draft.types) }
}

type Merger {
  choices: Map<Keys, Source>,
  settled: Set<Keys> = Set(),
  unsettled: List<Conflict> = [],
}

// Decides whose value a part gets, where none means that it's absent. An unsettled conflict gets
// the draft's, so that the merge can go on to find the rest.
fn Merger.takes_live<T: Json + Equal + Copy>(
  edit self,
  at: Keys,
  base: T?,
  live: T?,
  draft: T?,
  default: T? = none,
) -> Bool {
  original = base else default
  if live == original or live == draft { return false }
  if draft == original { return true }

  if @choices.get(at) is some(source) {
    @settled.add(at)
    return source == :live
  }

  @unsettled.push(Conflict { at, base: shown(base), live: shown(live), draft: shown(draft) })
  false
}

fn shown<T: Json>(value: T?) -> RawJson? { json.encode_raw(try value) }

// Merges something as a whole, which either side may lack.
fn Merger.whole<T: Json + Equal + Copy>(edit self, at: Keys, base: T?, live: T?, draft: T?) -> T? {
  if @takes_live(at, base, live, draft) { live } else { draft }
}

// Merges a part that both sides have. The base lacks it only if they both added what it's in.
fn Merger.part<T: Json + Equal + Copy>(
  edit self,
  at: Keys,
  base: T?,
  live: T,
  draft: T,
  default: T? = none,
) -> T {
  if @takes_live(at, base, live, draft, default) { live } else { draft }
}

// The draft's names in its order, and then the live edition's others in theirs.
fn names_in<K: Key + Copy, V>(live: Map<K, V>, draft: Map<K, V>) -> List<K> {
  draft.keys() + live.keys().filter(name => not draft.has(name))
}

fn in_order<K: Key + Copy, V: Equal + Copy>(
  entries: Map<K, V>,
  live: Map<K, V>,
  draft: Map<K, V>,
) -> Map<K, V> {
  var ordered = Map<K, V>()
  for name in names_in(live, draft) { ordered[name] = entries.get(name) else continue }

  ordered
}

type Operations = Map<Name, Operation>

fn Merger.operations(
  edit self,
  base: Operations,
  live: Operations,
  draft: Operations,
) -> Operations {
  var merged: Operations = Map()
  for name in names_in(live, draft) {
    merged[name] = @operation(["operations", name], base.get(name), live.get(name), draft.get(name))
      else continue
  }

  merged
}

fn Merger.operation(
  edit self,
  at: Keys,
  base: Operation?,
  live: Operation?,
  draft: Operation?,
) -> Operation? {
  (some(theirs), some(ours)) = (live, draft) else return @whole(at, base, live, draft)
  empty = Type { name: "empty" }
  Operation {
    method: @part(at + ["method"], base?.method, theirs.method, ours.method),
    path: @part(at + ["path"], base?.path, theirs.path, ours.path),
    input: @part(at + ["input"], base?.input, theirs.input, ours.input, empty),
    output: @part(at + ["output"], base?.output, theirs.output, ours.output, empty),
    doc: @whole(at + ["doc"], base?.doc, theirs.doc, ours.doc),
  }
}

type Types = Map<Name, Definition>

fn Merger.types(edit self, base: Types, live: Types, draft: Types) -> Types {
  var merged: Types = Map()
  for name in names_in(live, draft) {
    merged[name] =
      @definition(["types", name], base.get(name), live.get(name), draft.get(name)) else continue
  }

  merged
}

// A type is merged as a whole if a side lacks it, or if it isn't of one kind throughout.
fn Merger.definition(
  edit self,
  at: Keys,
  base: Definition?,
  live: Definition?,
  draft: Definition?,
) -> Definition? {
  match (base, live, draft) {
    (some(:fields(was)), some(:fields(theirs)), some(:fields(ours))) =>
      :fields(@fields(at, was, theirs, ours))
    (none, some(:fields(theirs)), some(:fields(ours))) => :fields(@fields(at, Map(), theirs, ours))
    (some(:values(was)), some(:values(theirs)), some(:values(ours))) =>
      :values(merge_values(was, theirs, ours))
    (none, some(:values(theirs)), some(:values(ours))) => :values(merge_values(Set(), theirs, ours))
    else => if @takes_live(at, base, live, draft) { reordered(live, draft) } else { draft }
  }
}

// The live edition's definition, in the draft's order if both switched the type to the same kind.
fn reordered(live: Definition?, draft: Definition?) -> Definition? {
  match (live, draft) {
    (some(:fields(theirs)), some(:fields(ours))) => :fields(in_order(theirs, theirs, ours))
    (some(:values(theirs)), some(:values(ours))) => :values(merge_values(ours, theirs, ours))
    else => live
  }
}

fn Merger.fields(edit self, at: Keys, base: Fields, live: Fields, draft: Fields) -> Fields {
  var merged: Fields = Map()
  for label in names_in(live, draft) {
    merged[label] = @field(
      (copy at) + ["fields", label],
      base.get(label),
      live.get(label),
      draft.get(label),
    ) else continue
  }

  merged
}

fn Merger.field(edit self, at: Keys, base: Field?, live: Field?, draft: Field?) -> Field? {
  (some(theirs), some(ours)) = (live, draft) else return @whole(at, base, live, draft)
  Field {
    type: @part(at + ["type"], base?.type, theirs.type, ours.type),
    required: @part(at + ["required"], base?.required, theirs.required, ours.required, false),
    doc: @whole(at + ["doc"], base?.doc, theirs.doc, ours.doc),
  }
}

// A value can only be added or removed, so values never conflict.
fn merge_values(base: Set<Label>, live: Set<Label>, draft: Set<Label>) -> Set<Label> {
  draft.filter(value => live.has(value) or not base.has(value)).union(live.difference(base))
}
