// Merges the edits that a draft and the live edition have each made to the draft's base.
part proofs/merging

import json { Json, RawJson }
import ./description {
  Definition, Description, Field, Fields, Label, Method, Name, Operation, RoutePath, Type,
}

// The keys that lead to a part of a description's JSON, such as ["operations", "getOrder", "doc"].
pub type Keys = List<Text>

pub data Conflict is Json { at: Keys, base: RawJson?, live: RawJson?, draft: RawJson? }

pub type Source = live | draft
pub data Choice { at: Keys, source: Source }
pub Choice is Json { source as "take" }

// The choice at this position names no conflict, or one that an earlier choice names.
pub data BadChoice { position: Int }
pub data Unsettled { conflicts: List<Conflict> }

pub type Choices = Map<Keys, Source>

pub fn by_keys(choices: [Choice]) -> Choices {
  claim every at, source in result { choices.has(Choice { at, source }) }

  Map.of(choices, choice => (choice.at, choice.source))
}

pub fn merge(
  base: Description,
  live: Description,
  draft: Description,
  choices: [Choice],
) -> Description {
  // It loses no edit, except by a choice or to keep a type that's in use, and invents none.
  claim if succeeds { is_merge(by_keys(choices), base, live, draft, result) }
  claim if succeeds and live.is_valid() and draft.is_valid() { result.is_valid() } by {
    merge_uses_nothing_new(by_keys(choices), base, live, draft, result)
  }

  var merger = Merger { choices: by_keys(choices) }
  merged = Description {
    operations: merger.operations(base.operations, live.operations, draft.operations),
    types: merger.types(base.types, live.types, draft.types),
  }

  for position, choice in choices {
    if not merger.settled.swap_remove(choice.at) { fail BadChoice { position } }
  }

  if not merger.unsettled.is_empty() {
    fail Unsettled { conflicts: merger.unsettled.sorted_by(conflict => conflict.at[..]) }
  }

  with_used_types(merged, live, draft)
}

// Puts back each removed type that's still used, and then those that it uses. Whichever side uses
// one has it, and the other doesn't.
fn with_used_types(merged: Description, live: Description, draft: Description) -> Description {
  proved require every name, _ in merged.types { live.types.has(name) or draft.types.has(name) }
  claim identical(result.operations, merged.operations)
  claim every name: Name {
    if merged.types.has(name) {
      identical(result.types.get(name), merged.types.get(name))
    } else {
      not result.types.has(name) or is_kept(name, live, draft, result)
    }
  }

  claim every name, _ in result.types { live.types.has(name) or draft.types.has(name) }
  claim every name: Name {
    if result.uses(name) and (live.types.has(name) or draft.types.has(name)) {
      result.types.has(name)
    }
  }

  var types = merged.types, pending = merged.used_names()
  while pending.pop() is some(name) {
    invariant every old_name, definition in merged.types {
      identical(types.get(old_name), some(definition))
    }

    invariant every next in pending { Description { ..merged, types }.uses(next) }
    invariant every kept, _ in types {
      merged.types.has(kept) or is_kept(kept, live, draft, Description { ..merged, types })
    }

    invariant every used: Name {
      if (Description { ..merged, types }).uses(used)
          and (live.types.has(used) or draft.types.has(used)) {
        types.has(used) or pending.has(used)
      }
    }

    if types.has(name) { continue }
    definition = draft.types.get(name) else live.types.get(name) else continue  // It's built in.
    pending.append(definition.used_names())
    types[name] = definition
  }

  Description { operations: merged.operations, types: in_order(types, live.types, draft.types) }
}

type Merger { choices: Choices, settled: Set<Keys> = Set(), unsettled: List<Conflict> = [] }

// Decides whose value a part gets, where none means that it's absent. An unsettled conflict gets
// the draft's, so that the merge can go on to find the rest.
fn Merger.takes_live<T: Json + Equal + Copy>(
  edit self,
  at: Keys,
  base: T?,
  live: T?,
  draft: T?,
) -> Bool {
  if live == base or live == draft { return false }
  if draft == base { return true }

  if @choices.get(at) is some(source) {
    @settled.add(at)
    return source == :live
  }

  @unsettled.push(Conflict { at, base: shown(base), live: shown(live), draft: shown(draft) })
  false
}

fn shown<T: Json>(value: T?) -> RawJson? { json.encode_raw(try value) }

// Merges something as a whole, which either side may lack.
fn Merger.whole<T: Json + Equal + Copy>(edit self, at: Keys, base: T?, live: T?, draft: T?) -> T? {
  if @takes_live(at, base, live, draft) { live } else { draft }
}

// Merges a part that both sides have. The base lacks it only if they both added what it's in.
fn Merger.part<T: Json + Equal + Copy>(edit self, at: Keys, base: T?, live: T, draft: T) -> T {
  if @takes_live(at, base, live, draft) { live } else { draft }
}

// The draft's names in its order, and then the live edition's others in theirs.
fn names_in<K: Key + Copy, V>(live: Map<K, V>, draft: Map<K, V>) -> List<K> {
  claim every name: K { result.has(name) == (live.has(name) or draft.has(name)) }

  draft.keys() + live.keys().filter(name => not draft.has(name))
}

fn in_order<K: Key + Copy, V: Equal + Copy>(
  entries: Map<K, V>,
  live: Map<K, V>,
  draft: Map<K, V>,
) -> Map<K, V> {
  claim every name: K {
    identical(
      result.get(name),
      if live.has(name) or draft.has(name) { entries.get(name) } else { none },
    )
  }

  var ordered = Map<K, V>()
  for name in names_in(live, draft) { ordered[name] = entries.get(name) else continue }

  ordered
}

type Operations = Map<Name, Operation>

fn Merger.operations(
  edit self,
  base: Operations,
  live: Operations,
  draft: Operations,
) -> Operations {
  claim @follows(old self)
  claim if @unsettled.is_empty() { are_merged_operations(@choices, base, live, draft, result) }

  var merged: Operations = Map()
  names = names_in(live, draft)
  for i, name in names {
    invariant @follows(old self)
    invariant every done, _ in merged { names[..i].has(done) }
    invariant if @unsettled.is_empty() {
      every done in names[..i] {
        is_merged_operation(
          @choices,
          ["operations", done],
          base.get(done),
          live.get(done),
          draft.get(done),
          merged.get(done),
        )
      }
    }

    merged[name] = @operation(["operations", name], base.get(name), live.get(name), draft.get(name))
      else continue
  }

  merged
}

fn Merger.operation(
  edit self,
  at: Keys,
  base: Operation?,
  live: Operation?,
  draft: Operation?,
) -> Operation? {
  claim @follows(old self)
  claim if @unsettled.is_empty() { is_merged_operation(@choices, at, base, live, draft, result) }

  (some(theirs), some(ours)) = (live, draft) else return @whole(at, base, live, draft)
  Operation {
    method: @part(at + ["method"], base?.method, theirs.method, ours.method),
    path: @part(at + ["path"], base?.path, theirs.path, ours.path),
    input: @payload(at + ["input"], base?.input, theirs.input, ours.input),
    output: @payload(at + ["output"], base?.output, theirs.output, ours.output),
    doc: @whole(at + ["doc"], base?.doc, theirs.doc, ours.doc),
  }
}

// Merges an input or an output. In an operation that both sides added, the default isn't an edit.
fn Merger.payload(edit self, at: Keys, base: Type?, live: Type, draft: Type) -> Type {
  match (base, live, draft) {
    (none, Type { name: "empty", containers: "" }, _) => draft
    (none, _, Type { name: "empty", containers: "" }) => live
    else => @part(at, base, live, draft)
  }
}

type Types = Map<Name, Definition>

fn Merger.types(edit self, base: Types, live: Types, draft: Types) -> Types {
  claim every name, _ in result { live.has(name) or draft.has(name) }
  claim @follows(old self)
  claim if @unsettled.is_empty() {
    every name: Name {
      is_merged_type(@choices, name, base, live, draft, result.get(name))
    }
  }

  var merged: Types = Map()
  names = names_in(live, draft)
  for i, name in names {
    invariant @follows(old self)
    invariant every done, _ in merged { names[..i].has(done) }
    invariant if @unsettled.is_empty() {
      every done in names[..i] {
        is_merged_type(@choices, done, base, live, draft, merged.get(done))
      }
    }

    merged[name] =
      @definition(["types", name], base.get(name), live.get(name), draft.get(name)) else continue
  }

  merged
}

// A type is merged as a whole if a side lacks it, or if it isn't of one kind throughout.
fn Merger.definition(
  edit self,
  at: Keys,
  base: Definition?,
  live: Definition?,
  draft: Definition?,
) -> Definition? {
  claim @follows(old self)
  claim if @unsettled.is_empty() {
    is_merged_definition(@choices, at, base, live, draft, result)
  }

  match (base, live, draft) {
    (some(:fields(was)), some(:fields(theirs)), some(:fields(ours))) =>
      :fields(@fields(at, was, theirs, ours))
    (none, some(:fields(theirs)), some(:fields(ours))) => :fields(@fields(at, Map(), theirs, ours))
    (some(:values(was)), some(:values(theirs)), some(:values(ours))) =>
      :values(merge_values(was, theirs, ours))
    (none, some(:values(theirs)), some(:values(ours))) => :values(merge_values(Set(), theirs, ours))
    else => if @takes_live(at, base, live, draft) { reordered(live, draft) } else { draft }
  }
}

// The live edition's definition, in the draft's order if both switched the type to the same kind.
fn reordered(live: Definition?, draft: Definition?) -> Definition? {
  claim result == live

  match (live, draft) {
    (some(:fields(theirs)), some(:fields(ours))) => :fields(in_order(theirs, theirs, ours))
    (some(:values(theirs)), some(:values(ours))) => :values(merge_values(ours, theirs, ours))
    else => live
  }
}

fn Merger.fields(edit self, at: Keys, base: Fields, live: Fields, draft: Fields) -> Fields {
  claim @follows(old self)
  claim if @unsettled.is_empty() { are_merged_fields(@choices, at, base, live, draft, result) }

  var merged: Fields = Map()
  labels = names_in(live, draft)
  for i, label in labels {
    invariant every done, _ in merged { labels[..i].has(done) }
    invariant if @unsettled.is_empty() {
      every done in labels[..i] {
        is_merged_field(
          @choices,
          at + ["fields", done],
          base.get(done),
          live.get(done),
          draft.get(done),
          merged.get(done),
        )
      }
    }

    merged[label] = @field(
      (copy at) + ["fields", label],
      base.get(label),
      live.get(label),
      draft.get(label),
    ) else continue
  }

  merged
}

fn Merger.field(edit self, at: Keys, base: Field?, live: Field?, draft: Field?) -> Field? {
  claim @follows(old self)
  claim if @unsettled.is_empty() { is_merged_field(@choices, at, base, live, draft, result) }

  (some(theirs), some(ours)) = (live, draft) else return @whole(at, base, live, draft)
  Field {
    type: @part(at + ["type"], base?.type, theirs.type, ours.type),
    required: @part(at + ["required"], base?.required else false, theirs.required, ours.required),
    doc: @whole(at + ["doc"], base?.doc, theirs.doc, ours.doc),
  }
}

// A value can only be added or removed, so values never conflict.
fn merge_values(base: Set<Label>, live: Set<Label>, draft: Set<Label>) -> Set<Label> {
  claim are_merged_values(base, live, draft, result)

  draft.filter(value => live.has(value) or not base.has(value)).union(live.difference(base))
}
