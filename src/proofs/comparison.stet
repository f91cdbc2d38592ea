// The spec's promises about a comparison, stated for a path of any length.
part of comparison

// A field that an operation returns, at any depth, is in the draft too, or else it's breaking.
pub proof fn a_removed_output_is_breaking(
  live: Description,
  draft: Description,
  name: Text,
  path: [Text],
) {
  require live.operations.get(name) is some(before)
    and live.type_at(before.output, path) is not none
  require if draft.operations.get(name) is some(after) { draft.type_at(after.output, path) is none }
  claim if compare(live, draft) returns comparison {
    comparison.is_breaking() and comparison.breaks(name)
  }

  if compare(live, draft) returns comparison and not comparison.breaks(name) {
    operation_is_compared(comparison, live, draft, name)
    (before, after) = (live.operations[name], draft.operations[name])
    paths_are_compared(comparison, live, draft, name, :output, before.output, after.output, path)
  }
}

// `path` leads to a value that the operation accepts now, in which the draft requires a field that
// was optional or didn't exist.
pub proof fn a_new_required_input_is_breaking(
  live: Description,
  draft: Description,
  name: Text,
  path: [Text],
  label: Text,
) {
  require live.operations.get(name) is some(before)
    and live.type_at(before.input, path) is some(accepted)
    and live.field(accepted.name, label)?.required != true
  require draft.operations.get(name) is some(after)
    and draft.type_at(after.input, path) is some(drafted)
    and draft.field(drafted.name, label)?.required == true
  claim if compare(live, draft) returns comparison {
    comparison.is_breaking() and comparison.breaks(name)
  }

  if compare(live, draft) returns comparison and not comparison.breaks(name) {
    operation_is_compared(comparison, live, draft, name)
    (before, after) = (live.operations[name], draft.operations[name])
    paths_are_compared(comparison, live, draft, name, :input, before.input, after.input, path)
    if (live.type_at(before.input, path), draft.type_at(after.input, path))
        is (some(was), some(now)) {
      reached_place_is_safe(comparison, live, draft, name, :types(Pair {
        side: :input,
        live: was.name,
        draft: now.name,
      }))
    }
  }
}

// From a caller's side, without the table of differences: if no change to an operation is breaking,
// then it's where it was, whatever could be sent to it still can, and its replies hold no
// surprises.
pub proof fn a_safe_change_breaks_no_call(
  live: Description,
  draft: Description,
  name: Text,
  side: Side,
  path: [Text],
) {
  claim if compare(live, draft) returns comparison {
    if not comparison.breaks(name) and live.operations.get(name) is some(before) {
      draft.operations.get(name) is some(after)
        and after.method == before.method
        and after.path == before.path
        and if live.type_at(root_of(before, side), path) is some(was) {
          draft.type_at(root_of(after, side), path) is some(now)
            and still_serves(live, draft, side, was, now)
        } else {
          true
        }
    }
  }

  if compare(live, draft) returns comparison
      and not comparison.breaks(name)
      and live.operations.has(name) {
    operation_is_compared(comparison, live, draft, name)
    (before, after) = (root_of(live.operations[name], side), root_of(draft.operations[name], side))
    paths_are_compared(comparison, live, draft, name, side, before, after, path)
    if (live.type_at(before, path), draft.type_at(after, path)) is (some(was), some(now))
        and pairing(live, draft, side, was, now) is some(place) {
      reached_place_is_safe(comparison, live, draft, name, place)
    }
  }
}

spec fn root_of(operation: Operation, side: Side) -> Type {
  if side == :input { operation.input } else { operation.output }
}

// The value has the same lists and maps around it. An input requires no field that it didn't, and
// an output still has each one that it always had.
pub spec fn still_serves(
  live: Description,
  draft: Description,
  side: Side,
  was: Type,
  now: Type,
) -> Bool {
  was.containers == now.containers
    and values_fit(live, draft, side, was.name, now.name)
    and every label: Text {
      was_required = live.field(was.name, label)?.required == true
      is_required = draft.field(now.name, label)?.required == true
      if side == :input { was_required or not is_required } else { is_required or not was_required }
    }
}

proof fn operation_is_compared(
  comparison: Comparison,
  live: Description,
  draft: Description,
  name: Text,
) {
  require comparison.is_complete(live, draft), not comparison.breaks(name)
  claim if live.operations.get(name) is some(before) {
    draft.operations.get(name) is some(after)
      and after.method == before.method
      and after.path == before.path
      and comparison.has_pair(live, draft, name, :input, before.input, after.input)
      and comparison.has_pair(live, draft, name, :output, before.output, after.output)
  }

  if live.operations.has(name) {
    reached_place_is_safe(comparison, live, draft, name, :operation(name))
  }
}

proof fn reached_place_is_safe(
  comparison: Comparison,
  live: Description,
  draft: Description,
  name: Text,
  place: Place,
) {
  require comparison.is_complete(live, draft),
    not comparison.breaks(name),
    comparison.reaches(name, place)
  claim comparison.at(place).vouches_for(live, draft, place)
  claim every member, inner in comparison.at(place).nested { comparison.reaches(name, inner) } by {
    prove every trail: Trail {
      if comparison.place_at(name, trail.members) == place {
        comparison.place_at(name, Trail { members: trail.members + [member] }.members) == inner
      }
    }
  }
}

// If nothing breaks an operation, each of its live paths is in the draft too, and the records there
// were compared.
proof fn paths_are_compared(
  comparison: Comparison,
  live: Description,
  draft: Description,
  name: Text,
  side: Side,
  live_root: Type,
  draft_root: Type,
  path: [Text],
) {
  require comparison.is_complete(live, draft), not comparison.breaks(name)
  require comparison.has_pair(live, draft, name, side, live_root, draft_root)
  claim if live.type_at(live_root, path) is some(before) {
    draft.type_at(draft_root, path) is some(after)
      and comparison.has_pair(live, draft, name, side, before, after)
  }

  if path.size > 0 {
    paths_are_compared(
      comparison,
      live,
      draft,
      name,
      side,
      live_root,
      draft_root,
      path[..path.size - 1],
    )
    parent = path[..path.size - 1]
    if live.type_at(live_root, parent) is some(before)
        and live.is_record(before.name)
        and draft.type_at(draft_root, parent) is some(after) {
      reached_place_is_safe(comparison, live, draft, name, :types(Pair {
        side,
        live: before.name,
        draft: after.name,
      }))
    }
  }
}

spec fn Comparison.has_pair(
  self,
  live: Description,
  draft: Description,
  name: Text,
  side: Side,
  before: Type,
  after: Type,
) -> Bool {
  before.containers == after.containers
    and if pairing(live, draft, side, before, after) is some(place) {
      @reaches(name, place)
    } else {
      not live.is_record(before.name)
        and not draft.is_record(after.name)
        and values_fit(live, draft, side, before.name, after.name)
    }
}

spec fn Comparison.reaches(self, operation: Text, place: Place) -> Bool {
  @places.has(place) and any trail: Trail { @place_at(operation, trail.members) == place }
}

// A breaking difference lies on some path from this operation.
pub spec fn Comparison.breaks(self, operation: Text) -> Bool {
  any trail: Trail {
    any difference in @differences_at(operation, trail.members) { difference.kind.is_breaking }
  }
}

// On any path from any operation, a comparison has just the differences that `examine` finds where
// that path leads in the two descriptions.
pub proof fn a_comparison_follows_both_descriptions(
  live: Description,
  draft: Description,
  operation: Text,
  path: [Text],
) {
  claim if compare(live, draft) returns comparison {
    found = comparison.differences_at(operation, path)
    comparison.place_at(operation, path) == place_in(live, draft, operation, path)
      and if place_in(live, draft, operation, path) is some(place) {
        if examine(live, draft, place) returns findings { found == findings.differences }
      } else {
        found.is_empty()
      }
  }

  if compare(live, draft) returns comparison {
    places_agree(comparison, live, draft, operation, path)
  }
}

proof fn places_agree(
  comparison: Comparison,
  live: Description,
  draft: Description,
  operation: Text,
  path: [Text],
) {
  require comparison.is_complete(live, draft), comparison.is_examination_of(live, draft)
  claim comparison.place_at(operation, path) == place_in(live, draft, operation, path)
  claim if path.size > 0 and comparison.place_at(operation, path) is some(place) {
    comparison.places.has(place)
  }

  if path.size > 0 {
    places_agree(comparison, live, draft, operation, path[..path.size - 1])
  }
}

spec fn place_in(live: Description, draft: Description, operation: Text, path: [Text]) -> Place? {
  member = path.last() else return :operation(operation)
  (try place_in(live, draft, operation, path[..path.size - 1])).inner(live, draft, member)
}

pub spec fn Comparison.is_examination_of(self, live: Description, draft: Description) -> Bool {
  (every name, _ in draft.operations { @places.has(:operation(name)) })
    and every place, findings in @places { is_found_at(findings, live, draft, place) }
}

spec fn is_found_at(found: Findings, live: Description, draft: Description, place: Place) -> Bool {
  opaque
  (if examine(live, draft, place) returns findings { found.differences == findings.differences })
    and every member: Text { found.nested.get(member) == place.inner(live, draft, member) }
}

// Where a path leads from an operation.
pub spec fn Comparison.place_at(self, operation: Text, path: [Text]) -> Place? {
  member = path.last() else return :operation(operation)
  @at(@place_at(operation, path[..path.size - 1])).nested.get(member)
}

pub spec fn Comparison.differences_at(self, operation: Text, path: [Text]) -> Set<Difference> {
  @at(@place_at(operation, path)).differences
}

pub spec fn Comparison.is_safe(self) -> Bool {
  every _, findings in @places { findings.is_safe() }
}

// Every live operation was examined, and so was everything that's nested in one.
pub spec fn Comparison.is_complete(self, live: Description, draft: Description) -> Bool {
  (every name, _ in live.operations { @places.has(:operation(name)) }) and @is_closed(live, draft)
}

pub spec fn Comparison.is_closed(self, live: Description, draft: Description) -> Bool {
  every place, findings in @places {
    (not findings.is_safe() or findings.vouches_for(live, draft, place))
      and every _, inner in findings.nested { @places.has(inner) }
  }
}

spec fn is_known(places: Map<Place, Findings>, pending: [Place], place: Place) -> Bool {
  places.has(place) or pending.has(place)
}
