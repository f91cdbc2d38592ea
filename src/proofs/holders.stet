// What it is to take a removal's holder, for a path of any length, and why the search finds it.
part of holders

// On some path from this operation a removal was announced, and the draft takes part of that path.
pub spec fn cuts_path_to_removal(
  announced: Comparison,
  current: Comparison,
  operation: Text,
) -> Bool {
  any trail: Trail {
    cuts_path(current, operation, trail.members)
      and has_removal(announced.at(announced.place_at(operation, trail.members)))
  }
}

spec fn has_removal(known: Findings) -> Bool {
  any told in known.differences {
    told.kind is :input_removed | :output_removed | :input_value_removed
  }
}

// The draft removes the operation, or removes or retypes a member on this path.
spec fn cuts_path(current: Comparison, operation: Text, path: [Text]) -> Bool {
  claim not (result and current.is_safe())

  member = path.last() else return removes_operation(current.at(Place.operation(operation)))
  parent = path[..path.size - 1]
  cuts_path(current, operation, parent)
    or takes_member(current.at(current.place_at(operation, parent)), member)
}

spec fn removes_operation(found: Findings) -> Bool {
  any made in found.differences { made.kind == :operation_removed }
}

spec fn takes_member(found: Findings, member: Text) -> Bool {
  any made in found.differences {
    made.kind is :input_removed | :output_removed | :input_type_changed | :output_type_changed
      and made.member == member
  }
}

pub spec fn Taken.has_all_of(self, current: Comparison) -> Bool {
  every place, found in current.places {
    every made in found.differences {
      (made.kind != :operation_removed or @operations.has(place))
        and if taken_member(made) is some(member) { @members.has(member) }
    }
  }
}

// Each removal on a path from an operation is shown for that operation.
pub spec fn shows_removals(changes: [Change], announced: Comparison) -> Bool {
  every operation: Text, trail: Trail {
    every told in announced.differences_at(operation, trail.members) {
      not is_removal(told.kind) or shows(changes, operation, told)
    }
  }
}

// ## The search

// Wherever the draft takes a member from this operation, what was announced under it is listed.
spec fn lists_all_lost(
  announced: Comparison,
  current: Comparison,
  operation: Text,
  lost: [Place],
) -> Bool {
  every trail: Trail {
    lists_lost_at(
      announced.at(announced.place_at(operation, trail.members)),
      current.at(current.place_at(operation, trail.members)),
      lost,
    )
  }
}

spec fn lists_lost_at(known: Findings, found: Findings, lost: [Place]) -> Bool {
  every member, inner in known.nested { not takes_member(found, member) or lost.has(inner) }
}

// The roots, and whatever is nested in a place that was seen, are seen or pending.
spec fn is_followed(
  announced: Comparison,
  roots: [Place],
  seen: Set<Place>,
  pending: [Place],
) -> Bool {
  (every root in roots { seen.has(root) or pending.has(root) }) and every place in seen {
    every _, inner in announced.at(place).nested { seen.has(inner) or pending.has(inner) }
  }
}

proof fn taken_paths_end_at_seen_places(
  announced: Comparison,
  current: Comparison,
  lost: [Place],
  seen: Set<Place>,
) {
  require is_followed(announced, lost, seen, [])
  require every place, found in current.places { not removes_operation(found) or lost.has(place) }
  claim every operation: Text, trail: Trail {
    ends_at_a_seen_place(announced, current, lost, seen, operation, trail.members)
  } by {
    taken_path_ends_at_a_seen_place(announced, current, lost, seen, operation, trail.members)
  }
}

spec fn ends_at_a_seen_place(
  announced: Comparison,
  current: Comparison,
  lost: [Place],
  seen: Set<Place>,
  operation: Text,
  path: [Text],
) -> Bool {
  if lists_all_lost(announced, current, operation, lost)
      and cuts_path(current, operation, path)
      and announced.place_at(operation, path) is some(place) {
    seen.has(place)
  } else {
    true
  }
}

proof fn taken_path_ends_at_a_seen_place(
  announced: Comparison,
  current: Comparison,
  lost: [Place],
  seen: Set<Place>,
  operation: Text,
  path: [Text],
) {
  require is_followed(announced, lost, seen, [])
  require every place, found in current.places { not removes_operation(found) or lost.has(place) }
  claim ends_at_a_seen_place(announced, current, lost, seen, operation, path)

  if path.size > 0 {
    parent = Trail { members: path[..path.size - 1] }
    taken_path_ends_at_a_seen_place(announced, current, lost, seen, operation, parent.members)
  }
}
