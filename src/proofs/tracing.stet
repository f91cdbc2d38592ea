// Why the search outward from a change finds every operation that reaches it, and no other.
part of tracing

// One of the changes is this difference, and names this operation.
pub spec fn shows(changes: [Change], operation: Str, difference: Difference) -> Bool {
  any change in changes { change.states(difference) and change.names(operation) }
}

pub spec fn Change.states(self, difference: Difference) -> Bool {
  Difference { kind: @kind, member: @member, before: @before, after: @after } == difference
    and @breaking == difference.kind.is_breaking
}

pub spec fn Change.names(self, operation: Str) -> Bool {
  any affected in @affects { affected.operation == operation }
}

// It's a difference at one place, has that type's live name, and lists the operations that reach
// it. It has the member's drafted type if it's one of three kinds, and otherwise none.
pub spec fn Change.is_true_of(self, comparison: Comparison, draft: Description) -> Bool {
  any place, findings in comparison.places {
    (any difference in findings.differences { @states(difference) })
      and (if place is :types(pair) { @type == pair.live } else { @type is none })
      and @new_type
        == (if @kind is :required_input_added | :input_type_changed | :output_type_changed {
          place.drafted_type(draft, @member)
        } else {
          none
        })
      and traces(comparison, place, @affects)
  }
}

spec fn lists_place(changes: [Change], comparison: Comparison, position: Int) -> Bool {
  places = comparison.places
  0 <= position < places.size and every difference in places.value_at(position).differences {
    lists(changes, comparison, places.key_at(position), difference)
  }
}

spec fn lists(
  changes: [Change],
  comparison: Comparison,
  place: Place,
  difference: Difference,
) -> Bool {
  any change in changes {
    change.states(difference) and traces(comparison, place, change.affects)
  }
}

// `affects` has just the operations from which some path leads to this place.
spec fn traces(comparison: Comparison, place: Place, affects: [Affected]) -> Bool {
  (every affected in affects { affected.leads_to(comparison, place) })
    and every operation: Text, trail: Trail {
      comparison.place_at(operation, trail.members) != place
        or any affected in affects { affected.operation == operation }
    }
}

spec fn Affected.leads_to(self, comparison: Comparison, place: Place) -> Bool {
  any trail: Trail {
    comparison.place_at(@operation, trail.members) == place and is_spelled(trail.members, @path)
  }
}

spec fn is_spelled(path: [Text], spelling: Text?) -> Bool {
  if spelling is some(text) {
    not path.is_empty() and text == path.join(".")
  } else {
    path.is_empty()
  }
}

// ## The links between places, by position

spec fn is_link(comparison: Comparison, outer: Int, member: Str, inner: Int) -> Bool {
  places = comparison.places
  0 <= outer < places.size
    and 0 <= inner < places.size
    and places.value_at(outer).nested.get(member) == places.key_at(inner)
}

spec fn are_links(comparison: Comparison, parents: [List<Link>]) -> Bool {
  every inner in 0..parents.size {
    every parent in parents[inner] { is_link(comparison, parent.position, parent.member, inner) }
  }
}

spec fn has_parent(
  comparison: Comparison,
  parents: [List<Link>],
  outer: Int,
  inner: Place,
) -> Bool {
  comparison.places.position(inner) is some(position)
    and 0 <= position < parents.size
    and any parent in parents[position] { parent.position == outer }
}

spec fn has_links_from(comparison: Comparison, parents: [List<Link>], outer: Int) -> Bool {
  0 <= outer < comparison.places.size
    and every _, inner in comparison.places.value_at(outer).nested {
      has_parent(comparison, parents, outer, inner)
    }
}

// `parents` is the comparison's links, reversed.
spec fn are_parents(comparison: Comparison, parents: [List<Link>]) -> Bool {
  parents.size == comparison.places.size
    and are_links(comparison, parents)
    and every outer in 0..parents.size { has_links_from(comparison, parents, outer) }
}

// ## The search

// Each step follows a link, and only the target has none.
spec fn are_steps(comparison: Comparison, steps: Map<Int, Link?>, target: Int) -> Bool {
  every position, next in steps {
    0 <= position < comparison.places.size
      and if next is some(step) {
        is_link(comparison, position, step.member, step.position)
      } else {
        position == target
      }
  }
}

spec fn is_listed(comparison: Comparison, position: Int, affects: [Affected]) -> Bool {
  0 <= position < comparison.places.size
    and if comparison.places.key_at(position) is :operation(name) {
      any affected in affects { affected.operation == name }
    } else {
      true
    }
}

spec fn is_expanded(parents: [List<Link>], steps: Map<Int, Link?>, position: Int) -> Bool {
  0 <= position < parents.size and every parent in parents[position] { steps.has(parent.position) }
}

// Where the steps from `start` have got to, if they go by this path.
spec fn followed(steps: Map<Int, Link?>, start: Int, path: [Text]) -> Int? {
  member = path.last() else return start
  before = try followed(steps, start, path[..path.size - 1])
  if steps.get(before) is some(some(step)) and step.member == member { step.position } else { none }
}

proof fn steps_follow_links(
  comparison: Comparison,
  steps: Map<Int, Link?>,
  target: Int,
  operation: Text,
  start: Int,
  path: [Text],
) {
  require are_steps(comparison, steps, target), 0 <= start < comparison.places.size
  require comparison.places.key_at(start) == :operation(operation)
  claim if followed(steps, start, path) is some(end) {
    0 <= end < comparison.places.size
      and comparison.place_at(operation, path) == comparison.places.key_at(end)
  }

  if path.size > 0 {
    steps_follow_links(comparison, steps, target, operation, start, path[..path.size - 1])
  }
}

proof fn search_is_complete(
  comparison: Comparison,
  parents: [List<Link>],
  steps: Map<Int, Link?>,
  target: Int,
  affects: [Affected],
) {
  require are_parents(comparison, parents), steps.has(target), 0 <= target < comparison.places.size
  require every position, _ in steps {
    is_listed(comparison, position, affects) and is_expanded(parents, steps, position)
  }

  claim every operation: Text, trail: Trail {
    comparison.place_at(operation, trail.members) != comparison.places.key_at(target)
      or any affected in affects { affected.operation == operation }
  } by {
    walks_back(comparison, parents, steps, operation, trail.members)
  }
}

// A search that has reached the end of a path has gone all the way back to its operation.
proof fn walks_back(
  comparison: Comparison,
  parents: [List<Link>],
  steps: Map<Int, Link?>,
  operation: Text,
  path: [Text],
) {
  require are_parents(comparison, parents)
  require every position, _ in steps { is_expanded(parents, steps, position) }
  claim if is_reached(comparison, steps, comparison.place_at(operation, path)) {
    is_reached(comparison, steps, :operation(operation))
  }

  if path.size > 0 {
    walks_back(comparison, parents, steps, operation, path[..path.size - 1])
  }
}

spec fn is_reached(comparison: Comparison, steps: Map<Int, Link?>, place: Place?) -> Bool {
  place is some(known)
    and comparison.places.position(known) is some(position)
    and steps.has(position)
}
