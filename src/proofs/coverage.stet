// Why visiting each pair of places once is enough to cover the endless paths through them.
part of coverage

// Each breaking difference, by each path that leads to it, is in the announcement at that path.
// Three kinds count only if it showed types, and then a new input may have become required instead.
pub spec fn is_announced(announced: Comparison, current: Comparison, shows_types: Bool) -> Bool {
  every operation: Text, trail: Trail {
    is_told(
      announced,
      current,
      shows_types,
      announced.place_at(operation, trail.members),
      current.place_at(operation, trail.members),
    )
  }
}

spec fn is_told(
  announced: Comparison,
  current: Comparison,
  shows_types: Bool,
  there: Place?,
  here: Place?,
) -> Bool {
  every difference in current.at(here).differences {
    told = announced.at(there).differences
    not difference.kind.is_breaking or match difference.kind {
      :required_input_added | :input_type_changed | :output_type_changed =>
        shows_types and told.has(difference)
      :input_now_required => told.has(difference)
        or (shows_types and told.has(Difference { ..difference, kind: :required_input_added }))
      else => told.has(difference)
    }
  }
}

// The stops that were seen are covered, and the operations and the next stops are seen or pending.
spec fn is_checked(
  announced: Comparison,
  current: Comparison,
  shows_types: Bool,
  seen: Set<Stop>,
  pending: [Stop],
) -> Bool {
  (every place, _ in current.places {
    place is not :operation(_) or is_known(seen, pending, Stop { current: place, announced: place })
  })
    and every stop in seen {
      is_told(announced, current, shows_types, stop.announced, stop.current)
        and every member, inner in current.at(stop.current).nested {
          is_known(seen, pending, Stop {
            current: inner,
            announced: announced.at(stop.announced).nested.get(member),
          })
        }
    }
}

spec fn is_known(seen: Set<Stop>, pending: [Stop], stop: Stop) -> Bool {
  seen.has(stop) or pending.has(stop)
}

proof fn checked_stops_cover_every_path(
  announced: Comparison,
  current: Comparison,
  shows_types: Bool,
  seen: Set<Stop>,
) {
  require is_checked(announced, current, shows_types, seen, [])
  claim is_announced(announced, current, shows_types)

  prove every operation: Text, trail: Trail {
    is_told(
      announced,
      current,
      shows_types,
      announced.place_at(operation, trail.members),
      current.place_at(operation, trail.members),
    )
  } by {
    path_ends_at_a_seen_stop(announced, current, shows_types, seen, operation, trail.members)
  }
}

proof fn path_ends_at_a_seen_stop(
  announced: Comparison,
  current: Comparison,
  shows_types: Bool,
  seen: Set<Stop>,
  operation: Text,
  path: [Text],
) {
  require is_checked(announced, current, shows_types, seen, [])
  claim if current.place_at(operation, path) is some(here) and current.places.has(here) {
    seen.has(Stop { current: here, announced: announced.place_at(operation, path) })
  }

  if path.size > 0 {
    path_ends_at_a_seen_stop(
      announced,
      current,
      shows_types,
      seen,
      operation,
      path[..path.size - 1],
    )
  }
}

// The search only stops where a caller could be, so it refuses nothing that was announced.
spec fn Stop.is_on_a_path(self, announced: Comparison, current: Comparison) -> Bool {
  any operation: Text, trail: Trail {
    current.place_at(operation, trail.members) == @current
      and announced.place_at(operation, trail.members) == @announced
  }
}

proof fn paths_go_on(announced: Comparison, current: Comparison, stop: Stop) {
  require stop.is_on_a_path(announced, current)
  claim every member, inner in current.at(stop.current).nested {
    Stop {
      current: inner,
      announced: announced.at(stop.announced).nested.get(member),
    }.is_on_a_path(announced, current)
  } by {
    prove every operation: Text, trail: Trail {
      longer = Trail { members: trail.members + [member] }
      if current.place_at(operation, trail.members) == stop.current
          and announced.place_at(operation, trail.members) == stop.announced {
        current.place_at(operation, longer.members) == inner
          and announced.place_at(operation, longer.members)
            == announced.at(stop.announced).nested.get(member)
      }
    }
  }
}
