// Why visiting each pair of places once finds every change that two comparisons share.
part of overlap

// On some path from this operation, one of the current breaks was announced too.
pub spec fn shares_at(announced: Comparison, current: Comparison, operation: Text) -> Bool {
  any trail: Trail {
    shares_in(
      announced.at(announced.place_at(operation, trail.members)),
      current.at(current.place_at(operation, trail.members)),
    )
  }
}

spec fn shares_in(known: Findings, found: Findings) -> Bool {
  any made in found.differences {
    made.kind.is_breaking and any told in known.differences { is_same_change(told, made) }
  }
}

pub spec fn is_same_change(a: Difference, b: Difference) -> Bool {
  a.member == b.member
    and (a.kind == b.kind
      or (requires_input(a.kind) and requires_input(b.kind))
      or (ends_route(a.kind) and ends_route(b.kind)))
}

spec fn requires_input(kind: Kind) -> Bool { kind is :required_input_added | :input_now_required }
spec fn ends_route(kind: Kind) -> Bool { kind is :operation_removed | :route_changed }

// Each path from these operations that both comparisons have leads to one of the meetings.
pub spec fn has_every_path(
  announced: Comparison,
  current: Comparison,
  operations: [Text],
  found: Set<Meeting>,
) -> Bool {
  every operation: Text, trail: Trail {
    if operations.has(operation)
        and announced.place_at(operation, trail.members) is some(there)
        and current.place_at(operation, trail.members) is some(here) {
      found.has(Meeting { announced: there, current: here })
    }
  }
}

// The operations, and whatever follows a meeting that was seen, are seen or pending.
spec fn is_followed(
  announced: Comparison,
  current: Comparison,
  operations: [Text],
  seen: Set<Meeting>,
  pending: [Meeting],
) -> Bool {
  (every name in operations { is_known(seen, pending, :operation(name), :operation(name)) })
    and every meeting in seen {
      every member, there in announced.at(meeting.announced).nested {
        if current.at(meeting.current).nested.get(member) is some(here) {
          is_known(seen, pending, there, here)
        }
      }
    }
}

spec fn is_known(seen: Set<Meeting>, pending: [Meeting], announced: Place, current: Place) -> Bool {
  seen.has(Meeting { announced, current }) or pending.has(Meeting { announced, current })
}

proof fn followed_meetings_have_every_path(
  announced: Comparison,
  current: Comparison,
  operations: [Text],
  seen: Set<Meeting>,
) {
  require is_followed(announced, current, operations, seen, [])
  claim every operation: Text, trail: Trail {
    if operations.has(operation)
        and announced.place_at(operation, trail.members) is some(there)
        and current.place_at(operation, trail.members) is some(here) {
      seen.has(Meeting { announced: there, current: here })
    }
  } by {
    path_ends_at_a_meeting(announced, current, operations, seen, operation, trail.members)
  }
}

proof fn path_ends_at_a_meeting(
  announced: Comparison,
  current: Comparison,
  operations: [Text],
  seen: Set<Meeting>,
  operation: Text,
  path: [Text],
) {
  require is_followed(announced, current, operations, seen, [])
  claim if operations.has(operation)
      and announced.place_at(operation, path) is some(there)
      and current.place_at(operation, path) is some(here) {
    seen.has(Meeting { announced: there, current: here })
  }

  if path.size > 0 {
    path_ends_at_a_meeting(announced, current, operations, seen, operation, path[..path.size - 1])
  }
}
