// What a notice's routes and types promise, from a caller's side, and why comparing them keeps that
// promise.
part of promises

// Whoever built to the routes and the types that the notice showed isn't broken by the changes that
// they were shown for.
pub spec fn is_honored(notice: Notice, current: Comparison, draft: Description) -> Bool {
  opaque
  moves_alike(notice.comparison, current)
    and if notice.draft is some(promised) {
      serves_types(notice.comparison, promised, current, draft)
    } else {
      true
    }
}

// An operation that the draft moves isn't one that was announced to move somewhere else.
spec fn moves_alike(announced: Comparison, current: Comparison) -> Bool {
  every name: Text {
    every told in announced.at(Place.operation(name)).differences {
      every made in current.at(Place.operation(name)).differences {
        if told.kind == :route_changed and made.kind == :route_changed { made.after == told.after }
      }
    }
  }
}

// On every path where the draft still makes a change that showed a type, its own type serves
// whoever built to that one.
pub spec fn serves_types(
  announced: Comparison,
  promised: Description,
  current: Comparison,
  draft: Description,
) -> Bool {
  every operation: Text {
    serves_types_at(announced, promised, current, draft, operation)
  }
}

spec fn serves_types_at(
  announced: Comparison,
  promised: Description,
  current: Comparison,
  draft: Description,
  operation: Text,
) -> Bool {
  every trail: Trail {
    if announced.place_at(operation, trail.members) is some(there)
        and current.place_at(operation, trail.members) is some(here) {
      every told in announced.at(there).differences {
        not is_binding(told, current.at(here))
          or (promise_at(promised, draft, Meeting { announced: there, current: here }, told)
              is some(promise)
            and is_served(promised, draft, promise))
      }
    }
  }
}

spec fn is_binding(told: Difference, found: Findings) -> Bool {
  told.kind is :required_input_added | :input_type_changed | :output_type_changed
    and any made in found.differences {
      is_same_change(told, made)
        or (told.kind == :required_input_added
          and made.kind == :optional_input_added
          and made.member == told.member)
    }
}

spec fn promise_at(
  promised: Description,
  draft: Description,
  meeting: Meeting,
  told: Difference,
) -> Promise? {
  Promise {
    side: if told.kind is :required_input_added | :input_type_changed { :input } else { :output },
    announced: try meeting.announced.drafted_type(promised, told.member),
    drafted: try meeting.current.drafted_type(draft, told.member),
  }
}

// At any depth, what the announced type let a caller send is accepted, and a reply holds no
// surprise.
pub spec fn is_served(promised: Description, draft: Description, promise: Promise) -> Bool {
  every trail: Trail {
    if promised.type_at(promise.announced, trail.members) is some(was) {
      draft.type_at(promise.drafted, trail.members) is some(now)
        and still_serves(promised, draft, promise.side, was, now)
    }
  }
}

// ## Finding the promises

spec fn has_promises_at(
  announced: Comparison,
  promised: Description,
  current: Comparison,
  draft: Description,
  meeting: Meeting,
  promises: Set<Promise>,
) -> Bool {
  every told in announced.at(meeting.announced).differences {
    not is_binding(told, current.at(meeting.current))
      or has_promise(promised, draft, meeting, told, promises)
  }
}

spec fn has_promise(
  promised: Description,
  draft: Description,
  meeting: Meeting,
  told: Difference,
  promises: Set<Promise>,
) -> Bool {
  promise_at(promised, draft, meeting, told) is some(promise) and promises.has(promise)
}

proof fn paths_start_at_operations(comparison: Comparison) {
  claim every operation: Text, trail: Trail {
    comparison.places.has(:operation(operation))
      or comparison.differences_at(operation, trail.members).is_empty()
  } by {
    path_starts_at_its_operation(comparison, operation, trail.members)
  }
}

proof fn path_starts_at_its_operation(comparison: Comparison, operation: Text, path: [Text]) {
  claim if comparison.place_at(operation, path) is some(place) and comparison.places.has(place) {
    comparison.places.has(:operation(operation))
  }

  if path.size > 0 {
    path_starts_at_its_operation(comparison, operation, path[..path.size - 1])
  }
}

// ## Comparing their types

// The two types fit as they are, or else are to be compared at one of these places.
spec fn starts_at(
  promised: Description,
  draft: Description,
  promise: Promise,
  places: [Place],
) -> Bool {
  fits_outside(promised, draft, promise.side, promise.announced, promise.drafted)
    and if pairing(promised, draft, promise.side, promise.announced, promise.drafted)
        is some(place) {
          places.has(place)
        }
}

spec fn fits_outside(
  promised: Description,
  draft: Description,
  side: Side,
  was: Type,
  now: Type,
) -> Bool {
  was.containers == now.containers
    and (pairing(promised, draft, side, was, now) is not none
      or (not promised.is_record(was.name)
        and not draft.is_record(now.name)
        and values_fit(promised, draft, side, was.name, now.name)))
}

spec fn is_compared(
  comparison: Comparison,
  promised: Description,
  draft: Description,
  side: Side,
  was: Type,
  now: Type,
) -> Bool {
  fits_outside(promised, draft, side, was, now)
    and if pairing(promised, draft, side, was, now) is some(place) { comparison.places.has(place) }
}

proof fn promises_are_served(
  comparison: Comparison,
  promised: Description,
  draft: Description,
  promises: Set<Promise>,
  roots: [Place],
) {
  require comparison.is_closed(promised, draft), comparison.is_safe()
  require every root in roots { comparison.places.has(root) }
  require every promise in promises { starts_at(promised, draft, promise, roots) }
  claim every promise in promises { is_served(promised, draft, promise) } by {
    prove every trail: Trail {
      if promised.type_at(promise.announced, trail.members) is some(was) {
        draft.type_at(promise.drafted, trail.members) is some(now)
          and still_serves(promised, draft, promise.side, was, now)
      }
    } by {
      path_is_compared(comparison, promised, draft, promise, trail.members)
    }
  }
}

proof fn path_is_compared(
  comparison: Comparison,
  promised: Description,
  draft: Description,
  promise: Promise,
  path: [Text],
) {
  require comparison.is_closed(promised, draft), comparison.is_safe()
  require is_compared(comparison, promised, draft, promise.side, promise.announced, promise.drafted)
  claim if promised.type_at(promise.announced, path) is some(was) {
    draft.type_at(promise.drafted, path) is some(now)
      and is_compared(comparison, promised, draft, promise.side, was, now)
      and still_serves(promised, draft, promise.side, was, now)
  }

  if path.size > 0 {
    path_is_compared(comparison, promised, draft, promise, path[..path.size - 1])
  }
}
