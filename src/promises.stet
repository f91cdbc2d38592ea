// Decides whether a draft keeps to the routes and the types that a notice showed. It keeps to a
// type if its own would break nobody, had that one been live.
part proofs/promises

import ./budget { Budget }
import ./comparison { compare_from, Comparison, max_comparing_work, still_serves }
import ./description { Description, Trail, Type }
import ./differences {
  Difference, examine_promise, Findings, pairing, Place, Promise, Side, values_fit,
}
import ./overlap { is_same_change, Meeting, meetings }
import ./retirement { Notice }
import ./topics { Topic, topic, topics_at }

// This is enough to line up any notice with the draft that it was given for.
const max_lining_up_work = 2_000_000

// Whether the draft is known to keep to the routes and the types that the notice showed. `current`
// compares it with the live edition. A change that it no longer makes binds it to nothing.
pub fn keeps_promises(notice: Notice, current: Comparison, draft: Description) -> Bool {
  claim succeeds
  claim if result { is_honored(notice, current, draft) }

  if not keeps_routes(notice.comparison, current) { return false }
  promised = notice.type_source() else return true
  keeps_types(notice.comparison, promised, current, draft) catch _ { false }
}

// Whether each operation that both comparisons move goes to the same method and path.
fn keeps_routes(announced: Comparison, current: Comparison) -> Bool {
  claim if result { moves_alike(announced, current) }

  current.places.all((place, found) => {
    found.differences.all(made => {
      made.kind != :route_changed
        or announced.at(place).differences
          .all(told => told.kind != :route_changed or told.after == made.after)
    })
  })
}

fn keeps_types(
  announced: Comparison,
  promised: Description,
  current: Comparison,
  draft: Description,
) -> Bool {
  claim if succeeds and result { serves_types(announced, promised, current, draft) }

  if not announced.places.any((_, known) => known.differences.any(it => it.kind.shows_type())) {
    return true
  }

  var lining_up = Budget { left: max_lining_up_work }
  var comparing = Budget { left: max_comparing_work }
  operations = operations_of(announced)
  promises = promises_in(announced, promised, current, draft, operations, edit lining_up)
  proof paths_start_at_operations(announced)
  are_kept(promised, draft, promises, edit comparing)
}

// Whether a difference showed a type that binds a draft which makes these changes in its place. A
// new input binds one that makes it optional too, since partners may already be sending it.
fn binds(told: Difference, made: Set<Topic>) -> Bool {
  (told.kind.shows_type() and made.has(topic(told.kind, told.member)))
    or (told.kind == :required_input_added and made.has(topic(:optional_input_added, told.member)))
}

// The types that bind the draft, on any path from these operations. `announced` compared the draft
// `promised` with the edition of its day, and `current` has the changes that `draft` makes now.
pub fn promises_in(
  announced: Comparison,
  promised: Description,
  current: Comparison,
  draft: Description,
  operations: [Text],
  edit budget: Budget,
) -> Set<Promise> {
  claim if succeeds {
    every operation: Text, trail: Trail {
      if operations.has(operation)
          and announced.place_at(operation, trail.members) is some(there)
          and current.place_at(operation, trail.members) is some(here) {
        has_promises_at(
          announced,
          promised,
          current,
          draft,
          Meeting { announced: there, current: here },
          result,
        )
      }
    }
  }

  var promises = Set<Promise>()
  met = meetings(announced, current, operations, edit budget)
  for meeting in met {
    invariant every done in met {
      _rest.has(done) or has_promises_at(announced, promised, current, draft, done, promises)
    }

    spec earlier = promises
    made = topics_at(current.at(meeting.current))
    differences = announced.at(meeting.announced).differences
    for told in differences {
      invariant every promise in earlier { promises.has(promise) }
      invariant every done in differences {
        _rest.has(done)
          or not is_binding(done, current.at(meeting.current))
          or has_promise(promised, draft, meeting, done, promises)
      }

      if binds(told, made) {
        promises.add(Promise {
          side: if told.kind == :output_type_changed { :output } else { :input },
          announced: meeting.announced.drafted_type(promised, told.member)
            else panic("it was compared"),
          drafted: meeting.current.drafted_type(draft, told.member) else panic("it was compared"),
        })
      }
    }
  }

  promises
}

fn operations_of(comparison: Comparison) -> List<Text> {
  claim every name: Text {
    not comparison.places.has(:operation(name)) or result.has(name)
  }

  var names = List<Text>()
  for place, _ in comparison.places {
    invariant every name: Text {
      not comparison.places.has(:operation(name)) or _rest.has(:operation(name)) or names.has(name)
    }

    if place is :operation(name) { names.push(name) }
  }

  names
}

// The types are compared all at once, since they may lead to the same ones.
pub fn are_kept(
  promised: Description,
  draft: Description,
  promises: Set<Promise>,
  edit budget: Budget,
) -> Bool {
  claim if succeeds and result {
    every promise in promises { is_served(promised, draft, promise) }
  }

  var roots = List<Place>()
  for promise in promises {
    invariant every done in promises { _rest.has(done) or starts_at(promised, draft, done, roots) }

    findings = examine_promise(promised, draft, promise)
    if findings.differences.any(it => it.kind.is_breaking) { return false }
    roots.append(findings.nested.values())
  }

  compared = compare_from(promised, draft, roots, edit budget)
  if compared.is_breaking() { return false }

  proof promises_are_served(compared, promised, draft, promises, roots)
  true
}
