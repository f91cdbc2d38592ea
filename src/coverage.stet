// Decides whether what was announced still covers a draft.
//
// While a notice runs, its draft may be revised, and other editions may rename, merge or reuse
// types. So a change can't be recognized by its type's name. It's recognized as a caller would meet
// it, by the operation and the path of fields, and every path to it has to have been announced.
part proofs/coverage

import ./budget { Budget }
import ./comparison { Comparison }
import ./description { Trail }
import ./differences { Difference, Findings, Place }

// Where one of the draft's paths leads in each comparison. `announced` is none if the notice has no
// such path. The search has to go on there, since any break beyond it is unannounced. That's why
// this isn't overlap.stet's Meeting, which is only for a path that both have.
data Stop { current: Place, announced: Place? }

// A unit is a difference or a link. This is enough for any comparison to cover itself.
const max_covering_work = 2_000_000
const work_per_stop = 10

// `shows_types` is whether the announcement showed its new types. promises.stet checks what they
// were.
pub fn covers(announced: Comparison, current: Comparison, shows_types: Bool) -> Bool {
  claim if succeeds { result == is_announced(announced, current, shows_types) }

  var seen = Set<Stop>(), pending = List<Stop>(), budget = Budget { left: max_covering_work }
  for place, _ in current.places {
    invariant every stop in pending { stop.is_on_a_path(announced, current) }

    prove if place is :operation(name) {
      current.place_at(name, Trail { members: [] }.members) == place
    }

    if place is :operation(_) { pending.push(Stop { current: place, announced: place }) }
  }

  while pending.pop() is some(stop) {
    invariant is_checked(announced, current, shows_types, seen, pending)
    invariant every next in pending { next.is_on_a_path(announced, current) }

    if seen.has(stop) { continue }
    found = current.at(stop.current)
    known = announced.at(stop.announced)
    budget.spend(work_per_stop + found.differences.size + found.nested.size)
    if found.differences.any(it => it.kind.is_breaking and not tells_of(known, it, shows_types)) {
      return false
    }

    proof paths_go_on(announced, current, stop)
    pending.append(next_stops(found, known))
    seen.add(stop)
  }

  proof checked_stops_cover_every_path(announced, current, shows_types, seen)
  true
}

fn tells_of(known: Findings, difference: Difference, shows_types: Bool) -> Bool {
  if not shows_types {
    return known.differences.has(difference) and not difference.kind.shows_type()
  }

  // A new required input may be published as optional first, so that partners can start to send it.
  known.differences.has(difference)
    or (difference.kind == :input_now_required
      and known.differences.has(Difference { ..difference, kind: :required_input_added }))
}

fn next_stops(found: Findings, known: Findings) -> List<Stop> {
  claim every member, inner in found.nested {
    result.has(Stop { current: inner, announced: known.nested.get(member) })
  }

  claim every stop in result {
    any member, inner in found.nested {
      stop == Stop { current: inner, announced: known.nested.get(member) }
    }
  }

  found.nested.map((member, inner) => Stop { current: inner, announced: known.nested.get(member) })
}
