// Compares a draft with the live edition, at every depth.
//
// A recursive type has endless paths through it, but they meet only so many pairs of a live type
// and a drafted one. So a comparison is a graph, in which each pair is examined once.
part proofs/comparison

import ./budget { Budget }
import ./description { Description, max_bytes, Operation, Trail, Type }
import ./differences { Difference, examine, Findings, Pair, pairing, Place, Side, values_fit }

// It has every operation of either description, and every place that's nested in one.
pub data Comparison { places: Map<Place, Findings> }

// A unit is a field or a value that's compared. Comparing a description with itself takes at most
// one for each byte, so no edition is too complex to be revised.
pub const max_comparing_work = max_bytes
const work_per_place = 10
const work_per_link = 4  // A link keeps three names, so links take most of the memory.

pub fn compare(
  live: Description,
  draft: Description,
  limit: Size = max_comparing_work,
) -> Comparison {
  claim if succeeds { result.is_complete(live, draft) }
  claim if succeeds { result.is_examination_of(live, draft) }

  // Reordering is no change, since `==` ignores the order of fields, values, types and operations.
  claim if succeeds and live == draft {
    every _, findings in result.places { findings.differences.is_empty() }
  }

  var budget = Budget { left: limit }
  compare_from(live, draft, operation_places(live, draft), edit budget)
}

fn operation_places(live: Description, draft: Description) -> List<Place> {
  claim every name, _ in live.operations { result.has(:operation(name)) }
  claim every name, _ in draft.operations { result.has(:operation(name)) }
  claim every place in result { place is :operation(_) }

  var places = List<Place>()
  for name, _ in live.operations { places.push(:operation(name)) }
  for name, _ in draft.operations { places.push(:operation(name)) }
  places
}

// Examines these places, and all that's nested in them.
pub fn compare_from(
  live: Description,
  draft: Description,
  roots: [Place],
  edit budget: Budget,
) -> Comparison {
  claim if succeeds {
    result.is_closed(live, draft) and every root in roots { result.places.has(root) }
  }

  claim if succeeds {
    every place, findings in result.places { is_found_at(findings, live, draft, place) }
  }

  claim if succeeds and live == draft and (every root in roots { root.is_mirrored() }) {
    every _, findings in result.places { findings.differences.is_empty() }
  }

  var places = Map<Place, Findings>(), pending = copy roots
  while pending.pop() is some(place) {
    invariant if live == draft and (every root in roots { root.is_mirrored() }) {
      (every next in pending { next.is_mirrored() })
        and every _, found in places { found.is_unchanged() }
    }

    invariant every root in roots { is_known(places, pending, root) }
    invariant every done, found in places { is_found_at(found, live, draft, done) }
    invariant every done, found in places {
      (not found.is_safe() or found.vouches_for(live, draft, done))
        and every _, inner in found.nested { is_known(places, pending, inner) }
    }

    if places.has(place) { continue }
    budget.spend(work_at(live, draft, place))
    findings = examine(live, draft, place)
    budget.spend(work_per_link * findings.nested.size)
    pending.append(findings.nested.values())
    places[place] = findings
  }

  Comparison { places }
}

fn work_at(live: Description, draft: Description, place: Place) -> Int {
  :types(pair) = place else return work_per_place
  work_per_place + member_count(live, pair.live) + member_count(draft, pair.draft)
}

fn member_count(description: Description, name: Str) -> Int {
  match description.definition(name) {
    some(:fields(fields)) => fields.size
    some(:values(values)) => values.size
    none => 0
  }
}

const no_findings = Findings {}

// A path that leads nowhere has no findings.
pub fn Comparison.at(self, place: Place?) -> read Findings {
  from self

  if place is some(known) and @places.get(known) is some(findings) { findings } else { no_findings }
}

pub fn Comparison.is_breaking(self) -> Bool {
  claim result == not @is_safe()

  @places.any((_, findings) => findings.differences.any(difference => difference.kind.is_breaking))
}
