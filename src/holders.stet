// Decides whether a draft takes away what holds a field or a value that a notice says will be
// removed. A holder is an operation, its input or output, or a field, on any path to that removal.
part proofs/holders

import ./budget { Budget }
import ./comparison { Comparison }
import ./description { Trail }
import ./differences { Difference, Findings, Kind, Place }
import ./overlap { meetings }
import ./topics { operations_under }
import ./tracing { Change, shows }

// The operations that a draft removes, and the names of the members that it removes or retypes.
pub data Taken { operations: List<Place> = [], members: Set<Text> = Set() }

const work_per_place = 10

// An output's value may go without notice, so no notice says that it will.
fn is_removal(kind: Kind) -> Bool {
  kind is :input_removed | :output_removed | :input_value_removed
}

// The member that a difference removes, or whose type it breaks.
fn taken_member(made: Difference) -> Text? {
  is_taken =
    made.kind is :input_removed | :output_removed | :input_type_changed | :output_type_changed
  if is_taken { made.member } else { none }
}

pub fn taken_in(current: Comparison) -> Taken {
  claim result.has_all_of(current)

  var taken = Taken {}
  for place, found in current.places {
    for made in found.differences {
      if made.kind == :operation_removed { taken.operations.push(place) }
      if taken_member(made) is some(member) { taken.members.add(member) }
    }
  }

  taken
}

// `changes` are those that were announced, and `taken` is what's taken in `current`.
pub fn takes_a_holder(
  announced: Comparison,
  changes: [Change],
  current: Comparison,
  taken: Taken,
  edit budget: Budget,
) -> Bool {
  proved require taken.has_all_of(current)
  claim if succeeds and not result and shows_removals(changes, announced) {
    every operation: Text { not cuts_path_to_removal(announced, current, operation) }
  }

  if not changes.any(it => is_removal(it.kind)) { return false }

  // The announced places that callers can no longer reach by some path.
  var lost = taken.operations

  // Most members that go hold nothing, which saves following the notice's paths.
  if nests_under_any(announced, taken.members, edit budget) {
    operations = operations_under(changes, it => is_removal(it.kind), edit budget)
    lost.append(under_taken_members(announced, current, operations, edit budget))
  }

  reached = places_from(announced, lost, edit budget)
  proof taken_paths_end_at_seen_places(announced, current, lost, reached)
  reached.any(place => announced.at(place).differences.any(it => is_removal(it.kind)))
}

// Whether a member with one of these names is a record or an enum anywhere.
fn nests_under_any(announced: Comparison, members: Set<Text>, edit budget: Budget) -> Bool {
  claim if succeeds and not result {
    every _, known in announced.places {
      every member, _ in known.nested { not members.has(member) }
    }
  }

  for _, known in announced.places {
    budget.spend(min(members.size, known.nested.size))
    has_one = if members.size < known.nested.size {
      members.any(member => known.nested.has(member))
    } else {
      known.nested.any((member, _) => members.has(member))
    }

    if has_one { return true }
  }

  false
}

// The announced places that are directly under a member which the draft takes from these
// operations.
fn under_taken_members(
  announced: Comparison,
  current: Comparison,
  operations: [Text],
  edit budget: Budget,
) -> List<Place> {
  claim if succeeds {
    every operation in operations { lists_all_lost(announced, current, operation, result) }
  }

  var lost = List<Place>()
  met = meetings(announced, current, operations, edit budget)
  for meeting in met {
    invariant every done in met {
      _rest.has(done) or lists_lost_at(announced.at(done.announced), current.at(done.current), lost)
    }

    lost.append(taken_places(announced.at(meeting.announced), current.at(meeting.current)))
  }

  lost
}

fn taken_places(known: Findings, found: Findings) -> List<Place> {
  claim lists_lost_at(known, found, result)

  found.differences.filter_map(made => known.nested.get(try taken_member(made)))
}

// These places and all that's nested in them. The cost includes reading their differences.
fn places_from(announced: Comparison, roots: [Place], edit budget: Budget) -> Set<Place> {
  claim if succeeds { is_followed(announced, roots, result, []) }

  var seen = Set<Place>(), pending = copy roots
  while pending.pop() is some(place) {
    invariant is_followed(announced, roots, seen, pending)

    if seen.has(place) { continue }
    known = announced.at(place)
    budget.spend(work_per_place + known.differences.size + known.nested.size)
    pending.append(known.nested.values())
    seen.add(place)
  }

  seen
}
