// Decides whether a draft takes away what holds a field or a value that a notice says will be
// removed. A holder is an operation, its input or output, or a field, on any path to that removal.
import ./budget { Budget }
import ./comparison { Comparison }
import ./differences { Difference, Kind, Place, Topic, topic }
import ./overlap { meetings, operations_under }
import ./tracing { Change }

// The operations that a draft removes, and the names of the members that it removes or retypes.
pub data Taken { operations: List<Place> = [], members: Set<Text> = Set() }

const work_per_place = 10

// An output's value may go without notice, so no notice says that it will.
fn is_removal(kind: Kind) -> Bool {
  kind is :input_removed | :output_removed | :input_value_removed
}

// The member that a difference removes, or whose type it breaks.
fn taken_member(made: Difference) -> Text? {
  is_taken =
    made.kind is :input_removed | :output_removed | :input_type_changed | :output_type_changed
  if is_taken { made.member } else { none }
}

pub fn taken_in(current: Comparison) -> Taken {
  var taken = Taken {}
  for place, found in current.places {
    for made in found.differences {
      if made.kind == :operation_removed { taken.operations.push(place) }
      if taken_member(made) is some(member) { taken.members.add(member) }
    }
  }

  taken
}

// `changes` are those that were announced, and `taken` is what's taken in `current`.
pub fn takes_a_holder(
  announced: Comparison,
  changes: [Change],
  current: Comparison,
  taken: Taken,
  edit budget: Budget,
) -> Bool {
  if not changes.any(it => is_removal(it.kind)) { return false }

  // Most members that go hold nothing, which saves following the notice's paths.
  var held = taken.operations
  if nests_under_any(announced, taken.members, edit budget) {
    operations = operations_under(changes, removal_topics(changes), edit budget)
    held.append(under_taken_members(announced, current, operations, edit budget))
  }

  places_from(announced, held, edit budget)
    .any(place => announced.at(place).differences.any(it => is_removal(it.kind)))
}

// Whether a member with one of these names is a record or an enum anywhere.
fn nests_under_any(announced: Comparison, members: Set<Text>, edit budget: Budget) -> Bool {
  for _, known in announced.places {
    budget.spend(min(members.size, known.nested.size))
    has_one = if members.size < known.nested.size {
      members.any(member => known.nested.has(member))
    } else {
      known.nested.any((member, _) => members.has(member))
    }

    if has_one { return true }
  }

  false
}

fn removal_topics(changes: [Change]) -> Set<Topic> {
  var topics = Set<Topic>()
  for change in changes {
    if is_removal(change.kind) { topics.add(topic(change.kind, change.member)) }
  }

  topics
}

// The announced places that are directly under a member which the draft takes from these
// operations.
fn under_taken_members(
  announced: Comparison,
  current: Comparison,
  operations: [Text],
  edit budget: Budget,
) -> List<Place> {
  var held = List<Place>()
  for meeting in meetings(announced, current, operations, edit budget) {
    nested = announced.at(meeting.announced).nested
    for made in current.at(meeting.current).differences {
      if taken_member(made) is some(member) and nested.get(member) is some(inner) {
        held.push(inner)
      }
    }
  }

  held
}

// These places and all that's nested in them. The cost includes reading their differences.
fn places_from(announced: Comparison, roots: [Place], edit budget: Budget) -> Set<Place> {
  var seen = Set<Place>(), pending = copy roots
  while pending.pop() is some(place) {
    if seen.has(place) { continue }
    known = announced.at(place)
    budget.spend(work_per_place + known.differences.size + known.nested.size)
    pending.append(known.nested.values())
    seen.add(place)
  }

  seen
}
