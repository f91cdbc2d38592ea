// Lines up two comparisons, by the operations and the paths of fields that they both have.
import ./budget { Budget }
import ./comparison { Comparison }
import ./differences { Place }

// Where one path leads in each comparison.
pub data Meeting { announced: Place, current: Place }

// A unit is a difference or a link. This is enough for any notice to meet its own draft.
pub const max_work = 2_000_000
const work_per_meeting = 10

// Follows every path from these operations. Its cost includes reading the differences that it
// finds.
pub fn meetings(
  announced: Comparison,
  current: Comparison,
  operations: [Text],
  edit budget: Budget,
) -> Set<Meeting> {
  var seen = Set<Meeting>()
  var pending =
    operations.map(name => Meeting { announced: :operation(name), current: :operation(name) })
  while pending.pop() is some(meeting) {
    if seen.has(meeting) { continue }
    known = announced.at(meeting.announced)
    found = current.at(meeting.current)
    budget.spend(
      work_per_meeting + known.differences.size + found.differences.size + known.nested.size
    )
    for member, there in known.nested {
      if found.nested.get(member) is some(here) {
        pending.push(Meeting { announced: there, current: here })
      }
    }

    seen.add(meeting)
  }

  seen
}
