// Lines up two comparisons, by the operations and the paths of fields that they both have.
import ./budget { Budget }
import ./comparison { Comparison }
import ./differences { Place, Topic, topic }
import ./tracing { Change }

// Where one path leads in each comparison.
pub data Meeting { announced: Place, current: Place }

// A unit of work is a difference, a link, a change or an operation that a change affects.
const work_per_meeting = 10

// Follows every path from these operations. Its cost includes reading the differences that it
// finds.
pub fn meetings(
  announced: Comparison,
  current: Comparison,
  operations: [Text],
  edit budget: Budget,
) -> Set<Meeting> {
  var seen = Set<Meeting>()
  var pending =
    operations.map(name => Meeting { announced: :operation(name), current: :operation(name) })
  while pending.pop() is some(meeting) {
    if seen.has(meeting) { continue }
    known = announced.at(meeting.announced)
    found = current.at(meeting.current)
    budget.spend(
      work_per_meeting + known.differences.size + found.differences.size + known.nested.size
    )
    for member, there in known.nested {
      if found.nested.get(member) is some(here) {
        pending.push(Meeting { announced: there, current: here })
      }
    }

    seen.add(meeting)
  }

  seen
}

// Whether a caller of one of these operations meets the same breaking change on one path in both.
pub fn share_a_break(
  announced: Comparison,
  current: Comparison,
  operations: [Text],
  edit budget: Budget,
) -> Bool {
  for meeting in meetings(announced, current, operations, edit budget) {
    told = announced.at(meeting.announced).topics()
    found = current.at(meeting.current).differences
    if found.any(it => it.kind.is_breaking and told.has(topic(it.kind, it.member))) { return true }
  }

  false
}

pub fn breaking_topics(comparison: Comparison) -> Set<Topic> {
  var topics = Set<Topic>()
  for _, findings in comparison.places {
    for it in findings.differences {
      if it.kind.is_breaking { topics.add(topic(it.kind, it.member)) }
    }
  }

  topics
}

// The operations that a change on one of these topics affects. Most notices have none, which saves
// following their paths.
pub fn operations_under(changes: [Change], topics: Set<Topic>, edit budget: Budget) -> List<Text> {
  budget.spend(changes.size)
  var operations = Set<Text>()
  for change in changes {
    if not topics.has(topic(change.kind, change.member)) { continue }
    budget.spend(change.affects.size)
    for affected in change.affects { operations.add(affected.operation) }
  }

  operations.keys()
}
