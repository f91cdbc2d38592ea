// Lines up two comparisons, by the operations and the paths of fields that they both have.
part proofs/overlap

import ./budget { Budget }
import ./comparison { Comparison, Trail }
import ./differences { Difference, Findings, Kind, Place, Topic, topic }
import ./tracing { Change, shows }

// Where one path leads in each comparison.
pub data Meeting { announced: Place, current: Place }

// A unit of work is a difference, a link, a change or an operation that a change affects.
const work_per_meeting = 10

// Follows every path from these operations. Its cost includes reading the differences that it
// finds.
pub fn meetings(
  announced: Comparison,
  current: Comparison,
  operations: [Text],
  edit budget: Budget,
) -> Set<Meeting> {
  claim if succeeds { has_every_path(announced, current, operations, result) }

  var seen = Set<Meeting>()
  var pending =
    operations.map(name => Meeting { announced: :operation(name), current: :operation(name) })
  while pending.pop() is some(meeting) {
    invariant is_followed(announced, current, operations, seen, pending)

    if seen.has(meeting) { continue }
    known = announced.at(meeting.announced)
    found = current.at(meeting.current)
    budget.spend(
      work_per_meeting + known.differences.size + found.differences.size + known.nested.size
    )
    pending.append(next_meetings(known, found))
    seen.add(meeting)
  }

  proof followed_meetings_have_every_path(announced, current, operations, seen)
  seen
}

fn next_meetings(known: Findings, found: Findings) -> List<Meeting> {
  claim every member, there in known.nested {
    if found.nested.get(member) is some(here) {
      result.has(Meeting { announced: there, current: here })
    }
  }

  var next = List<Meeting>()
  for member, there in known.nested {
    if found.nested.get(member) is some(here) {
      next.push(Meeting { announced: there, current: here })
    }
  }

  next
}

// Whether a caller of one of these operations meets the same breaking change on one path in both.
pub fn share_a_break(
  announced: Comparison,
  current: Comparison,
  operations: [Text],
  edit budget: Budget,
) -> Bool {
  claim if succeeds and not result {
    every operation in operations { not shares_at(announced, current, operation) }
  }

  met = meetings(announced, current, operations, edit budget)
  for meeting in met {
    invariant every done in met {
      _rest.has(done) or not shares_in(announced.at(done.announced), current.at(done.current))
    }

    told = announced.at(meeting.announced).topics()
    found = current.at(meeting.current).differences
    if found.any(it => it.kind.is_breaking and told.has(topic(it.kind, it.member))) { return true }
  }

  false
}

pub fn breaking_topics(comparison: Comparison) -> Set<Topic> {
  claim has_breaking_topics(comparison, result)

  var topics = Set<Topic>()
  for _, findings in comparison.places {
    for it in findings.differences {
      if it.kind.is_breaking { topics.add(topic(it.kind, it.member)) }
    }
  }

  topics
}

// The operations that a change on one of these topics affects. Most notices have none, which saves
// following their paths.
pub fn operations_under(changes: [Change], topics: Set<Topic>, edit budget: Budget) -> List<Text> {
  claim if succeeds {
    every change in changes {
      not topics.has(topic(change.kind, change.member))
        or every it in change.affects { result.has(it.operation) }
    }
  }

  budget.spend(changes.size)
  var operations = Set<Text>()
  for at, change in changes {
    invariant every done in changes[..at] {
      not topics.has(topic(done.kind, done.member))
        or every it in done.affects { operations.has(it.operation) }
    }

    if not topics.has(topic(change.kind, change.member)) { continue }
    budget.spend(change.affects.size)
    operations.extend(change.affects.map(it => it.operation))
  }

  operations.keys()
}
