// Lines up two comparisons, by the operations and the paths of fields that they both have.
part proofs/overlap

import ./budget { Budget }
import ./comparison { Comparison }
import ./description { Trail }
import ./differences { Difference, Findings, Kind, Place }
import ./topics { topic, topics_at }

// Where a path that both comparisons have leads in each. Nothing can be shared or promised beyond
// the end of either, so the search stops there, unlike coverage.stet's from one Stop to the next.
pub data Meeting { announced: Place, current: Place }

// A unit of work is a difference or a link.
const work_per_meeting = 10

// Follows every path from these operations. Its cost includes reading the differences that it
// finds.
pub fn meetings(
  announced: Comparison,
  current: Comparison,
  operations: [Text],
  edit budget: Budget,
) -> Set<Meeting> {
  claim if succeeds { has_every_path(announced, current, operations, result) }

  var seen = Set<Meeting>()
  var pending =
    operations.map(name => Meeting { announced: :operation(name), current: :operation(name) })
  while pending.pop() is some(meeting) {
    invariant is_followed(announced, current, operations, seen, pending)

    if seen.has(meeting) { continue }
    known = announced.at(meeting.announced)
    found = current.at(meeting.current)
    budget.spend(
      work_per_meeting + known.differences.size + found.differences.size + known.nested.size
    )
    pending.append(next_meetings(known, found))
    seen.add(meeting)
  }

  proof followed_meetings_have_every_path(announced, current, operations, seen)
  seen
}

fn next_meetings(known: Findings, found: Findings) -> List<Meeting> {
  claim every member, there in known.nested {
    if found.nested.get(member) is some(here) {
      result.has(Meeting { announced: there, current: here })
    }
  }

  var next = List<Meeting>()
  for member, there in known.nested {
    if found.nested.get(member) is some(here) {
      next.push(Meeting { announced: there, current: here })
    }
  }

  next
}

// Whether a caller of one of these operations meets the same breaking change on one path in both.
pub fn share_a_break(
  announced: Comparison,
  current: Comparison,
  operations: [Text],
  edit budget: Budget,
) -> Bool {
  claim if succeeds and not result {
    every operation in operations { not shares_at(announced, current, operation) }
  }

  met = meetings(announced, current, operations, edit budget)
  for meeting in met {
    invariant every done in met {
      _rest.has(done) or not shares_in(announced.at(done.announced), current.at(done.current))
    }

    told = topics_at(announced.at(meeting.announced))
    found = current.at(meeting.current).differences
    if found.any(it => it.kind.is_breaking and told.has(topic(it.kind, it.member))) { return true }
  }

  false
}
