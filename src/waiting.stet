// Works out how long a breaking draft waits for the open notices of all drafts. It waits for one
// that announces one of its breaks, or a removal from something that it takes away.
import ./budget { Budget }
import ./comparison { Comparison }
import ./holders { cuts_path_to_removal, Taken, taken_in, takes_a_holder }
import ./overlap { share_a_break, shares_at }
import ./retirement { Notice }
import ./topics { operations_under, Topic, topic, topics_in }

// For all of the open notices together. A publication does this twice in its second.
const max_waiting_work = 1_000_000

// The notice announces one of these breaking changes, by at least one same operation and path, or a
// removal whose holder they take.
pub spec fn gives_date_for(notice: Notice, comparison: Comparison) -> Bool {
  opaque
  any operation: Text {
    shares_at(notice.comparison, comparison, operation)
      or cuts_path_to_removal(notice.comparison, comparison, operation)
  }
}

// The last date that a notice gives for any of these breaking changes, or `earliest` if that's
// later.
pub fn last_date_for(comparison: Comparison, open: [Notice], earliest: Moment) -> Moment {
  claim succeeds and result >= earliest
  claim result == earliest or any notice in open { result == notice.ends_at() }
  claim every notice in open {
    if notice.hides_nothing() and gives_date_for(notice, comparison) { result >= notice.ends_at() }
  }

  var later = open.filter(notice => notice.ends_at() > earliest)
  if later.is_empty() { return earliest }

  // There may be thousands, so they share a budget. The one that uses it up is waited for, and that
  // outlasts all that are left.
  later.sort_by(notice => notice.ends_at())
  topics = topics_in(comparison, it => {
    if it.kind.is_breaking { topic(it.kind, it.member) } else { none }
  })

  taken = taken_in(comparison)
  var budget = Budget { left: max_waiting_work }
  for notice in reverse later {
    is_awaited = must_wait_for(notice, comparison, topics, taken, edit budget) catch _ { true }
    if is_awaited { return notice.ends_at() }
  }

  earliest
}

// `topics` are those of the comparison's breaking changes, and `taken` is what those take away.
fn must_wait_for(
  notice: Notice,
  comparison: Comparison,
  topics: Set<Topic>,
  taken: Taken,
  edit budget: Budget,
) -> Bool {
  proved require has_breaking_topics(comparison, topics) and taken.has_all_of(comparison)
  claim if succeeds and not result and notice.hides_nothing() {
    not gives_date_for(notice, comparison)
  }

  operations = operations_under(notice.changes.value, it => topics.has(it), edit budget)
  share_a_break(notice.comparison, comparison, operations, edit budget)
    or takes_a_holder(notice.comparison, notice.changes.value, comparison, taken, edit budget)
}

spec fn has_breaking_topics(comparison: Comparison, topics: Set<Topic>) -> Bool {
  every _, findings in comparison.places {
    every it in findings.differences {
      not it.kind.is_breaking or topics.has(topic(it.kind, it.member))
    }
  }
}
