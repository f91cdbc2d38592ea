// Topics are a cheap way to rule out most notices. One that has no change on any of a draft's
// topics can't bear on that draft, so its paths needn't be followed.
import ./budget { Budget }
import ./comparison { Comparison }
import ./differences { Difference, Findings, Kind }
import ./tracing { Change }

// What a difference is about, whatever it's from and to.
pub data Topic { kind: Kind, member: Text? }

// To a caller, an input that becomes required is the same change as a new one that's required. And
// an operation that moves is gone from its route, like one that's removed.
pub fn topic(kind: Kind, take member: Text?) -> Topic {
  match kind {
    :input_now_required => Topic { kind: :required_input_added, member }
    :route_changed => Topic { kind: :operation_removed, member }
    else => Topic { kind, member }
  }
}

pub fn topics_at(findings: Findings) -> Set<Topic> {
  claim every it in findings.differences { result.has(topic(it.kind, it.member)) }

  Set.of(findings.differences.map(it => topic(it.kind, it.member)))
}

// Gathers the topic that `topic_of` gives to each difference, if it gives one.
pub fn topics_in(
  comparison: Comparison,
  topic_of: readonly fn(Difference) -> Topic?,
) -> Set<Topic> {
  claim every _, findings in comparison.places {
    every it in findings.differences {
      if topic_of(it) is some(wanted) { result.has(wanted) }
    }
  }

  var topics = Set<Topic>()
  for _, findings in comparison.places {
    for it in findings.differences {
      if topic_of(it) is some(wanted) { topics.add(wanted) }
    }
  }

  topics
}

// The operations that a change on a wanted topic affects. A unit of work is a change, or an
// operation that a wanted one affects.
pub fn operations_under(
  changes: [Change],
  is_wanted: readonly fn(Topic) -> Bool,
  edit budget: Budget,
) -> List<Text> {
  claim if succeeds {
    every change in changes {
      not is_wanted(topic(change.kind, change.member))
        or every it in change.affects { result.has(it.operation) }
    }
  }

  budget.spend(changes.size)
  var operations = Set<Text>()
  for at, change in changes {
    invariant every done in changes[..at] {
      not is_wanted(topic(done.kind, done.member))
        or every it in done.affects { operations.has(it.operation) }
    }

    if not is_wanted(topic(change.kind, change.member)) { continue }
    budget.spend(change.affects.size)
    operations.extend(change.affects.map(it => it.operation))
  }

  operations.keys()
}
