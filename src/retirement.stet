// Retirement notices, which announce a draft's breaking changes, and when they let it be published.
import ./budget { Budget }
import ./comparison { Comparison, Trail }
import ./coverage { covers, is_announced }
import ./description { Definition, Description, Name }
import ./differences { Difference, Topic, topic }
import ./holders { Taken, taken_in, takes_a_holder, takes_holder_at }
import ./overlap {
  breaking_topics, has_breaking_topics, operations_under, share_a_break, shares_at,
}
import ./promises { keeps_promises, keeps_routes, keeps_types, moves_alike }
import ./tracing { Change, shows }

pub const max_days = 3_650

// For telling which other notices a draft waits for. A publication does this twice in its second.
const max_work = 1_000_000

pub type Days = Int where 1 <= it <= max_days
pub type Message = Text where 1 <= it.char_count() <= 10_000

// A notice keeps what the draft would have changed when it was given, and doesn't follow later
// revisions. `changes` has just the breaking ones. The public is shown those and the types that
// they lead to, and nothing else of the draft.
pub data Notice {
  draft_id: Text,
  edition: Int,  // the one that was live
  message: Message,
  given_at: Moment,
  days: Days,
  comparison: Frozen<Comparison>,
  changes: Frozen<List<Change>>,

  // See `draft_to_keep`. Early releases saved none, so their notices promise no types.
  draft: Frozen<Description>? = none,
}

// A notice needs its draft, as that stood, only to look up the new types in its changes.
pub fn draft_to_keep(draft: Frozen<Description>, changes: [Change]) -> Frozen<Description> {
  has_new_types = changes.any(change => change.new_type is not none)
  if has_new_types { draft } else { Frozen.of(Description { operations: Map() }) }
}

pub fn Notice.ends_at(self) -> Moment { @given_at + 24h * @days }

// The types that are shown beside these of its changes.
pub fn Notice.types_for(self, changes: [Change]) -> Map<Name, Definition>? {
  (try @draft).excerpt(changes.filter_map(change => change.new_type))
}

// Whether the draft is known to keep to the routes and the types that this notice showed.
fn Notice.is_kept_by(self, comparison: Comparison, draft: Description) -> Bool {
  claim succeeds
  claim if result { @is_honored(comparison, draft) }

  if not keeps_routes(@comparison, comparison) { return false }
  promised = @draft else return true
  keeps_promises(@comparison, promised, comparison, draft) catch _ { false }
}

// Whatever its comparison lets through is among the changes that partners read.
pub spec fn Notice.hides_nothing(self) -> Bool {
  opaque
  every operation: Text, trail: Trail {
    every difference in @comparison.differences_at(operation, trail.members) {
      not difference.kind.is_breaking or shows(@changes.value, operation, difference)
    }
  }
}

// Whatever breaks an operation, at any depth, is shown for that operation by a notice that has run.
// An input that becomes required may have been shown as a new one.
pub spec fn has_warned(notices: [Notice], comparison: Comparison, now: Moment) -> Bool {
  opaque
  every operation: Text, trail: Trail {
    every difference in comparison.differences_at(operation, trail.members) {
      not difference.kind.is_breaking or any notice in notices {
        (shows(notice.changes.value, operation, difference)
            or (difference.kind == :input_now_required
              and shows(notice.changes.value, operation, Difference {
                ..difference,
                kind: :required_input_added,
              })))
          and now >= notice.given_at + 24h * notice.days
      }
    }
  }
}

// Whoever built to the routes and the types that it showed isn't broken by the changes that they
// were shown for.
pub spec fn Notice.is_honored(self, comparison: Comparison, draft: Description) -> Bool {
  opaque
  moves_alike(@comparison, comparison)
    and if @draft is some(promised) {
      keeps_types(@comparison, promised, comparison, draft)
    } else {
      true
    }
}

// It announces one of these breaking changes, by at least one same operation and path, or a removal
// whose holder they take.
pub spec fn Notice.gives_date_for(self, comparison: Comparison) -> Bool {
  opaque
  any operation: Text {
    shares_at(@comparison, comparison, operation)
      or takes_holder_at(@comparison, comparison, operation)
  }
}

pub type Readiness = ready | needs_notice | waiting(until: Moment)

// `notices` are the draft's own, oldest first. One of them has to cover all of its breaking
// changes. And all of them have to have run, since partners may have planned for the date on any
// one. So has any of the `open` notices, of all drafts, that announces one of those changes, or
// a removal from something that they take away.
pub fn readiness(
  comparison: Comparison,
  draft: Description,
  notices: [Notice],
  open: [Notice],
  now: Moment,
) -> Readiness {
  // No notice can leave its draft without a status.
  claim succeeds
  claim if comparison.is_safe() { result == :ready }

  // Nobody's calls break unannounced, or before a date that they were given.
  claim if result == :ready and not comparison.is_safe() {
    (any notice in notices {
      is_announced(notice.comparison, comparison, notice.draft is not none)
    }) and every notice in notices { now >= notice.given_at + 24h * notice.days }
  }

  claim if result == :ready and (every notice in notices { notice.hides_nothing() }) {
    has_warned(notices, comparison, now)
  }

  // The draft keeps to the routes and types in a notice that covers it, and in every later one.
  claim if result == :ready and not comparison.is_safe() {
    any i in 0..notices.size {
      is_announced(notices[i].comparison, comparison, notices[i].draft is not none)
        and every j in i..notices.size { notices[j].is_honored(comparison, draft) }
    }
  }

  // No change is published before the date that any open notice gives for it.
  claim if result == :ready {
    every notice in open {
      if notice.hides_nothing() and notice.gives_date_for(comparison) {
        now >= notice.given_at + 24h * notice.days
      }
    }
  }

  // A draft is never sent back for a notice that it already has, if that one can be checked and
  // the draft keeps to its notices' routes and types.
  claim if result == :needs_notice
      and (every notice in notices { notice.is_kept_by(comparison, draft) }) {
    every notice in notices {
      if covers(notice.comparison, comparison, notice.draft is not none) returns _ {
        not is_announced(notice.comparison, comparison, notice.draft is not none)
      }
    }
  }

  // And a draft never waits for longer than some notice says.
  claim if result is :waiting(until) {
    now < until
      and ((any notice in notices { until == notice.ends_at() })
        or any notice in open { until == notice.ends_at() })
  }

  if not comparison.is_breaking() { return :ready }
  last = notices.max_by(notice => notice.ends_at()) else return :needs_notice

  // Start with the newest, since a publication may have no time for ten that are hard to check.
  for at, notice in reverse notices {
    invariant every j in at..notices.size { notices[j].is_honored(comparison, draft) }

    // Partners build to the newest route or type that they see, so no older notice can overrule it.
    if not notice.is_kept_by(comparison, draft) { break }

    // One that's too much work to check doesn't count. A new one always can be checked.
    is_covered = covers(notice.comparison, comparison, notice.draft is not none) catch _ { false }
    if is_covered {
      until = last_date_for(comparison, open, max(now, last.ends_at()))
      return if now < until { :waiting(until) } else { :ready }
    }
  }

  :needs_notice
}

// The last date that a notice gives for any of these breaking changes, or `earliest` if that's
// later.
fn last_date_for(comparison: Comparison, open: [Notice], earliest: Moment) -> Moment {
  claim succeeds and result >= earliest
  claim result == earliest or any notice in open { result == notice.ends_at() }
  claim every notice in open {
    if notice.hides_nothing() and notice.gives_date_for(comparison) { result >= notice.ends_at() }
  }

  var later = open.filter(notice => notice.ends_at() > earliest)
  if later.is_empty() { return earliest }

  // There may be thousands, so they share a budget. The one that uses it up is waited for, and that
  // outlasts all that are left.
  later.sort_by(notice => notice.ends_at())
  (topics, taken) = (breaking_topics(comparison), taken_in(comparison))
  var budget = Budget { left: max_work }
  for notice in reverse later {
    is_awaited = notice.holds_back(comparison, topics, taken, edit budget) catch _ { true }
    if is_awaited { return notice.ends_at() }
  }

  earliest
}

// `topics` are those of the comparison's breaking changes, and `taken` is what those take away.
fn Notice.holds_back(
  self,
  comparison: Comparison,
  topics: Set<Topic>,
  taken: Taken,
  edit budget: Budget,
) -> Bool {
  proved require has_breaking_topics(comparison, topics) and taken.has_all_of(comparison)
  claim if succeeds and not result and @hides_nothing() { not @gives_date_for(comparison) }

  operations = operations_under(@changes.value, topics, edit budget)
  share_a_break(@comparison, comparison, operations, edit budget)
    or takes_a_holder(@comparison, @changes.value, comparison, taken, edit budget)
}
