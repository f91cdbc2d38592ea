// Decides whether a draft can be published. It asks coverage.stet whether the draft's breaks were
// announced, promises.stet whether it keeps to what its notices showed, and waiting.stet how long
// other notices make it wait.
import error
import ./comparison { Comparison }
import ./coverage { covers, is_announced }
import ./description { Description, Trail }
import ./differences { Difference }
import ./promises { is_honored, keeps_promises }
import ./retirement { Notice }
import ./tracing { shows }
import ./waiting { gives_date_for, last_date_for }

// A draft has the first of these that applies.
pub type Status =
  | behind(live_edition: Int)
  | contradicts_notice(notice_id: Text)
  | needs_notice
  | waiting(until: Moment)
  | ready

// What a review calls it, which is also the code of a refusal to publish.
pub fn Status.code(self) -> error.Sentence {
  match self {
    :behind(_) => "behind"
    :contradicts_notice(_) => "contradicts_notice"
    :needs_notice => "needs_notice"
    :waiting(_) => "waiting"
    :ready => "ready"
  }
}

// The 409 that says what stands in the way.
pub fn Status.refusal(self) -> error.Error {
  reason: error.Sentence = match self {
    :behind(live_edition) => "Merge edition {live_edition} into this draft first."

    // The server made the id, and it's public, so it's safe in a reply and in the log.
    :contradicts_notice(id) =>
      error.any_text("An optional input has to keep to its type in notice {id}.")
    :needs_notice => "Give notice of this draft's breaking changes."
    :waiting(until) => "A notice runs until {until}."
    :ready => panic("a draft that's ready isn't refused")
  }

  error.conflict(reason, code: @code())
}

// The status of a draft that isn't behind and contradicts no notice.
//
// `notices` are the draft's own, oldest first. One of them has to cover all of its breaking
// changes. And all of them have to have run, since partners may have planned for the date on any
// one. So has any of the `open` notices, of all drafts, that announces one of those changes, or
// a removal from something that they take away.
pub fn readiness(
  comparison: Comparison,
  draft: Description,
  notices: [Notice],
  open: [Notice],
  now: Moment,
) -> Status {
  // No notice can leave its draft without a status.
  claim succeeds and result is :needs_notice | :waiting(_) | :ready
  claim if comparison.is_safe() { result == :ready }

  // Nobody's calls break unannounced, or before a date that they were given.
  claim if result == :ready and not comparison.is_safe() {
    (any notice in notices { announces_all(notice, comparison) })
      and every notice in notices { now >= notice.given_at + 24h * notice.days }
  }

  claim if result == :ready and (every notice in notices { notice.hides_nothing() }) {
    has_warned(notices, comparison, now)
  }

  // The draft keeps to the routes and types in a notice that covers it, and in every later one.
  claim if result == :ready and not comparison.is_safe() {
    any i in 0..notices.size {
      announces_all(notices[i], comparison)
        and every j in i..notices.size { is_honored(notices[j], comparison, draft) }
    }
  }

  // No change is published before the date that any open notice gives for it.
  claim if result == :ready {
    every notice in open {
      if notice.hides_nothing() and gives_date_for(notice, comparison) {
        now >= notice.given_at + 24h * notice.days
      }
    }
  }

  // A draft is never sent back for a notice that it already has, if that one can be checked and
  // the draft keeps to its notices' routes and types.
  claim if result == :needs_notice
      and (every notice in notices { keeps_promises(notice, comparison, draft) }) {
    every notice in notices {
      if covers(notice.comparison, comparison, notice.shows_types()) returns _ {
        not announces_all(notice, comparison)
      }
    }
  }

  // And a draft never waits for longer than some notice says.
  claim if result is :waiting(until) {
    now < until
      and ((any notice in notices { until == notice.ends_at() })
        or any notice in open { until == notice.ends_at() })
  }

  if not comparison.is_breaking() { return :ready }
  last = notices.max_by(notice => notice.ends_at()) else return :needs_notice

  // Start with the newest, since a publication may have no time for ten that are hard to check.
  for at, notice in reverse notices {
    invariant every j in at..notices.size { is_honored(notices[j], comparison, draft) }

    // Partners build to the newest route or type that they see, so no older notice can overrule it.
    if not keeps_promises(notice, comparison, draft) { break }

    // One that's too much work to check doesn't count. A new one always can be checked.
    is_covered = covers(notice.comparison, comparison, notice.shows_types()) catch _ { false }
    if is_covered {
      until = last_date_for(comparison, open, max(now, last.ends_at()))
      return if now < until { :waiting(until) } else { :ready }
    }
  }

  :needs_notice
}

// The notice announced each of these breaks, on every path. This doesn't use `shows_types`, so that
// a slip there can't get past the claims.
pub spec fn announces_all(notice: Notice, comparison: Comparison) -> Bool {
  is_announced(notice.comparison, comparison, shows_types: notice.draft is not none)
}

// Whatever breaks an operation, at any depth, is shown for that operation by a notice that has run.
// An input that becomes required may have been shown as a new one.
pub spec fn has_warned(notices: [Notice], comparison: Comparison, now: Moment) -> Bool {
  opaque
  every operation: Text, trail: Trail {
    every difference in comparison.differences_at(operation, trail.members) {
      not difference.kind.is_breaking or any notice in notices {
        (shows(notice.changes.value, operation, difference)
            or (difference.kind == :input_now_required
              and shows(notice.changes.value, operation, Difference {
                ..difference,
                kind: :required_input_added,
              })))
          and now >= notice.given_at + 24h * notice.days
      }
    }
  }
}
