// Helpers that compare the rules about notices with the model's. They need no server, so a test can
// try many more drafts than histories.tests does.
import server/scenarios { day }
import ./comparison { compare }
import ./contradiction { contradicted }
import ./model { Plan }
import ./retirement { Days, Notice, type_source_for }
import ./status { readiness, Status }
import ./tracing { changes_in }

fn notice_of(plan: Plan, days: Days = 30) -> Notice {
  draft = plan.draft.description("Announced")
  comparison = compare(plan.live.description(), draft)
  changes = changes_in(comparison, draft).filter(change => change.breaking)
  Notice {
    draft_id: "d",
    edition: 1,
    message: "Please move on.",
    given_at: Moment.epoch(),
    days,
    comparison: Frozen.of(comparison),
    changes: Frozen.of(changes),
    draft: type_source_for(Frozen.of(draft), changes),
  }
}

// Checks that once these notices have run, the draft is ready just if the model says so.
pub fn check_cover(plan: Plan, given: [Plan]) {
  draft = plan.draft.description("Renamed")
  comparison = compare(plan.live.description(), draft)
  own = given.map(it => notice_of(it))
  status = readiness(comparison, draft, own, own, Moment.epoch() + day * 30)
  is_covered = plan.breaks().is_empty() or plan.is_covered_by(given)
  expect status == if is_covered { Status.ready } else { :needs_notice }
}

// Checks that a notice is named just if the model says that one is contradicted, and is one of
// them.
pub fn check_contradiction(plan: Plan, given: [Plan]) {
  open = List.filled_by(given.size, i => ("{i}", notice_of(given[i])))
  named = contradicted(plan.live.description(), plan.draft.description("Renamed"), open)
  expect (named is not none) == given.any(it => plan.contradicts(it))
  if named?.to_int() is some(i) { expect plan.contradicts(given[i]) }
}

// Checks that a draft whose own notice has run waits for just the others that the model says.
pub fn check_wait(plan: Plan, others: [(Plan, Days)]) {
  own = [notice_of(plan)]
  open = own + others.map(((other, days)) => notice_of(other, days))
  draft = plan.draft.description("Renamed")
  comparison = compare(plan.live.description(), draft)
  status = readiness(comparison, draft, own, open, Moment.epoch() + day * 30)
  for (other, period) in others {
    if period > 30 and plan.loses_what_is_in(other) {
      expect status is :waiting(until) and until >= Moment.epoch() + day * period
    }
  }

  days = others.filter(((other, _)) => plan.waits_for(other)).map(it => it.1).max() else 30
  expect status
    == if days > 30 { Status.waiting(until: Moment.epoch() + day * days) } else { :ready }
}
