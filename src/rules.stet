// The rules that run at every change to the stored data, by subject. A `keeps_rule` is also proved
// of every route, and a `guard_rule` is only run. proofs/rules.stet has those that are only proved.
part of state

inline fn all_new_editions(before: State, after: State, rule: fn(Edition) -> Bool) -> Bool {
  after.editions.all_changes(before.editions, (_, _, added) => {
    if added is some(edition) { rule(edition) } else { true }
  })
}

// ## Editions

fn check_editions(before: State, after: State, edit tx: Tx) {
  unedited = after.editions.all_old_rows(before.editions, _ => false)
  kept_unedited = tx.keeps_rule("a published edition never changes", unedited)
  proved require kept_unedited

  in_order = after.editions.all_changes(before.editions, (number, _, added) => {
    added is none or number == before.live_number() + 1
  })

  kept_in_order = tx.keeps_rule("a new edition has the next number", in_order)
  proved require kept_in_order

  from_drafts = all_new_editions(before, after, edition => {
    edition.restored_from is not none or before.has_draft_of(edition, tx.now)
  })

  kept_from_drafts = tx.keeps_rule("a new edition is its draft, dated now", from_drafts)
  proved require kept_from_drafts

  from_originals = all_new_editions(before, after, edition => {
    edition.restored_from is none or before.has_original_of(edition, tx.now)
  })

  kept_from_originals =
    tx.keeps_rule("a restored edition is the one that it names, dated now", from_originals)
  proved require kept_from_originals
}

// The edition is its draft as that stood, and is dated now.
fn State.has_draft_of(self, edition: Edition, now: Moment) -> Bool {
  edition.draft_id is some(id)
    and @drafts.get(id) is some(draft)
    and edition.description == draft.description
    and edition.published_at == now
}

// The edition has the description of the earlier one that it names, and is dated now.
fn State.has_original_of(self, edition: Edition, now: Moment) -> Bool {
  edition.draft_id is none
    and edition.restored_from is some(number)
    and number != @editions.size()
    and @editions.get(number) is some(original)
    and edition.description == original.description
    and edition.published_at == now
}

// ## Notices

fn check_notices(before: State, after: State, edit tx: Tx) {
  unedited = after.notices.all_changes(before.notices, (_, old_notice, new_notice) => {
    if new_notice is some(notice) { old_notice is none and notice.given_at == tx.now } else { true }
  })

  kept_unedited = tx.keeps_rule("a notice is never backdated or edited", unedited)
  proved require kept_unedited

  drafts_are_due = all_new_editions(before, after, edition => {
    if edition.draft_id is some(id) { before.is_due(id, edition.description, tx.now) } else { true }
  })

  kept_drafts_are_due =
    tx.keeps_rule("a breaking change waits for its notice period", drafts_are_due)
  proved require kept_drafts_are_due

  // Only a draft can have notices.
  restores_are_safe = all_new_editions(before, after, edition => {
    edition.draft_id is not none or before.is_safe_to_publish(edition.description)
  })

  kept_restores_are_safe = tx.keeps_rule("a restored edition breaks nothing", restores_are_safe)
  proved require kept_restores_are_safe

  none_contradict =
    all_new_editions(before, after, edition => before.contradicted_by(edition.description) is none)
  kept_none_contradict = tx.keeps_rule("no edition contradicts an open notice", none_contradict)
  proved require kept_none_contradict
}

// What's too complex to compare isn't known to be due, or to be safe.
fn State.is_due(self, draft_id: Str, next: Description, now: Moment) -> Bool {
  comparison = compare(@live_description(), next) catch _ { return false }
  @readiness_of(draft_id, next, comparison, now) is :ready
}

fn State.is_safe_to_publish(self, next: Description) -> Bool {
  comparison = compare(@live_description(), next) catch _ { return false }
  not comparison.is_breaking()
}

// ## Bases

fn check_bases(before: State, after: State, edit tx: Tx) {
  none_published = after.editions.all_new_values(
    before.editions,
    edition => edition.draft_id,
    draft_id => not (draft_id is some(id) and before.has_old_base(id)),
  )
  none_announced = after.notices.all_new_values(
    before.notices,
    notice => notice.draft_id,
    id => not before.has_old_base(id),
  )
  none_behind = none_published and none_announced
  kept_none_behind =
    tx.keeps_rule("a draft that's behind isn't published or announced", none_behind)
  proved require kept_none_behind
}

// The rules don't use `is_behind`, so that a slip there can't get past them.
fn State.has_old_base(self, draft_id: Str) -> Bool {
  @drafts.get(draft_id)?.base_edition is some(base) and base != @editions.size()
}

// ## Who may change what

// The router admits each role before a handler runs. A proof can't see that, so the rules about
// roles are only run.
fn check_access(before: State, after: State, edit tx: Tx) {
  // A new table won't compile until it's listed here.
  State { editions, drafts, notices, registrations } = after

  is_maintainer = tx.role >= Role.maintainer.rank
  only_maintainers = editions.all_changes(before.editions, (_, _, _) => is_maintainer)
    and notices.all_changes(before.notices, (_, _, _) => is_maintainer)
  tx.guard_rule("only maintainers publish editions and notices", only_maintainers)

  only_engineers = drafts.all_changes(before.drafts, (_, _, _) => tx.role >= Role.engineer.rank)
  tx.guard_rule("only staff change drafts", only_engineers)

  by_another_admin =
    tx.members.new_roles().all(it => tx.role >= Role.admin.rank and it.id != tx.user_id)
  tx.guard_rule("a role is only set by an admin, for someone else", by_another_admin)

  only_own = registrations.all_changes(before.registrations, (id, _, _) => id == tx.user_id)
    and registrations.all_new_values(before.registrations, row => row.owner, id => id == tx.user_id)
  kept_only_own = tx.keeps_rule("a partner changes only their own registrations", only_own)
  proved require kept_only_own
}

// ## Quotas

// The routes don't test these, so the client gets the message.
fn check_quotas(before: State, after: State, edit tx: Tx) {
  tx.guard_rule(
    "there are at most 200 drafts",
    after.drafts.size() <= 200,
    message: "There are too many drafts. Publish or discard one first.",
  )

  few_notices = after.notices.all_new_values(
    before.notices,
    notice => notice.draft_id,
    id => after.notices.count_by(it => it.draft, id) <= 10,
  )
  tx.guard_rule(
    "a draft has at most 10 notices",
    few_notices,
    message: "This draft has too many notices. Withdraw one first.",
  )
}
