// The stored data, and the rules that every change to it follows.
import error
import server/private_rows { Private }
import server/saved_state { Tx }
import server/store
import ./access { Role, Viewer }
import ./comparison { compare, Comparison }
import ./contradiction { contradicted, has_inputs_kept }
import ./coverage { is_announced }
import ./description { Description }
import ./promises { is_honored }
import ./retirement { draft_to_keep, Notice }
import ./status { has_warned, Status, readiness }
import ./tracing { Change, changes_in }
import ./waiting { gives_date_for }

// An edition either publishes a draft or restores an earlier edition. `changes` are those since the
// edition before.
pub data Edition {
  draft_id: Text?,
  description: Frozen<Description>,
  changes: Frozen<List<Change>>,
  published_at: Moment,
  restored_from: Int? = none,
}

pub type Title = Text where 1 <= it.char_count() <= 200

pub data Draft {
  title: Title,
  revision: Int,  // This goes up with each edit.
  description: Frozen<Description>,

  // The edition that the description is an edit of. Early releases saved none.
  base_edition: Int? = none,
}

pub data NoticeIndexes { draft: store.Index<Text> }

pub NoticeIndexes is store.Indexes<Text, Notice> {
  fn add_keys(edit self, _id: Text, notice: Notice) { @draft.add(notice.draft_id) }
}

pub type State {
  pub editions: store.Table<Int, Edition> = store.Table(),  // by number, from 1
  pub drafts: store.Table<Text, Draft> = store.Table(),
  pub notices: store.Table<Text, Notice, store.InMemory, NoticeIndexes> = store.Table(),

  // The names of the operations that a partner calls, by member id.
  pub registrations: store.Table<Text, Private<Set<Text>>> = store.Table(),
}

pub State is store.Tables

pub const database = saved_state.Database<State>.new()

// The number of the live edition, or 0 if nothing has been published.
pub fn State.live_number(self) -> Int { @editions.size() }

// Before the first edition, there are no operations.
pub fn State.live_description(self) -> Frozen<Description> {
  claim if @editions.row(@editions.size()) is some(last) { identical(result, last.description) }

  @editions.get(@live_number())?.description else Frozen.of(Description { operations: Map() })
}

// Edition 0 is the empty description.
pub fn State.description_of(self, number: Int) -> Frozen<Description>? {
  if number == 0 { return Frozen.of(Description { operations: Map() }) }
  @editions.get(number)?.description
}

// `revision` is the one that the caller last read.
pub fn State.draft_unless_revised(self, id: Str, revision: Int) -> Draft {
  draft = error.found(@drafts.get(id))
  if draft.revision != revision {
    fail error.conflict("The draft is now at revision {draft.revision}.", code: "draft_changed")
  }

  draft
}

// A review is stale once the draft has been revised or another edition has been published. Acting
// on one could quietly undo that edition.
pub fn State.draft_unless_review_is_stale(
  self,
  id: Str,
  revision: Int,
  live_edition: Int,
) -> Draft {
  draft = @draft_unless_revised(id, revision)
  @check_live(live_edition)
  draft
}

pub fn State.check_live(self, live_edition: Int) {
  if live_edition != @live_number() {
    fail error.conflict("The live edition is now {@live_number()}.", code: "edition_changed")
  }
}

// A draft that has no base is never behind.
pub fn State.is_behind(self, draft: Draft) -> Bool {
  draft.base_edition is some(base) and base != @live_number()
}

pub fn State.notices_of(self, draft_id: Str) -> List<Notice> {
  claim every notice in result {
    notice.draft_id == draft_id and any id: Text { @notices.row(id) == notice }
  }

  claim every id: Text {
    if @notices.row(id) is some(notice) and notice.draft_id == draft_id { result.has(notice) }
  }

  claim if @is_valid() {
    every notice in result { notice.hides_nothing() }
  }

  @notices.all_with_key(it => it.draft, draft_id).values()
}

// The id of an open notice that this would contradict, as the next edition.
pub fn State.contradicted_by(self, next: Description) -> Text? {
  claim every id: Text {
    if result is none and @is_valid() and @notices.row(id) is some(notice) {
      has_inputs_kept(notice, @live_description(), next)
    }
  }

  contradicted(@live_description(), next, @notices.all().to_list())
}

// `comparison` is between the live edition and this draft's description.
fn State.readiness_of(
  self,
  draft_id: Str,
  draft: Description,
  comparison: Comparison,
  now: Moment,
) -> Status {
  readiness(comparison, draft, @notices_of(draft_id), @notices.all().values(), now)
}

// A draft's status, and its comparison with the live edition if that was needed to tell.
pub data Standing { status: Status, comparison: Comparison? }

// Reviewing and publishing both ask this, so they agree.
pub fn State.standing_of(self, id: Str, draft: Draft, now: Moment) -> Standing {
  // This comes before comparing, so a draft that's too complex is still told that it's behind.
  if @is_behind(draft) {
    return Standing { status: :behind(@live_number()), comparison: none }
  }

  comparison = compare(@live_description(), draft.description)
  status: Status = match @contradicted_by(draft.description) {
    some(notice_id) => :contradicts_notice(notice_id)
    none => @readiness_of(id, draft.description, comparison, now)
  }

  Standing { status, comparison }
}

// Makes an edition live, closes any draft of it and that draft's notices, and returns its number.
pub fn State.publish(edit self, take edition: Edition) -> Int {
  if edition.draft_id is some(draft_id) {
    @drafts.remove(draft_id)
    for id in @notices.all_with_key(it => it.draft, draft_id).keys() { @notices.remove(id) }
  }

  number = @live_number() + 1
  @editions.insert(number, edition)
  number
}

fn State.is_due(self, edition: Edition, now: Moment) -> Bool {
  // What's too complex to compare isn't known to be safe.
  comparison = compare(@live_description(), edition.description) catch _ { return false }

  // Only a draft can have notices.
  draft_id = edition.draft_id else return not comparison.is_breaking()
  @readiness_of(draft_id, edition.description, comparison, now) is :ready
}

// The edition is its draft as that stood, and is dated now.
fn State.has_draft_of(self, edition: Edition, now: Moment) -> Bool {
  edition.draft_id is some(id)
    and @drafts.get(id) is some(draft)
    and edition.description == draft.description
    and edition.published_at == now
}

// The edition has the description of the earlier one that it names, and is dated now.
fn State.has_original_of(self, edition: Edition, now: Moment) -> Bool {
  edition.draft_id is none
    and edition.restored_from is some(number)
    and number != @editions.size()
    and @editions.get(number) is some(original)
    and edition.description == original.description
    and edition.published_at == now
}

// The rules don't use `is_behind`, so that a slip there can't get past them.
fn State.has_old_base(self, draft_id: Str) -> Bool {
  @drafts.get(draft_id)?.base_edition is some(base) and base != @editions.size()
}

// The edition lists just what it changes in the live one.
fn State.agrees_with_edition(self, edition: Edition) -> Bool {
  comparison = compare(@live_description(), edition.description) catch _ { return false }
  changes = changes_in(comparison, edition.description) catch _ { return false }
  edition.changes.value == changes
}

// The notice keeps its own draft, compares it with the live edition, and shows just the breaking
// changes.
fn State.agrees_with_notice(self, notice: Notice) -> Bool {
  draft = @drafts.get(notice.draft_id) else return false
  comparison = compare(@live_description(), draft.description) catch _ { return false }
  changes = changes_in(comparison, draft.description) catch _ { return false }
  notice.edition == @live_number()
    and notice.draft == draft_to_keep(draft.description, notice.changes.value)
    and notice.comparison.value == comparison
    and notice.changes.value == changes.filter(change => change.breaking)
}

// Every change is proved to keep this true, and nothing checks it as the server runs.
spec fn State.is_valid(self) -> Bool {
  every id: Text {
    if @notices.row(id) is some(notice) { notice.hides_nothing() }
  }
}

pub proof fn new_state_is_valid() { claim State {}.is_valid() }

pub fn State.registered_by(self, viewer: Viewer) -> Set<Text> {
  row = @registrations.get(viewer.id()) else return Set()
  viewer.read(row) else panic("registrations are saved under their owner's id")
}

// The library calls this as a member who has left. Drafts, notices and editions are the team's.
pub fn State.remove_member(edit self, edit tx: Tx, _member_id: Str) {
  @registrations.remove(tx.user_id)
}

pub State is saved_state.Stored {
  keeps_members = true

  fn rules(before: State, after: State, edit tx: Tx) {
    // A new table won't compile until it's listed here.
    State { editions, drafts, notices, registrations } = after

    editions_are_fixed = editions.all_old_rows(before.editions, _ => false)
    kept_editions_are_fixed = tx.keeps_rule("a published edition never changes", editions_are_fixed)
    proved require kept_editions_are_fixed

    only_when_due = editions.all_changes(before.editions, (number, _, added) => {
      if added is some(edition) {
        number == before.live_number() + 1 and before.is_due(edition, tx.now)
      } else {
        true
      }
    })

    kept_only_when_due =
      tx.keeps_rule("a breaking change waits for its notice period", only_when_due)
    proved require kept_only_when_due

    none_contradict = editions.all_changes(before.editions, (_, _, added) => {
      not (added is some(edition) and before.contradicted_by(edition.description) is not none)
    })

    kept_none_contradict = tx.keeps_rule("no edition contradicts an open notice", none_contradict)
    proved require kept_none_contradict

    from_drafts = editions.all_changes(before.editions, (_, _, added) => {
      if added is some(edition) and edition.restored_from is none {
        before.has_draft_of(edition, tx.now)
      } else {
        true
      }
    })

    kept_from_drafts = tx.keeps_rule("a new edition is its draft, dated now", from_drafts)
    proved require kept_from_drafts

    from_originals = editions.all_changes(before.editions, (_, _, added) => {
      if added is some(edition) and edition.restored_from is not none {
        before.has_original_of(edition, tx.now)
      } else {
        true
      }
    })

    kept_from_originals =
      tx.keeps_rule("a restored edition is the one that it names, dated now", from_originals)
    proved require kept_from_originals

    notices_are_fixed = notices.all_changes(before.notices, (_, old_notice, new_notice) => {
      if new_notice is some(notice) {
        old_notice is none and notice.given_at == tx.now
      } else {
        true
      }
    })

    kept_notices_are_fixed =
      tx.keeps_rule("a notice is never backdated or edited", notices_are_fixed)
    proved require kept_notices_are_fixed

    none_behind = editions.all_new_values(
      before.editions,
      edition => edition.draft_id,
      draft_id => not (draft_id is some(id) and before.has_old_base(id)),
    )
      and notices.all_new_values(
        before.notices,
        notice => notice.draft_id,
        id => not before.has_old_base(id),
      )
    kept_none_behind =
      tx.keeps_rule("a draft that's behind isn't published or announced", none_behind)
    proved require kept_none_behind

    // The router admits each role before a handler runs, which a proof can't see.
    is_maintainer = tx.role >= Role.maintainer.rank
    only_maintainers = editions.all_changes(before.editions, (_, _, _) => is_maintainer)
      and notices.all_changes(before.notices, (_, _, _) => is_maintainer)
    tx.guard_rule("only maintainers publish editions and notices", only_maintainers)

    only_engineers = drafts.all_changes(before.drafts, (_, _, _) => tx.role >= Role.engineer.rank)
    tx.guard_rule("only staff change drafts", only_engineers)

    by_another_admin =
      tx.members.new_roles().all(it => tx.role >= Role.admin.rank and it.id != tx.user_id)
    tx.guard_rule("a role is only set by an admin, for someone else", by_another_admin)

    only_own = registrations.all_changes(before.registrations, (id, _, _) => id == tx.user_id)
      and registrations.all_new_values(
        before.registrations,
        row => row.owner,
        id => id == tx.user_id,
      )
    kept_only_own = tx.keeps_rule("a partner changes only their own registrations", only_own)
    proved require kept_only_own

    tx.guard_rule(
      "there are at most 200 drafts",
      drafts.size() <= 200,
      message: "There are too many drafts. Publish or discard one first.",
    )

    few_notices = notices.all_new_values(
      before.notices,
      notice => notice.draft_id,
      id => notices.count_by(it => it.draft, id) <= 10,
    )
    tx.guard_rule(
      "a draft has at most 10 notices",
      few_notices,
      message: "This draft has too many notices. Withdraw one first.",
    )

    // These are proved, and never run. Tracing a large draft takes half of the second that a change
    // may last, so it can't be done twice.
    if not tx.skips_proof {
      proved require every number: Int {
        if editions.row(number) is some(edition) and before.editions.row(number) is none {
          before.agrees_with_edition(edition)
        }
      }

      proved require every id: Text {
        if notices.row(id) is some(notice) and before.notices.row(id) is none {
          before.agrees_with_notice(notice)
        }
      }

      // A restored edition keeps its original's order too, which `==` ignores.
      proved require every number: Int {
        if editions.row(number) is some(edition)
            and before.editions.row(number) is none
            and edition.restored_from is some(named) {
          before.editions.row(named) is some(original)
            and identical(edition.description, original.description)
        }
      }

      // No edition breaks an operation unless a notice that has run told that operation's callers.
      proved require if before.is_valid() { after.is_valid() }
      proved require every number: Int {
        if before.is_valid()
            and editions.row(number) is some(edition)
            and before.editions.row(number) is none {
          compare(before.live_description(), edition.description) returns comparison
            and if edition.draft_id is some(id) {
              has_warned(before.notices_of(id), comparison, tx.now)
            } else {
              comparison.is_safe()
            }
        }
      }

      // A breaking edition keeps to the types of a notice that announced all of its breaks.
      proved require every number: Int {
        if editions.row(number) is some(edition) and before.editions.row(number) is none {
          compare(before.live_description(), edition.description) returns comparison
            and (comparison.is_safe()
              or (edition.draft_id is some(id) and any notice in before.notices_of(id) {
                is_announced(notice.comparison, comparison, notice.draft is not none)
                  and is_honored(notice, comparison, edition.description)
              }))
        }
      }

      // No edition adds an optional input with a type that breaks whoever built to an open notice.
      proved require every number: Int, id: Text {
        if before.is_valid()
            and editions.row(number) is some(edition)
            and before.editions.row(number) is none
            and before.notices.row(id) is some(notice) {
          has_inputs_kept(notice, before.live_description(), edition.description)
        }
      }

      // No change is published before the date that any open notice gives for it.
      proved require every number: Int, id: Text {
        if before.is_valid()
            and editions.row(number) is some(edition)
            and before.editions.row(number) is none
            and before.notices.row(id) is some(notice) {
          compare(before.live_description(), edition.description) returns comparison
            and (tx.now >= notice.ends_at() or not gives_date_for(notice, comparison))
        }
      }
    }
  }
}
