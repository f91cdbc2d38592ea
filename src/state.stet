// The stored data. Every change to it follows `State.rules`, at the end of this file.
part rules, proofs/rules

import error
import server/private_rows { Private }
import server/saved_state { Tx }
import server/store
import ./access { Role, Viewer }
import ./comparison { compare, Comparison }
import ./contradiction { contradicted, has_inputs_kept }
import ./description { Description }
import ./promises { is_honored }
import ./retirement { Notice, type_source_for }
import ./status { announces_all, has_warned, readiness, Status }
import ./tracing { Change, changes_in }
import ./waiting { gives_date_for }

// An edition either publishes a draft or restores an earlier edition. `changes` are those since the
// edition before.
pub data Edition {
  draft_id: Text?,
  description: Frozen<Description>,
  changes: Frozen<List<Change>>,
  published_at: Moment,
  restored_from: Int? = none,
}

pub type Title = Text where 1 <= it.char_count() <= 200

pub data Draft {
  title: Title,
  revision: Int,  // This goes up with each edit.
  description: Frozen<Description>,

  // The edition that the description is an edit of. Early releases saved none.
  base_edition: Int? = none,
}

pub data NoticeIndexes { draft: store.Index<Text> }

pub NoticeIndexes is store.Indexes<Text, Notice> {
  fn add_keys(edit self, _id: Text, notice: Notice) { @draft.add(notice.draft_id) }
}

pub type State {
  pub editions: store.Table<Int, Edition> = store.Table(),  // by number, from 1
  pub drafts: store.Table<Text, Draft> = store.Table(),
  pub notices: store.Table<Text, Notice, store.InMemory, NoticeIndexes> = store.Table(),

  // The names of the operations that a partner calls, by member id.
  pub registrations: store.Table<Text, Private<Set<Text>>> = store.Table(),
}

pub State is store.Tables

pub const database = saved_state.Database<State>.new()

// The number of the live edition, or 0 if nothing has been published.
pub fn State.live_number(self) -> Int { @editions.size() }

pub fn State.live_description(self) -> Frozen<Description> {
  claim if @editions.row(@editions.size()) is some(last) { identical(result, last.description) }

  // Editions have no gaps, but a proof can't assume that, and a panic here would weaken its claims.
  @description_of(@live_number()) else Frozen.of(Description.empty())
}

// Edition 0 is the empty description, which is live until the first is published.
pub fn State.description_of(self, number: Int) -> Frozen<Description>? {
  if number == 0 { return Frozen.of(Description.empty()) }
  @editions.get(number)?.description
}

// `revision` is the one that the caller last read.
pub fn State.draft_unless_revised(self, id: Str, revision: Int) -> Draft {
  draft = error.found(@drafts.get(id))
  if draft.revision != revision {
    fail error.conflict("The draft is now at revision {draft.revision}.", code: "draft_changed")
  }

  draft
}

// A review is stale once the draft has been revised or another edition has been published. Acting
// on one could quietly undo that edition.
pub fn State.draft_unless_review_is_stale(
  self,
  id: Str,
  revision: Int,
  live_edition: Int,
) -> Draft {
  draft = @draft_unless_revised(id, revision)
  @check_live(live_edition)
  draft
}

pub fn State.check_live(self, live_edition: Int) {
  if live_edition != @live_number() {
    fail error.conflict("The live edition is now {@live_number()}.", code: "edition_changed")
  }
}

// A draft that has no base is never behind.
pub fn State.is_behind(self, draft: Draft) -> Bool {
  draft.base_edition is some(base) and base != @live_number()
}

pub fn State.notices_of(self, draft_id: Str) -> List<Notice> {
  claim every notice in result {
    notice.draft_id == draft_id and any id: Text { @notices.row(id) == notice }
  }

  claim every id: Text {
    if @notices.row(id) is some(notice) and notice.draft_id == draft_id { result.has(notice) }
  }

  claim if @is_valid() {
    every notice in result { notice.hides_nothing() }
  }

  @notices.all_with_key(it => it.draft, draft_id).values()
}

// The id of an open notice that this would contradict, as the next edition.
pub fn State.contradicted_by(self, next: Description) -> Text? {
  claim every id: Text {
    if result is none and @is_valid() and @notices.row(id) is some(notice) {
      has_inputs_kept(notice, @live_description(), next)
    }
  }

  contradicted(@live_description(), next, @notices.all().to_list())
}

// `comparison` is between the live edition and this draft's description.
fn State.readiness_of(
  self,
  draft_id: Str,
  draft: Description,
  comparison: Comparison,
  now: Moment,
) -> Status {
  readiness(comparison, draft, @notices_of(draft_id), @notices.all().values(), now)
}

// A draft's status, and its comparison with the live edition if that was needed to tell.
pub data Standing { status: Status, comparison: Comparison? }

// Reviewing and publishing both ask this, so they agree.
pub fn State.standing_of(self, id: Str, draft: Draft, now: Moment) -> Standing {
  // This comes before comparing, so a draft that's too complex is still told that it's behind.
  if @is_behind(draft) {
    return Standing { status: :behind(@live_number()), comparison: none }
  }

  comparison = compare(@live_description(), draft.description)
  status: Status = match @contradicted_by(draft.description) {
    some(notice_id) => :contradicts_notice(notice_id)
    none => @readiness_of(id, draft.description, comparison, now)
  }

  Standing { status, comparison }
}

// Makes an edition live, closes any draft of it and that draft's notices, and returns its number.
pub fn State.publish(edit self, take edition: Edition) -> Int {
  if edition.draft_id is some(draft_id) {
    @drafts.remove(draft_id)
    for id in @notices.all_with_key(it => it.draft, draft_id).keys() { @notices.remove(id) }
  }

  number = @live_number() + 1
  @editions.insert(number, edition)
  number
}

pub fn State.registered_by(self, viewer: Viewer) -> Set<Text> {
  row = @registrations.get(viewer.id()) else return Set()
  viewer.read(row) else panic("registrations are saved under their owner's id")
}

// The library calls this as a member who has left. Drafts, notices and editions are the team's.
pub fn State.remove_member(edit self, edit tx: Tx, _member_id: Str) {
  @registrations.remove(tx.user_id)
}

pub State is saved_state.Stored {
  keeps_members = true

  fn rules(before: State, after: State, edit tx: Tx) {
    // These run at every change, and are in rules.stet.
    check_editions(before, after, edit tx)
    check_notices(before, after, edit tx)
    check_bases(before, after, edit tx)
    check_access(before, after, edit tx)
    check_quotas(before, after, edit tx)

    // These are proved and never run, and are in proofs/rules.stet.
    if not tx.skips_proof {
      proved require if before.is_valid() { after.is_valid() }
      proved require every id: Text {
        if after.notices.row(id) is some(notice) and before.notices.row(id) is none {
          before.agrees_with_notice(notice)
        }
      }

      proved require every number: Int {
        if after.editions.row(number) is some(edition) and before.editions.row(number) is none {
          before.agrees_with_edition(edition)
            and before.copies_any_original(edition)
            and before.keeps_to_a_covering_notice(edition)
            and (not before.is_valid()
              or (before.has_warned_of(edition, tx.now)
                and before.keeps_announced_inputs(edition)
                and before.keeps_announced_dates(edition, tx.now)))
        }
      }
    }
  }
}
