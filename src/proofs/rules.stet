// The rules about the stored data that are proved of every route, and never run. Tracing a large
// draft takes half of the second that a change may last, so it can't be done twice.
part of state

// ## What's saved of a notice

// Every notice shows all of the breaks that it lets through.
spec fn State.is_valid(self) -> Bool {
  every id: Text {
    if @notices.row(id) is some(notice) { notice.hides_nothing() }
  }
}

pub proof fn new_state_is_valid() { claim State {}.is_valid() }

// The notice keeps its own draft, compares it with the live edition, and shows just the breaking
// changes.
fn State.agrees_with_notice(self, notice: Notice) -> Bool {
  draft = @drafts.get(notice.draft_id) else return false
  comparison = compare(@live_description(), draft.description) catch _ { return false }
  changes = changes_in(comparison, draft.description) catch _ { return false }
  notice.edition == @live_number()
    and notice.draft == type_source_for(draft.description, notice.changes.value)
    and notice.comparison.value == comparison
    and notice.changes.value == changes.filter(change => change.breaking)
}

// ## What's saved of a new edition

// The edition lists just what it changes in the live one.
fn State.agrees_with_edition(self, edition: Edition) -> Bool {
  comparison = compare(@live_description(), edition.description) catch _ { return false }
  changes = changes_in(comparison, edition.description) catch _ { return false }
  edition.changes.value == changes
}

// A restored edition keeps its original's order too, which `==` ignores.
spec fn State.copies_any_original(self, edition: Edition) -> Bool {
  if edition.restored_from is some(named) {
    @editions.row(named) is some(original) and identical(edition.description, original.description)
  } else {
    true
  }
}

// ## What a new edition owes to the open notices

// It breaks no operation unless a notice that has run told that operation's callers.
spec fn State.has_warned_of(self, edition: Edition, now: Moment) -> Bool {
  compare(@live_description(), edition.description) returns comparison
    and if edition.draft_id is some(id) {
      has_warned(@notices_of(id), comparison, now)
    } else {
      comparison.is_safe()
    }
}

// If it's breaking, it keeps to the routes and types of a notice that announced all of its breaks.
spec fn State.keeps_to_a_covering_notice(self, edition: Edition) -> Bool {
  compare(@live_description(), edition.description) returns comparison
    and (comparison.is_safe()
      or (edition.draft_id is some(id) and any notice in @notices_of(id) {
        announces_all(notice, comparison) and is_honored(notice, comparison, edition.description)
      }))
}

// It adds no optional input with a type that breaks whoever built to an open notice.
spec fn State.keeps_announced_inputs(self, edition: Edition) -> Bool {
  every id: Text {
    if @notices.row(id) is some(notice) {
      has_inputs_kept(notice, @live_description(), edition.description)
    }
  }
}

// It makes no change before the date that any open notice gives for it.
spec fn State.keeps_announced_dates(self, edition: Edition, now: Moment) -> Bool {
  every id: Text {
    if @notices.row(id) is some(notice) {
      compare(@live_description(), edition.description) returns comparison
        and (now >= notice.ends_at() or not gives_date_for(notice, comparison))
    }
  }
}
