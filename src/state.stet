// The stored data, and the rules that every change to it follows.
import error
import server/saved_state { Tx }
import server/store
import ./access { Role }
import ./description { Description }
import ./tracing { Change }

// `changes` are those since the edition before.
pub data Edition {
  description: Frozen<Description>,
  changes: Frozen<List<Change>>,
  published_at: Moment,
}

pub type Title = Text where 1 <= it.char_count() <= 200

// `revision` goes up with each edit.
pub data Draft { title: Title, revision: Int, description: Frozen<Description> }

pub type State {
  pub editions: store.Table<Int, Edition> = store.Table(),  // by number, from 1
  pub drafts: store.Table<Text, Draft> = store.Table(),
}

pub State is store.Tables

pub const database = saved_state.Database<State>.new()

// The number of the live edition, or 0 if nothing has been published.
pub fn State.live_number(self) -> Int { @editions.size() }

// Before the first edition, there are no operations.
pub fn State.live_description(self) -> Frozen<Description> {
  @editions.get(@live_number())?.description else Frozen.of(Description { operations: Map() })
}

// Returns a draft, unless it has been revised since the caller read it.
pub fn State.draft_at(self, id: Str, revision: Int) -> Draft {
  draft = error.found(@drafts.get(id))
  if draft.revision != revision {
    fail error.conflict("The draft is now at revision {draft.revision}.", code: "draft_changed")
  }

  draft
}

pub State is saved_state.Stored {
  keeps_members = true

  fn rules(before: State, after: State, edit tx: Tx) {
    State { editions, drafts } = after  // A new table won't compile until it's listed here.

    editions_are_fixed = editions.all_old_rows(before.editions, _ => false)
    tx.guard_rule("a published edition never changes", editions_are_fixed)

    only_maintainers =
      editions.all_changes(before.editions, (_, _, _) => tx.role >= Role.maintainer.rank)
    tx.guard_rule("only maintainers publish", only_maintainers)

    only_engineers = drafts.all_changes(before.drafts, (_, _, _) => tx.role >= Role.engineer.rank)
    tx.guard_rule("only staff change drafts", only_engineers)

    tx.guard_rule(
      "there are at most 200 drafts",
      drafts.size() <= 200,
      message: "There are too many drafts. Publish or discard one first.",
    )
  }
}
