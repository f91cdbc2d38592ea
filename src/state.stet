// The stored data, and the rules that every change to it follows.
import server/saved_state { Tx }
import server/store
import ./description { Description }

pub data Edition { description: Frozen<Description>, published_at: Moment }

pub type State {
  pub editions: store.Table<Int, Edition> = store.Table(),  // by number, from 1
}

pub State is store.Tables

pub const database = saved_state.Database<State>.new()

// The number of the live edition, or 0 if nothing has been published.
pub fn State.live_number(self) -> Int { @editions.size() }

pub State is saved_state.Stored {
  keeps_members = true

  fn rules(before: State, after: State, edit tx: Tx) {
    State { editions } = after  // A new table won't compile until it's listed here.

    editions_are_fixed = editions.all_old_rows(before.editions, _ => false)
    tx.guard_rule("a published edition never changes", editions_are_fixed)
  }
}
