// Retirement notices, which announce a draft's breaking changes.
import ./comparison { Comparison }
import ./tracing { Change }

pub const max_days = 3_650

pub type Days = Int where 1 <= it <= max_days
pub type Message = Text where 1 <= it.char_count() <= 10_000

// A notice keeps what the draft would have changed when it was given, and doesn't follow later
// revisions. `changes` has just the breaking ones, and is all that the public is shown of the
// draft.
pub data Notice {
  draft_id: Text,
  edition: Int,  // the one that was live
  message: Message,
  given_at: Moment,
  days: Days,
  comparison: Frozen<Comparison>,
  changes: Frozen<List<Change>>,
}

pub fn Notice.ends_at(self) -> Moment { @given_at + 24h * @days }
