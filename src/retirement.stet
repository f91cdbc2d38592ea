// A retirement notice, which announces a draft's breaking changes, and what it shows.
import ./comparison { Comparison }
import ./description { Definition, Description, Name, Trail }
import ./tracing { Change, shows }

pub const max_days = 3_650

pub type Days = Int where 1 <= it <= max_days
pub type Message = Text where 1 <= it.char_count() <= 10_000

// A notice keeps what the draft would have changed when it was given, and doesn't follow later
// revisions. `changes` has just the breaking ones. The public is shown those and the types that
// they lead to, and nothing else of the draft.
pub data Notice {
  draft_id: Text,
  edition: Int,  // the one that was live
  message: Message,
  given_at: Moment,
  days: Days,
  comparison: Frozen<Comparison>,
  changes: Frozen<List<Change>>,

  // The source of the types that it shows. Write it with `type_source_for`, and read it with
  // `type_source` or `shows_types`.
  draft: Frozen<Description>? = none,
}

// A notice needs its draft, as that stood, only to look up the new types in its changes. If they
// have none, it keeps an empty description in its place.
pub fn type_source_for(draft: Frozen<Description>, changes: [Change]) -> Frozen<Description> {
  has_new_types = changes.any(change => change.new_type is not none)
  if has_new_types { draft } else { Frozen.of(Description.empty()) }
}

// Where to look up the new types in its changes, or none if it doesn't show types.
pub fn Notice.type_source(self) -> read Frozen<Description>? { @draft }

// This is false only for a notice that an early release saved, which promises no types. It's true
// for any other, even one whose changes have no type to show.
pub fn Notice.shows_types(self) -> Bool { @draft is not none }

pub fn Notice.ends_at(self) -> Moment { @given_at + 24h * @days }

// The types that are shown beside these of its changes.
pub fn Notice.types_for(self, changes: [Change]) -> Map<Name, Definition>? {
  (try @type_source()).excerpt(changes.filter_map(change => change.new_type))
}

// Whatever its comparison lets through is among the changes that partners read.
pub spec fn Notice.hides_nothing(self) -> Bool {
  opaque
  every operation: Text, trail: Trail {
    every difference in @comparison.differences_at(operation, trail.members) {
      not difference.kind.is_breaking or shows(@changes.value, operation, difference)
    }
  }
}
