// The terms in which differences.stet says what its findings mean.
part of differences

pub spec fn Findings.is_safe(self) -> Bool {
  every difference in @differences { not difference.kind.is_breaking }
}

// Two records or two enums are to be compared in their turn. Any other two types fit as they are.
pub spec fn Findings.follows(
  self,
  live: Description,
  draft: Description,
  side: Side,
  member: Str,
  before: Type,
  after: Type,
) -> Bool {
  before.containers == after.containers
    and if pairing(live, draft, side, before, after) is some(place) {
      @nested.get(member) == place
    } else {
      not live.is_record(before.name)
        and not draft.is_record(after.name)
        and values_fit(live, draft, side, before.name, after.name)
    }
}

// Callers may still send all that they could, and are sent nothing that they couldn't be.
pub spec fn values_fit(
  live: Description,
  draft: Description,
  side: Side,
  before: Str,
  after: Str,
) -> Bool {
  every value: Value {
    match side {
      :input => not live.allows(before, value) or draft.allows(after, value)
      :output => not draft.allows(after, value) or live.allows(before, value)
    }
  }
}

pub spec fn Findings.follows_operation(
  self,
  live: Description,
  draft: Description,
  before: Operation,
  after: Operation,
) -> Bool {
  before.method == after.method
    and before.path == after.path
    and @follows(live, draft, :input, "input", before.input, after.input)
    and @follows(live, draft, :output, "output", before.output, after.output)
}

// A live field is still in the draft, and hasn't become a required input or an optional output.
pub spec fn Findings.keeps(
  self,
  live: Description,
  draft: Description,
  side: Side,
  label: Str,
  before: Field,
  drafted: Field?,
) -> Bool {
  drafted is some(after)
    and (before.required or may_be_added(side, after))
    and (side == :input or after.required or not before.required)
    and @follows(live, draft, side, label, before.type, after.type)
}

pub spec fn may_be_added(side: Side, field: Field) -> Bool { side == :output or not field.required }

// What's true of a place at which nothing breaking was found.
pub spec fn Findings.vouches_for(
  self,
  live: Description,
  draft: Description,
  place: Place,
) -> Bool {
  match place {
    :operation(name) => if live.operations.get(name) is some(before) {
      draft.operations.get(name) is some(after) and @follows_operation(live, draft, before, after)
    } else {
      true
    }
    :types(pair) => values_fit(live, draft, pair.side, pair.live, pair.draft)
      and every label: Text {
        match (live.field(pair.live, label), draft.field(pair.draft, label)) {
          (some(before), drafted) => @keeps(live, draft, pair.side, label, before, drafted)
          (none, some(added)) => may_be_added(pair.side, added)
          (none, none) => true
        }
      }
  }
}

// Where a member of this place leads, going by the two descriptions alone.
pub spec fn Place.inner(self, live: Description, draft: Description, member: Str) -> Place? {
  match self {
    :operation(name) => {
      (before, after) = (try live.operations.get(name), try draft.operations.get(name))
      match member {
        "input" => pairing(live, draft, :input, before.input, after.input)
        "output" => pairing(live, draft, :output, before.output, after.output)
        else => none
      }
    }
    :types(pair) => {
      (before, after) = (try live.field(pair.live, member), try draft.field(pair.draft, member))
      pairing(live, draft, pair.side, before.type, after.type)
    }
  }
}

// Only two records or two enums have insides to compare.
pub spec fn pairing(
  live: Description,
  draft: Description,
  side: Side,
  before: Type,
  after: Type,
) -> Place? {
  are_alike = (live.is_record(before.name) and draft.is_record(after.name))
    or (live.is_enum(before.name) and draft.is_enum(after.name))
  if are_alike { :types(Pair { side, live: before.name, draft: after.name }) } else { none }
}

spec fn field_pairing(
  live: Description,
  draft: Description,
  side: Side,
  before: Field?,
  after: Field?,
) -> Place? {
  pairing(live, draft, side, (try before).type, (try after).type)
}

// It has the same name in the live edition and the draft.
pub spec fn Place.is_mirrored(self) -> Bool {
  if self is :types(pair) { pair.live == pair.draft } else { true }
}

pub spec fn Findings.is_unchanged(self) -> Bool {
  @differences.is_empty() and every _, inner in @nested { inner.is_mirrored() }
}
