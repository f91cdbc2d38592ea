// What it is not to contradict a notice, and why examining each pair of records once finds an added
// input at the end of any path.
part of contradiction

// Whoever sends one of the notice's new required inputs isn't broken by an optional one that the
// draft adds.
pub spec fn has_inputs_kept(notice: Notice, live: Description, draft: Description) -> Bool {
  opaque
  if notice.draft is some(promised) {
    keeps_new_inputs(notice.comparison, promised, live, draft)
  } else {
    true
  }
}

// Wherever a new required input was announced and the draft adds it as optional, its type serves
// whoever built to the announced one.
spec fn keeps_new_inputs(
  announced: Comparison,
  promised: Description,
  live: Description,
  draft: Description,
) -> Bool {
  every operation: Text, trail: Trail {
    every told in announced.differences_at(operation, trail.members) {
      if told.kind == :required_input_added
          and told.member is some(label)
          and added_input(live, draft, operation, trail.members, label) is some(added) {
        announced.place_at(operation, trail.members) is some(there)
          and there.drafted_type(promised, told.member) is some(was)
          and is_served(promised, draft, Promise {
            side: :input,
            announced: was,
            drafted: added.type,
          })
      }
    }
  }
}

proof fn kept_types_keep_new_inputs(
  announced: Comparison,
  promised: Description,
  additions: Comparison,
  live: Description,
  draft: Description,
) {
  require lists_additions(additions, live, draft)
  claim if serves_types(announced, promised, additions, draft) {
    keeps_new_inputs(announced, promised, live, draft)
  }
}

spec fn has_topics_once_required(additions: Comparison, topics: Set<Topic>) -> Bool {
  every _, findings in additions.places {
    every it in findings.differences { topics.has(topic(:required_input_added, it.member)) }
  }
}

// ## Finding the additions

// The optional field that the draft has at the end of this path, if the live edition has no field
// there. The path starts with "input".
spec fn added_input(
  live: Description,
  draft: Description,
  operation: Text,
  path: [Text],
  label: Text,
) -> Field? {
  added = try draft.field((try input_at(draft, operation, path)).name, label)
  was_there =
    input_at(live, operation, path) is some(was) and live.field(was.name, label) is not none
  if added.required or was_there { none } else { added }
}

spec fn input_at(description: Description, operation: Text, path: [Text]) -> Type? {
  label = try path.last()
  if path.size == 1 {
    return if label == "input" { description.operations.get(operation)?.input } else { none }
  }

  description.field((try input_at(description, operation, path[..path.size - 1])).name, label)?.type
}

// Each added input is a difference at the place that its path leads to.
spec fn lists_additions(additions: Comparison, live: Description, draft: Description) -> Bool {
  every operation: Text, trail: Trail, label: Text {
    if added_input(live, draft, operation, trail.members, label) is some(added) {
      additions.place_at(operation, trail.members) is some(:types(pair))
        and draft.field(pair.draft, label) == added
        and additions.differences_at(operation, trail.members).has(addition_of(label))
    }
  }
}

spec fn only_adds(additions: Comparison) -> Bool {
  every _, findings in additions.places {
    every it in findings.differences { it.kind == :optional_input_added }
  }
}

spec fn addition_of(label: Text) -> Difference {
  Difference { kind: :optional_input_added, member: label }
}

spec fn is_examined(found: Findings, live: Description, draft: Description, place: Place) -> Bool {
  match place {
    :operation(name) => if draft.operations.get(name) is some(operation) {
      found.nested.get("input") == paired(live, live.operations.get(name)?.input, operation.input)
    } else {
      true
    }
    :types(pair) => every label: Text {
      if draft.field(pair.draft, label) is some(field) {
        has_field(found, live, draft, pair, label, field)
      }
    }
  }
}

spec fn has_field(
  found: Findings,
  live: Description,
  draft: Description,
  pair: Pair,
  label: Text,
  field: Field,
) -> Bool {
  was = live.field(pair.live, label)
  (was is not none or field.required or found.differences.has(addition_of(label)))
    and (not draft.is_record(field.type.name)
      or found.nested.get(label) == paired(live, was?.type, field.type))
}

// The operations, and whatever is nested in a place that was examined, are examined or pending.
spec fn is_followed(
  places: Map<Place, Findings>,
  pending: [Place],
  live: Description,
  draft: Description,
) -> Bool {
  (every name, _ in draft.operations {
    places.has(:operation(name)) or pending.has(:operation(name))
  })
    and every place, found in places {
      is_examined(found, live, draft, place)
        and every _, inner in found.nested { places.has(inner) or pending.has(inner) }
    }
}

proof fn followed_places_list_additions(
  additions: Comparison,
  live: Description,
  draft: Description,
) {
  require is_followed(additions.places, [], live, draft)
  claim lists_additions(additions, live, draft)

  prove every operation: Text, trail: Trail {
    leads_to_its_pair(additions, live, draft, operation, trail.members)
  } by {
    path_leads_to_its_pair(additions, live, draft, operation, trail.members)
  }
}

spec fn leads_to_its_pair(
  additions: Comparison,
  live: Description,
  draft: Description,
  operation: Text,
  path: [Text],
) -> Bool {
  if input_at(draft, operation, path) is some(now) and draft.is_record(now.name) {
    place = paired(live, input_at(live, operation, path), now)
    additions.place_at(operation, path) == place and additions.places.has(place)
  } else {
    true
  }
}

proof fn path_leads_to_its_pair(
  additions: Comparison,
  live: Description,
  draft: Description,
  operation: Text,
  path: [Text],
) {
  require is_followed(additions.places, [], live, draft)
  claim leads_to_its_pair(additions, live, draft, operation, path)

  if path.size > 0 {
    path_leads_to_its_pair(additions, live, draft, operation, path[..path.size - 1])
  }
}
