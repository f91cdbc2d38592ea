// What it means for a merge to lose no edit and to invent none.
part of merging

// The value is one side's. If it isn't the other's, that side made no edit or was chosen against.
spec fn is_merged<T: Exact + Equal>(
  choice: Source?,
  base: T?,
  live: T?,
  draft: T?,
  merged: T?,
) -> Bool {
  (merged == live or merged == draft)
    and (merged == live or live == base or choice == :draft)
    and (merged == draft or draft == base or choice == :live)
}

spec fn is_merged_operation(
  choices: Choices,
  at: Keys,
  base: Operation?,
  live: Operation?,
  draft: Operation?,
  merged: Operation?,
) -> Bool {
  opaque
  (some(theirs), some(ours)) =
    (live, draft) else return is_merged(choices.get(at), base, live, draft, merged)
  merged is some(now)
    and is_merged<Method>(
      choices.get(at + ["method"]),
      base?.method,
      theirs.method,
      ours.method,
      now.method,
    )
    and is_merged<RoutePath>(
      choices.get(at + ["path"]),
      base?.path,
      theirs.path,
      ours.path,
      now.path,
    )
    and is_merged(
      choices.get(at + ["input"]),
      unless_default(base?.input),
      unless_default(theirs.input),
      unless_default(ours.input),
      unless_default(now.input),
    )
    and is_merged(
      choices.get(at + ["output"]),
      unless_default(base?.output),
      unless_default(theirs.output),
      unless_default(ours.output),
      unless_default(now.output),
    )
    and is_merged(choices.get(at + ["doc"]), base?.doc, theirs.doc, ours.doc, now.doc)
}

spec fn unless_default(payload: Type?) -> Type? {
  if payload is some(given) and given.name == "empty" and given.containers == "" {
    none
  } else {
    payload
  }
}

spec fn is_merged_field(
  choices: Choices,
  at: Keys,
  base: Field?,
  live: Field?,
  draft: Field?,
  merged: Field?,
) -> Bool {
  opaque
  (some(theirs), some(ours)) =
    (live, draft) else return is_merged(choices.get(at), base, live, draft, merged)
  merged is some(now)
    and is_merged<Type>(choices.get(at + ["type"]), base?.type, theirs.type, ours.type, now.type)
    and is_merged<Bool>(
      none,
      base?.required else false,
      theirs.required,
      ours.required,
      now.required,
    )
    and is_merged(choices.get(at + ["doc"]), base?.doc, theirs.doc, ours.doc, now.doc)
}

spec fn are_merged_fields(
  choices: Choices,
  at: Keys,
  base: Fields,
  live: Fields,
  draft: Fields,
  merged: Fields,
) -> Bool {
  opaque
  every label: Label {
    is_merged_field(
      choices,
      at + ["fields", label],
      base.get(label),
      live.get(label),
      draft.get(label),
      merged.get(label),
    )
  }
}

spec fn are_merged_values(
  base: Set<Label>,
  live: Set<Label>,
  draft: Set<Label>,
  merged: Set<Label>,
) -> Bool {
  every value: Label {
    is_merged<Bool>(none, base.has(value), live.has(value), draft.has(value), merged.has(value))
  }
}

spec fn is_merged_definition(
  choices: Choices,
  at: Keys,
  base: Definition?,
  live: Definition?,
  draft: Definition?,
  merged: Definition?,
) -> Bool {
  opaque
  match (live, draft) {
    (some(:fields(theirs)), some(:fields(ours))) if base is not some(:values(_)) => {
      was: Fields = if base is some(:fields(fields)) { fields } else { Map() }
      merged is some(:fields(now)) and are_merged_fields(choices, at, was, theirs, ours, now)
    }
    (some(:values(theirs)), some(:values(ours))) if base is not some(:fields(_)) => {
      was: Set<Label> = if base is some(:values(values)) { values } else { Set() }
      merged is some(:values(now)) and are_merged_values(was, theirs, ours, now)
    }
    else => is_merged(choices.get(at), base, live, draft, merged)
  }
}

spec fn are_merged_operations(
  choices: Choices,
  base: Operations,
  live: Operations,
  draft: Operations,
  merged: Operations,
) -> Bool {
  every name: Name {
    is_merged_operation(
      choices,
      ["operations", name],
      base.get(name),
      live.get(name),
      draft.get(name),
      merged.get(name),
    )
  }
}

spec fn is_merged_type(
  choices: Choices,
  name: Name,
  base: Types,
  live: Types,
  draft: Types,
  merged: Definition?,
) -> Bool {
  is_merged_definition(
    choices,
    ["types", name],
    base.get(name),
    live.get(name),
    draft.get(name),
    merged,
  )
}

// A removed type is as the other side has it, and is in use.
spec fn is_kept(name: Name, live: Description, draft: Description, merged: Description) -> Bool {
  merged.types.get(name) == (draft.types.get(name) else live.types.get(name)) and merged.uses(name)
}

pub spec fn is_merge(
  choices: Choices,
  base: Description,
  live: Description,
  draft: Description,
  merged: Description,
) -> Bool {
  opaque
  are_merged_operations(
    choices, base.operations, live.operations, draft.operations, merged.operations,
  )
    and every name: Name {
      is_merged_type(choices, name, base.types, live.types, draft.types, merged.types.get(name))
        or (is_merged_type(choices, name, base.types, live.types, draft.types, none)
          and is_kept(name, live, draft, merged))
    }
}

// The choices stay as they were, and no conflict is forgotten.
spec fn Merger.follows(self, earlier: Merger) -> Bool {
  identical(@choices, earlier.choices) and @unsettled.size >= earlier.unsettled.size
}

// ## Why the result is valid

proof fn merge_uses_nothing_new(
  choices: Choices,
  base: Description,
  live: Description,
  draft: Description,
  merged: Description,
) {
  claim every used: Name {
    if is_merge(choices, base, live, draft, merged) and merged.uses(used) {
      live.uses(used) or draft.uses(used)
    }
  } by {
    prove every name, definition in merged.types {
      if is_merged_type(choices, name, base.types, live.types, draft.types, definition)
          and definition.uses(used) {
        live.uses(used) or draft.uses(used)
      }
    } by {
      definition_uses_nothing_new(
        choices,
        ["types", name],
        base.types.get(name),
        live.types.get(name),
        draft.types.get(name),
        definition,
        used,
      )
    }
  }
}

proof fn definition_uses_nothing_new(
  choices: Choices,
  at: Keys,
  base: Definition?,
  live: Definition?,
  draft: Definition?,
  merged: Definition,
  used: Name,
) {
  claim if is_merged_definition(choices, at, base, live, draft, merged) and merged.uses(used) {
    (live is some(theirs) and theirs.uses(used)) or (draft is some(ours) and ours.uses(used))
  }
}
