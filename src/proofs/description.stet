// The terms in which description.stet says what an excerpt has, and which names are defined.
part of description

// A path of members, such as ["buyer", "address"] from a type or ["output", "buyer"] from an
// operation. Unlike a List, it can have any length.
pub spec data Trail { members: List<Text> }

spec fn Description.leads_to(self, roots: [Type], name: Str) -> Bool {
  any root in roots {
    any trail: Trail {
      @type_at(root, trail.members) is some(end) and end.name == name
    }
  }
}

spec fn Definition.is_without_docs(self, whole: Definition) -> Bool {
  match (self, whole) {
    (:fields(bare), :fields(fields)) => every label: Label {
      bare.get(label)
        == if fields.get(label) is some(field) { some(Field { ..field, doc: none }) } else { none }
    }
    else => self == whole
  }
}

spec fn Description.is_known(
  self,
  name: Name,
  found: Map<Name, Definition>,
  pending: [Name],
) -> Bool {
  found.has(name) or pending.has(name) or not @types.has(name)
}

spec fn Description.has_known_fields(
  self,
  name: Name,
  found: Map<Name, Definition>,
  pending: [Name],
) -> Bool {
  if @types.get(name) is some(:fields(fields)) {
    every _, field in fields { @is_known(field.type.name, found, pending) }
  } else {
    true
  }
}

proof fn roots_lead_to_themselves(description: Description, roots: [Type]) {
  claim every root in roots { description.leads_to(roots, root.name) }
}

proof fn paths_go_on(description: Description, roots: [Type], name: Name) {
  claim if name != "empty"
      and description.leads_to(roots, name)
      and description.types.get(name) is some(:fields(fields)) {
    every _, field in fields { description.leads_to(roots, field.type.name) }
  } by {
    prove every root: Type, trail: Trail, label: Text {
      if description.type_at(root, trail.members) is some(end) {
        description.type_at(root, Trail { members: trail.members + [label] }.members)
          == description.field(end.name, label)?.type
      }
    }
  }
}

spec fn Description.is_defined(self, used: Type) -> Bool {
  built_in_types.has(used.name) or @types.has(used.name)
}
