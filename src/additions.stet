// Finds the optional inputs that a draft adds, on every path by which a caller could send one.
//
// Comparing two descriptions doesn't look inside a new operation or field. But that may be an old
// one which is coming back, and an open notice may still tell partners what to send in it.
import ./comparison { Comparison }
import ./description { Description, Type }
import ./differences { Difference, Findings, Pair, Place }

// A comparison of inputs whose only differences are those additions. Where the live edition has no
// record, the draft's is paired with `empty`. So this needs no budget: it pairs each type once with
// `empty`, and otherwise only as `compare` has.
pub fn optional_additions(live: Description, draft: Description) -> Comparison {
  var places = Map<Place, Findings>()
  var pending = draft.operations.map((name, _) => Place.operation(name))
  while pending.pop() is some(place) {
    if places.has(place) { continue }
    findings = additions_at(live, draft, place)
    pending.append(findings.nested.values())
    places[place] = findings
  }

  Comparison { places }
}

fn additions_at(live: Description, draft: Description, place: Place) -> Findings {
  var findings = Findings {}
  match place {
    :operation(name) => if draft.operations.get(name) is some(operation) {
      findings.nested["input"] = paired(live, live.operations.get(name)?.input, operation.input)
    }
    :types(pair) => if draft.definition(pair.draft) is some(:fields(fields)) {
      for label, field in fields {
        was = live.field(pair.live, label)
        if was is none and not field.required {
          findings.differences.put(Difference { kind: :optional_input_added, member: label })
        }

        if draft.is_record(field.type.name) {
          findings.nested[label] = paired(live, was?.type, field.type)
        }
      }
    }
  }

  findings
}

fn paired(live: Description, was: Type?, now: Type) -> Place {
  name: Text = if was is some(it) and live.is_record(it.name) { it.name } else { "empty" }
  :types(Pair { side: :input, live: name, draft: now.name })
}
