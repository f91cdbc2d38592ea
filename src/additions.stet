// Finds the optional inputs that a draft adds, on every path by which a caller could send one.
//
// Comparing two descriptions doesn't look inside a new operation or field. But that may be an old
// one which is coming back, and an open notice may still tell partners what to send in it.
part proofs/additions

import ./comparison { Comparison, Trail }
import ./description { Description, Field, Fields, Type }
import ./differences { Difference, Findings, Pair, Place }

// A comparison of inputs whose only differences are those additions. Where the live edition has no
// record, the draft's is paired with `empty`. So this needs no budget: it pairs each type once with
// `empty`, and otherwise only as `compare` has.
pub fn optional_additions(live: Description, draft: Description) -> Comparison {
  claim lists_additions(result, live, draft) and only_adds(result)

  var places = Map<Place, Findings>()
  var pending = draft.operations.map((name, _) => Place.operation(name))
  while pending.pop() is some(place) {
    invariant is_followed(places, pending, live, draft)
    invariant only_adds(Comparison { places })

    if places.has(place) { continue }
    findings = additions_at(live, draft, place)
    pending.append(findings.nested.values())
    places[place] = findings
  }

  proof followed_places_list_additions(Comparison { places }, live, draft)
  Comparison { places }
}

fn additions_at(live: Description, draft: Description, place: Place) -> Findings {
  claim is_examined(result, live, draft, place)
  claim every it in result.differences { it.kind == :optional_input_added }

  var findings = Findings {}
  match place {
    :operation(name) => if draft.operations.get(name) is some(operation) {
      findings.nested["input"] = paired(live, live.operations.get(name)?.input, operation.input)
    }
    :types(pair) => if fields_of(draft, pair.draft) is some(fields) {
      for label, field in fields {
        invariant every done, checked in fields {
          _rest.has(done) or has_field(findings, live, draft, pair, done, checked)
        }

        was = fields_of(live, pair.live)?.get(label)
        if was is none and not field.required {
          findings.differences.put(Difference { kind: :optional_input_added, member: label })
        }

        if fields_of(draft, field.type.name) is not none {
          findings.nested[label] = paired(live, was?.type, field.type)
        }
      }
    }
  }

  findings
}

fn paired(live: Description, was: Type?, now: Type) -> Place {
  name: Text = if was is some(it) and fields_of(live, it.name) is not none {
    it.name
  } else {
    "empty"
  }

  :types(Pair { side: :input, live: name, draft: now.name })
}

// Returns none unless the type is a record.
fn fields_of(description: Description, name: Str) -> read Fields? {
  from description

  if description.definition(name) is some(:fields(fields)) { fields } else { none }
}
