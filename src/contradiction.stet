// Decides whether the next edition would contradict an open notice. It does if the notice announces
// a new required input, and the edition adds that as optional with a type that would break whoever
// already sends it.
part proofs/contradiction

import ./budget { Budget }
import ./comparison { Comparison }
import ./description { Description, Field, Fields, Trail, Type }
import ./differences { Difference, Findings, Pair, Place, Promise }
import ./promises { are_kept, is_served, promises_in, serves_types }
import ./retirement { Notice }
import ./topics { operations_under, Topic, topic, topics_in }

// For all of the open notices together. A publication does this twice in its second.
const max_contradiction_work = 1_000_000

// Returns the id of the oldest open notice that the draft contradicts, or at which it becomes too
// much work to tell.
pub fn contradicted(live: Description, draft: Description, open: [(Text, Notice)]) -> Text? {
  claim succeeds
  claim if result is none {
    every entry in open {
      not entry.1.hides_nothing() or has_inputs_kept(entry.1, live, draft)
    }
  }

  if not open.any(((_, notice)) => has_new_input(notice)) { return none }

  additions = optional_additions(live, draft)

  // A notice would have announced each of those as required.
  topics = topics_in(additions, it => topic(:required_input_added, it.member))

  // There may be thousands, so they share a budget.
  var budget = Budget { left: max_contradiction_work }
  for at, (id, notice) in open {
    invariant every done in open[..at] {
      not done.1.hides_nothing() or has_inputs_kept(done.1, live, draft)
    }

    promised = notice.type_source() else continue
    is_kept = allows(notice, promised, additions, draft, topics, edit budget) catch _ { false }
    if not is_kept { return id }
    proof kept_types_keep_new_inputs(notice.comparison, promised, additions, live, draft)
  }

  none
}

fn has_new_input(notice: Notice) -> Bool {
  notice.changes.value.any(it => it.kind == :required_input_added)
}

// `promised` has the types that the notice showed.
fn allows(
  notice: Notice,
  promised: Description,
  additions: Comparison,
  draft: Description,
  topics: Set<Topic>,
  edit budget: Budget,
) -> Bool {
  proved require has_topics_once_required(additions, topics) and only_adds(additions)
  claim if succeeds and result and notice.hides_nothing() {
    serves_types(notice.comparison, promised, additions, draft)
  }

  // A notice of other changes costs nothing, so it's never the one that's named.
  has_topic = notice.changes.value.any(it => {
    it.kind == :required_input_added and topics.has(topic(it.kind, it.member))
  })

  if not has_topic { return true }

  operations = operations_under(notice.changes.value, it => topics.has(it), edit budget)
  promises = promises_in(notice.comparison, promised, additions, draft, operations, edit budget)
  are_kept(promised, draft, promises, edit budget)
}

// ## The optional inputs that a draft adds
//
// They're found on every path by which a caller could send one. `compare` doesn't look inside a new
// operation or field. But that may be an old one which is coming back, and an open notice may still
// tell partners what to send in it.

// A comparison of inputs whose only differences are those additions. Where the live edition has no
// record, the draft's is paired with `empty`. So this needs no budget: it pairs each type once with
// `empty`, and otherwise only as `compare` has.
fn optional_additions(live: Description, draft: Description) -> Comparison {
  claim lists_additions(result, live, draft) and only_adds(result)

  var places = Map<Place, Findings>()
  var pending = draft.operations.map((name, _) => Place.operation(name))
  while pending.pop() is some(place) {
    invariant is_followed(places, pending, live, draft)
    invariant only_adds(Comparison { places })

    if places.has(place) { continue }
    findings = additions_at(live, draft, place)
    pending.append(findings.nested.values())
    places[place] = findings
  }

  proof followed_places_list_additions(Comparison { places }, live, draft)
  Comparison { places }
}

fn additions_at(live: Description, draft: Description, place: Place) -> Findings {
  claim is_examined(result, live, draft, place)
  claim every it in result.differences { it.kind == :optional_input_added }

  var findings = Findings {}
  match place {
    :operation(name) => if draft.operations.get(name) is some(operation) {
      findings.nested["input"] = paired(live, live.operations.get(name)?.input, operation.input)
    }
    :types(pair) => if fields_of(draft, pair.draft) is some(fields) {
      for label, field in fields {
        invariant every done, checked in fields {
          _rest.has(done) or has_field(findings, live, draft, pair, done, checked)
        }

        was = fields_of(live, pair.live)?.get(label)
        if was is none and not field.required {
          findings.differences.put(Difference { kind: :optional_input_added, member: label })
        }

        if fields_of(draft, field.type.name) is not none {
          findings.nested[label] = paired(live, was?.type, field.type)
        }
      }
    }
  }

  findings
}

fn paired(live: Description, was: Type?, now: Type) -> Place {
  name: Text = if was is some(it) and fields_of(live, it.name) is not none {
    it.name
  } else {
    "empty"
  }

  :types(Pair { side: :input, live: name, draft: now.name })
}

// Returns none unless the type is a record.
fn fields_of(description: Description, name: Str) -> read Fields? {
  from description

  if description.definition(name) is some(:fields(fields)) { fields } else { none }
}
