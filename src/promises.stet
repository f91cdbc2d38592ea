// Decides whether a draft keeps to the types that a notice showed. It does if its own types would
// break nobody, had those been live.
import ./budget { Budget }
import ./comparison { compare_from, Comparison }
import ./description { Description }
import ./differences { Difference, examine_promise, Place, Promise, Topic, topic }
import ./overlap { meetings }

// This is enough to line up any notice with the draft that it was given for.
const max_work = 2_000_000

// `announced` compared the draft `promised` with the edition of its day, and `current` compares
// `draft` with the live one. A change that the draft no longer makes binds it to nothing.
pub fn keeps_promises(
  announced: Comparison,
  promised: Description,
  current: Comparison,
  draft: Description,
) -> Bool {
  if not announced.places.any((_, known) => known.differences.any(it => it.kind.shows_type())) {
    return true
  }

  are_kept(promised, draft, promises_in(announced, promised, current, draft))
}

// Whether a difference showed a type that binds a draft which makes these changes in its place. A
// new input binds one that makes it optional too, since partners may already be sending it.
fn binds(told: Difference, made: Set<Topic>) -> Bool {
  (told.kind.shows_type() and made.has(topic(told.kind, told.member)))
    or (told.kind == :required_input_added and made.has(topic(:optional_input_added, told.member)))
}

fn promises_in(
  announced: Comparison,
  promised: Description,
  current: Comparison,
  draft: Description,
) -> Set<Promise> {
  var promises = Set<Promise>(), budget = Budget { left: max_work }
  for meeting in meetings(announced, current, promised.operations.keys(), edit budget) {
    made = current.at(meeting.current).topics()
    for told in announced.at(meeting.announced).differences {
      if binds(told, made) {
        promises.add(Promise {
          side: if told.kind == :output_type_changed { :output } else { :input },
          announced: meeting.announced.drafted_type(promised, told.member)
            else panic("it was compared"),
          drafted: meeting.current.drafted_type(draft, told.member) else panic("it was compared"),
        })
      }
    }
  }

  promises
}

// The types are compared all at once, since they may lead to the same ones.
fn are_kept(promised: Description, draft: Description, promises: Set<Promise>) -> Bool {
  var roots = List<Place>()
  for promise in promises {
    findings = examine_promise(promised, draft, promise)
    if findings.differences.any(it => it.kind.is_breaking) { return false }
    roots.append(findings.nested.values())
  }

  not compare_from(promised, draft, roots).is_breaking()
}
