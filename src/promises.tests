import ./model { Call, Edit, every_slot, optional, Plan, Record, required, Sketch, with_field }
import ./model_checks { check_cover }

test "a notice about one field covers just the drafts that keep to its type" {
  set_time_limit(5m)
  live = with_field(each(none, optional(:bare(:boolean))))
  for announced in every_slot() {
    given = Plan { live, draft: with_field(announced) }
    for revised in every_slot() {
      check_cover(Plan { live, draft: with_field(revised) }, [given])
    }
  }
}

// Two unrelated interfaces differ in many types, which each revision then edits at any depth.
test "notices cover just the drafts that keep to their types, at any depth" (
  live: Sketch,
  first: Sketch,
  revisions: [Edit; 2],
) {
  drafts = [first, first.after(revisions[..1]), first.after(revisions)]
  plans = drafts.map(draft => Plan { live, draft })
  for plan in plans {
    for count in 1..=2 { check_cover(plan, plans[..count]) }
  }
}

// The first operation is at one of its four routes, or is gone. The other may lose a field.
fn with_route(number: Int, has_field: Bool) -> Sketch {
  call = Call { ..model.echo, is_put: number % 2 == 1, is_moved: number >= 2 }
  sketch = with_field(if has_field { optional(:bare(:boolean)) } else { none })
  sketch.after([:set_call(0, if number < 4 { call } else { none })])
}

test "notices cover a move just if no later one moves that operation elsewhere" {
  set_time_limit(5m)
  var plans = List<Plan>()
  for number in 0..5 {
    for has_field in [false, true] {
      plans.push(Plan { live: with_route(0, true), draft: with_route(number, has_field) })
    }
  }

  // It may have been at another route when the second notice was given.
  (first, live) = (plans[each(0..10)], with_route(each(0, 1), true))
  for second in plans {
    for drafted in plans {
      check_cover(drafted, [first, Plan { ..second, live }])
      check_cover(drafted, [first, Plan { ..second, live }, plans[4]])
    }
  }
}

test "a notice of a new field covers its becoming required just if it keeps to its type" {
  set_time_limit(5m)
  values =
    every_slot().filter_map(slot => slot).filter(slot => slot.is_required).map(slot => slot.value)
  for announced in values {
    given = Plan { live: with_field(none), draft: with_field(required(announced)) }
    for early in values {
      for drafted in [announced, early] {
        check_cover(
          Plan { live: with_field(optional(early)), draft: with_field(required(drafted)) },
          [given],
        )
      }
    }
  }
}

// The live edition lacks one of the draft's fields, and then gains it, perhaps with another edit.
test "notices cover just what the model says, after a field is published early" (
  sketch: Sketch,
  record: Record,
  value: model.Value,
  since: Edit?,
  revision: Edit?,
) {
  given = Plan {
    live: sketch.after([:set_field(record, 0, none)]),
    draft: sketch.after([:set_field(record, 0, required(value))]),
  }

  var plan = Plan { ..given, live: sketch.after([:set_field(record, 0, optional(value))]) }
  if since is some(one) { plan.live = plan.live.after([one]) }
  if revision is some(one) { plan.draft = plan.draft.after([one]) }
  check_cover(plan, [given])
}
