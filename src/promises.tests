import server/scenarios { day }
import ./model { Call, Edit, every_slot, optional, Plan, Record, required, Sketch, with_field }
import ./model_checks { check_cover }
import ./samples {
  edited, moved_under, shop, with_depot, with_depot_record, with_gift, with_optional_depot,
  with_progress, without_zip,
}
import ./scenes {
  add_announced, add_draft, give_notice, let_pass, publish_draft, publish_edition, revise_draft,
  status_of, with_live_shop,
}

with scenarios

// ## Types

test "a new required input is published only with the type that was announced" {
  with_live_shop(mia => {
    draft = add_announced(mia, with_depot(shop, "string"))
    _ = revise_draft(mia, draft, 1, with_depot(shop, "Address[]"))
    later = let_pass(day * 30)
    refused = publish_draft(later, draft)
    expect refused.status() == 409 and refused.text_at("error") == "needs_notice"

    _ = revise_draft(later, draft, 2, with_depot(shop, "string"))
    expect status_of(later, draft) == "ready"
  })
}

test "a notice outlasts a new name or an optional field in its type, but not a required one" {
  with_live_shop(mia => {
    announced = with_gift(with_depot_record(shop))
    draft = add_draft(mia, announced)
    ends_at = give_notice(mia, draft).text_at("ends_at")
    renamed = announced.replace("Depot", "Warehouse")
    with_bay = edited(announced, `"code":`, `"bay": {"type": "string"}, "code":`)
    for i, description in [renamed, with_bay] {
      _ = revise_draft(mia, draft, i + 1, description)
      expect status_of(mia, draft) == "waiting"
      expect mia.get("{draft}/changes").text_at("ready_at") == ends_at
    }

    _ = revise_draft(mia, draft, 3, edited(with_bay, `"bay": {`, `"bay": {"required": true, `))
    expect status_of(mia, draft) == "needs_notice"
  })
}

test "a notice of an output's new type doesn't cover a value that's added inside it" {
  with_live_shop(mia => {
    announced = with_progress(with_depot_record(shop))
    draft = add_announced(mia, announced)
    _ = revise_draft(mia, draft, 1, edited(announced, `"shipped"`, `"shipped", "lost"`))
    expect status_of(mia, draft) == "needs_notice"
  })
}

test "a later notice's type replaces an earlier one's, after a period of its own" {
  with_live_shop(mia => {
    draft = add_announced(mia, with_depot(shop, "string"))
    _ = revise_draft(mia, draft, 1, with_depot(shop, "integer"))
    _ = give_notice(let_pass(day * 20), draft)
    expect status_of(let_pass(day * 20), draft) == "waiting"

    later = let_pass(day * 10)
    _ = revise_draft(later, draft, 2, with_depot(shop, "string"))
    expect status_of(later, draft) == "needs_notice"
    _ = revise_draft(later, draft, 3, with_depot(shop, "integer"))
    expect publish_draft(later, draft).status() == 201
  })
}

test "a notice of a required input keeps its date if the same type is first published as optional" {
  with_live_shop(mia => {
    draft = add_draft(mia, with_depot(shop, "integer"))
    ends_at = give_notice(mia, draft).text_at("ends_at")
    type_name = each("integer", "number")
    later = let_pass(day * 10)
    publish_edition(later, with_optional_depot(shop, type_name))
    _ = revise_draft(later, draft, 1, with_depot(shop, "integer"), base: 2)
    if type_name == "integer" {
      expect status_of(later, draft) == "waiting"
      expect later.get("{draft}/changes").text_at("ready_at") == ends_at
      expect publish_draft(let_pass(day * 20), draft).status() == 201
    } else {
      expect status_of(later, draft) == "needs_notice"
    }
  })
}

// ## Routes

test "a draft can't go back to a route that its later notice replaced" {
  with_live_shop(mia => {
    draft = add_announced(mia, moved_under(shop, "/v2"))
    on_day_10 = let_pass(day * 10)
    _ = revise_draft(on_day_10, draft, 1, moved_under(shop, "/v3"))
    second = give_notice(on_day_10, draft).text_at("id")

    later = let_pass(day * 30)
    expect status_of(later, draft) == "ready"
    _ = revise_draft(later, draft, 2, moved_under(shop, "/v2"))
    expect status_of(later, draft) == "needs_notice"
    refused = publish_draft(later, draft)
    expect refused.status() == 409 and refused.text_at("error") == "needs_notice"

    expect later.delete("/notices/{second}").status() == 204
    expect status_of(later, draft) == "ready"
  })
}

test "a draft may drop a move that its later notice announced" {
  with_live_shop(mia => {
    draft = add_announced(mia, moved_under(without_zip(shop), "/v2"))
    _ = revise_draft(mia, draft, 1, moved_under(shop, "/v3"))
    _ = give_notice(mia, draft)
    _ = revise_draft(mia, draft, 2, without_zip(shop))
    expect publish_draft(let_pass(day * 30), draft).status() == 201
  })
}

// ## Against the model, without the server

test "a notice about one field covers just the drafts that keep to its type" {
  set_time_limit(5m)
  live = with_field(each(none, optional(:bare(:boolean))))
  for announced in every_slot() {
    given = Plan { live, draft: with_field(announced) }
    for revised in every_slot() {
      check_cover(Plan { live, draft: with_field(revised) }, [given])
    }
  }
}

// Two unrelated interfaces differ in many types, which each revision then edits at any depth.
test "notices cover just the drafts that keep to their types, at any depth" (
  live: Sketch,
  first: Sketch,
  revisions: [Edit; 2],
) {
  drafts = [first, first.after(revisions[..1]), first.after(revisions)]
  plans = drafts.map(draft => Plan { live, draft })
  for plan in plans {
    for count in 1..=2 { check_cover(plan, plans[..count]) }
  }
}

// The first operation is at one of its four routes, or is gone. The other may lose a field.
fn with_route(number: Int, has_field: Bool) -> Sketch {
  call = Call { ..model.echo, is_put: number % 2 == 1, is_moved: number >= 2 }
  sketch = with_field(if has_field { optional(:bare(:boolean)) } else { none })
  sketch.after([:set_call(0, if number < 4 { call } else { none })])
}

test "notices cover a move just if no later one moves that operation elsewhere" {
  set_time_limit(5m)
  var plans = List<Plan>()
  for number in 0..5 {
    for has_field in [false, true] {
      plans.push(Plan { live: with_route(0, true), draft: with_route(number, has_field) })
    }
  }

  // It may have been at another route when the second notice was given.
  (first, live) = (plans[each(0..10)], with_route(each(0, 1), true))
  for second in plans {
    for drafted in plans {
      check_cover(drafted, [first, Plan { ..second, live }])
      check_cover(drafted, [first, Plan { ..second, live }, plans[4]])
    }
  }
}

test "a notice of a new field covers its becoming required just if it keeps to its type" {
  set_time_limit(5m)
  values =
    every_slot().filter_map(slot => slot).filter(slot => slot.is_required).map(slot => slot.value)
  for announced in values {
    given = Plan { live: with_field(none), draft: with_field(required(announced)) }
    for early in values {
      for drafted in [announced, early] {
        check_cover(
          Plan { live: with_field(optional(early)), draft: with_field(required(drafted)) },
          [given],
        )
      }
    }
  }
}

// The live edition lacks one of the draft's fields, and then gains it, perhaps with another edit.
test "notices cover just what the model says, after a field is published early" (
  sketch: Sketch,
  record: Record,
  value: model.Value,
  since: Edit?,
  revision: Edit?,
) {
  given = Plan {
    live: sketch.after([:set_field(record, 0, none)]),
    draft: sketch.after([:set_field(record, 0, required(value))]),
  }

  var plan = Plan { ..given, live: sketch.after([:set_field(record, 0, optional(value))]) }
  if since is some(one) { plan.live = plan.live.after([one]) }
  if revision is some(one) { plan.draft = plan.draft.after([one]) }
  check_cover(plan, [given])
}
