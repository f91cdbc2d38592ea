import server/scenarios { anonymous, day }
import ./model { Call, Edit, optional, Plan, required, Sketch }
import ./model_checks { check_wait }
import ./samples {
  edited, moved_under, ring, shop, with_optional_depot, without_address, without_operation,
  without_zip,
}
import ./scenes {
  add_announced, add_draft, check_waits_for, give_notice, hire, let_pass, publish_edition,
  status_of, with_live_shop, with_server,
}

with scenarios

test "a draft that removes or retypes what holds a field waits for that field's date" {
  with_live_shop(mia => {
    long = give_notice(mia, add_draft(mia, without_zip(shop)), days: 365)
    holders = [
      without_address(shop),
      edited(shop, `{"type": "Address"}`, `{"type": "string"}`),
      without_operation(shop, "getOrder"),
      edited(shop, `"output": "Order"`, `"output": "Order[]"`),
    ].map(it => add_announced(mia, it))
    others = [
      edited(shop, `"quantity":`, `"count":`),
      moved_under(shop, "/v2"),
      edited(shop, `"street":`, `"road":`),
      without_operation(shop, "listCategories"),
    ].map(it => add_announced(mia, it))

    later = let_pass(day * 30)
    for draft in holders { check_waits_for(later, draft, long) }
    for draft in others { expect status_of(later, draft) == "ready" }

    expect later.delete("/notices/{long.text_at("id")}").status() == 204
    for draft in holders { expect status_of(later, draft) == "ready" }
  })
}

test "a draft that removes a field waits for the date of a value that it accepts" {
  with_live_shop(mia => {
    live = with_optional_depot(shop, "Status")
    publish_edition(mia, live)
    long = give_notice(mia, add_draft(mia, edited(live, `"open", `, "")), days: 365)
    if each(false, true) { publish_edition(mia, with_optional_depot(shop, "string")) }

    // The notice doesn't mention the output's value, which may go at any time.
    no_status = edited(anonymous().get("/reference").json_at("description"), `"status":`, `"step":`)
    (input, output) = (add_announced(mia, shop), add_announced(mia, no_status))
    later = let_pass(day * 30)
    check_waits_for(later, input, long)
    expect status_of(later, output) == "ready"
  })
}

// The notice empties a side that's an even number of steps around its ring, and the draft takes one
// that's an odd number around its own, so they never meet.
test "a draft waits for a removal that's too much work to tell from what it takes" {
  set_time_limit(5m)
  with_server(() => {
    mia = hire("mia", "maintainer")
    publish_edition(mia, ring_with_sides(1))
    size = each(4, 1_000)
    other = edited(
      ring_with_sides(size),
      `"T0":{"fields":{"side":{"type":"Side"}`,
      `"T0":{"fields":{"side":{"type":"empty"}`,
    )
    long = give_notice(mia, add_draft(mia, other), days: 60)
    draft = add_announced(
      mia,
      edited(
        ring_with_sides(size + 2),
        `"T1":{"fields":{"side":{"type":"Side"},`,
        `"T1":{"fields":{`,
      ),
    )
    later = let_pass(day * 30)
    if size == 4 {
      expect status_of(later, draft) == "ready"
    } else {
      check_waits_for(later, draft, long)
    }
  })
}

// Each type has a side, which is a record that has a key.
fn ring_with_sides(size: Int) -> Text {
  side = `"Side":{"fields":{"key":{"type":"string"}}},`
  edited(ring(size), `"types":{`, `"types":{` + side)
    .replace(`{"next":`, `{"side":{"type":"Side"},"next":`)
}

test "a field doesn't wait for the date of what holds it" {
  with_live_shop(mia => {
    holder = each(without_address(shop), without_operation(shop, "getOrder"))
    _ = give_notice(mia, add_draft(mia, holder), days: 365)
    draft = add_announced(mia, without_zip(shop))
    expect status_of(let_pass(day * 30), draft) == "ready"
  })
}

// ## Against the model, without the server

// Every record and enum is in use, and the last operation reaches no record.
fn nested_sketch() -> Sketch {
  Sketch {
    calls: [
      Call { input: :one(0), output: :one(1) },
      Call { input: :many(2, :list), output: :bare(:sizes) },
      Call { input: :bare(:sizes), output: :bare(:empty) },
    ],
    records: [
      [optional(:one(1)), optional(:bare(:integer))],
      [optional(:many(1, :map)), optional(:one(2))],
      [optional(:bare(:colors)), required(:bare(:string))],
    ],
    enums: [[true, true], [true, true]],
  }
}

// Each way to remove, retype or move one part of a sketch.
fn every_removal_or_change() -> List<Edit> {
  values: List<model.Value> = [:bare(:string), :bare(:empty), :many(2, :map)]
  var edits = List<Edit>()
  for number in 0..3 {
    edits.append([:set_call(number, none), :move(number)])
    for value in values {
      edits.append([:set_input(number, value), :set_output(number, value)])
    }

    for i in 0..2 {
      edits.push(:set_field(number, i, none))
      for value in values { edits.push(:set_field(number, i, optional(value))) }
      if number < 2 { edits.push(:flip_value(number, i)) }
    }
  }

  edits
}

// A safe edition may have turned an input's enum into a string since the notice.
test "a draft waits for a notice just if it shares a break or takes what holds a removal" {
  set_time_limit(5m)
  (earlier, edits) = (nested_sketch(), every_removal_or_change())
  live = each(earlier, earlier.after([:set_input(2, :bare(:string))]))
  other = Plan { live: earlier, draft: earlier.after([edits[each(0..edits.size)]]) }
  for one in edits {
    check_wait(Plan { live, draft: live.after([one]) }, [(other, 60)])
  }
}
