import ./model { Call, Edit, optional, Plan, required, Sketch }
import ./model_checks { check_wait }

// Every record and enum is in use, and the last operation reaches no record.
fn nested_sketch() -> Sketch {
  Sketch {
    calls: [
      Call { input: :one(0), output: :one(1) },
      Call { input: :many(2, :list), output: :bare(:sizes) },
      Call { input: :bare(:sizes), output: :bare(:empty) },
    ],
    records: [
      [optional(:one(1)), optional(:bare(:integer))],
      [optional(:many(1, :map)), optional(:one(2))],
      [optional(:bare(:colors)), required(:bare(:string))],
    ],
    enums: [[true, true], [true, true]],
  }
}

// Each way to remove, retype or move one part of a sketch.
fn every_removal_or_change() -> List<Edit> {
  values: List<model.Value> = [:bare(:string), :bare(:empty), :many(2, :map)]
  var edits = List<Edit>()
  for number in 0..3 {
    edits.append([:set_call(number, none), :move(number)])
    for value in values {
      edits.append([:set_input(number, value), :set_output(number, value)])
    }

    for i in 0..2 {
      edits.push(:set_field(number, i, none))
      for value in values { edits.push(:set_field(number, i, optional(value))) }
      if number < 2 { edits.push(:flip_value(number, i)) }
    }
  }

  edits
}

// A safe edition may have turned an input's enum into a string since the notice.
test "a draft waits for a notice just if it shares a break or takes what holds a removal" {
  set_time_limit(5m)
  (earlier, edits) = (nested_sketch(), every_removal_or_change())
  live = each(earlier, earlier.after([:set_input(2, :bare(:string))]))
  other = Plan { live: earlier, draft: earlier.after([edits[each(0..edits.size)]]) }
  for one in edits {
    check_wait(Plan { live, draft: live.after([one]) }, [(other, 60)])
  }
}
