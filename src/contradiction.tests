import ./model { Edit, every_slot, optional, Plan, Record, required, Sketch, Slot, with_field }
import ./model_checks { check_contradiction }

test "a draft contradicts a notice about one field just if it adds that as optional, of a bad type" {
  set_time_limit(5m)
  (then, was) =
    each<(Slot?, Slot?)>((none, none), (none, optional(:bare(:boolean))), (optional(:one(1)), none))
  for announced in every_slot() {
    given = Plan { live: with_field(then), draft: with_field(announced) }
    for now in every_slot() {
      check_contradiction(Plan { live: with_field(was), draft: with_field(now) }, [given])
    }
  }
}

// Since the notices, the live edition may have lost or reshaped whatever holds the field.
test "a draft contradicts just the notices that the model says, at any depth" (
  sketch: Sketch,
  record: Record,
  values: [model.Value; 3],
  since: [Edit; 2],
  revision: Edit,
) {
  before = sketch.after([:set_field(record, 0, none)])
  given = values[..2].map(value => {
    Plan { live: before, draft: sketch.after([:set_field(record, 0, required(value))]) }
  })

  draft = sketch.after([:set_field(record, 0, optional(values[2]))])
  for count in 0..=2 {
    for drafted in [draft, draft.after([revision])] {
      check_contradiction(Plan { live: before.after(since[..count]), draft: drafted }, given)
    }
  }
}
