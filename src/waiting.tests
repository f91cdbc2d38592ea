import ./model { Edit, every_slot, optional, Plan, required, Sketch, with_field }
import ./model_checks { check_wait }
import ./retirement { Days }

test "a draft waits for a notice about one field just if it shares a break or takes a holder" {
  set_time_limit(5m)
  was = each(none, optional(:bare(:integer)), required(:bare(:colors)), optional(:many(1, :map)))
  then = each(was, none)
  for announced in every_slot() {
    other = Plan { live: with_field(then), draft: with_field(announced) }
    for now in every_slot().filter(slot => slot?.value is none | some(:wrapped(_, :bare))) {
      check_wait(Plan { live: with_field(was), draft: with_field(now) }, [(other, 60)])
    }
  }
}

test "a draft waits for the latest notice that shares a break with it, on any path" (
  live: Sketch,
  draft: Sketch,
  since: Edit,
  others: [(Edit, Days); 2],
) {
  earlier = live.after([since])
  check_wait(Plan { live, draft }, others.map(((one, days)) => {
    (Plan { live: earlier, draft: earlier.after([one]) }, days)
  }))
}
