import error
import ./comparison { compare }
import ./model { differences_by_path, Edit, every_slot, Sketch, Slot, with_field }
import ./samples { edited, keyed_ring, parse, ring, shop, with_city, without_zip }

fn between(live: Str, draft: Str) -> Comparison { compare(parse(live), parse(draft)) }

// Whether a notice that the shop's zip will go covers this draft of this edition.
fn zip_notice_covers(live: Str, draft: Str) -> Bool {
  covers(between(shop, without_zip(shop)), between(live, draft), shows_types: true)
}

test "a notice still covers a draft that gains safe changes" {
  expect zip_notice_covers(shop, without_zip(with_city(shop)))
}

test "a notice doesn't cover a breaking change that's added later" {
  expect not zip_notice_covers(shop, edited(without_zip(shop), "POST", "PUT"))
  expect not zip_notice_covers(shop, edited(without_zip(shop), "street", "road"))
}

test "a notice outlasts an edition that adds a field or renames a type" {
  live = each(with_city(shop), shop.replace("Address", "Location"))
  expect zip_notice_covers(live, without_zip(live))
}

test "a notice doesn't cover a field or an operation that has since begun to use the type" {
  live = each(
    edited(shop, `"buyer":`, `"depot": {"type": "Address"}, "buyer":`),
    edited(
      shop,
      `"getOrder":`,
      `"me": {"method": "GET", "path": "/me", "output": "Customer"}, "getOrder":`,
    ),
  )
  expect not zip_notice_covers(live, without_zip(live))
}

test "a notice about every second level of a recursive type doesn't cover every level" {
  required = `{"key":{"type":"string","required":true},"next":`
  every_level = between(ring(1), edited(ring(1), `{"next":`, required))
  even_levels = between(ring(1), edited(ring(2), `{"next":{"type":"T1"`, required + `{"type":"T1"`))
  expect covers(every_level, even_levels, shows_types: true)
  expect not covers(even_levels, every_level, shows_types: true)
}

test "a comparison covers itself" (live: Sketch, draft: Sketch) {
  comparison = compare(live.description(), draft.description())
  expect covers(comparison, comparison, shows_types: true)
}

test "what's covered was announced on every path" (live: Sketch, planned: List<Edit>, since: Edit) {
  later = live.after([since])
  announced = compare(live.description(), live.after(planned).description())
  if covers(
    announced,
    compare(later.description(), later.after(planned).description()),
    shows_types: true,
  ) {
    told = differences_by_path(live, live.after(planned))
    for met, _ in differences_by_path(later, later.after(planned)) {
      if met.breaking { expect told.has(met) }
    }
  }
}

test "a notice about one field covers just the drafts that break it in the same way" {
  live = with_field(
    each(
      none,
      some(Slot { value: :bare(:integer), is_required: true }),
      some(Slot { value: :bare(:colors), is_required: false }),
      some(Slot { value: :many(1, :map), is_required: true }),
    )
  )

  drafts = every_slot().map(slot => with_field(slot))
  comparisons = drafts.map(draft => compare(live.description(), draft.description()))
  found = drafts.map(draft => differences_by_path(live, draft))
  for planned, announced in comparisons {
    for revised, current in comparisons {
      is_told = found[revised].all((met, _) => not met.breaking or found[planned].has(met))
      expect covers(announced, current, shows_types: true) == is_told

      needs_a_type = found[revised].any((met, _) => drafts[revised].new_type(met) is not none)
      expect covers(announced, current, shows_types: false) == (is_told and not needs_a_type)
    }
  }
}

test "a notice that's too much work to check is refused, and not taken to cover the draft" {
  drafts = [500, 501].map(size => between(ring(1), keyed_ring(size)))
  expect covers(drafts[0], drafts[1], shows_types: true) fails error.Error { status: 422, .. }
}
