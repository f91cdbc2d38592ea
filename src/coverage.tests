import ./comparison { compare }
import ./model { differences_by_path, Edit, Sketch }
import ./samples { edited, parse, ring, shop, with_city, without_zip }

fn between(live: Str, draft: Str) -> Comparison { compare(parse(live), parse(draft)) }

// Whether a notice that the shop's zip will go covers this draft of this edition.
fn zip_notice_covers(live: Str, draft: Str) -> Bool {
  covers(between(shop, without_zip(shop)), between(live, draft))
}

test "a notice still covers a draft that gains safe changes" {
  expect zip_notice_covers(shop, without_zip(with_city(shop)))
}

test "a notice doesn't cover a breaking change that's added later" {
  expect not zip_notice_covers(shop, edited(without_zip(shop), "POST", "PUT"))
  expect not zip_notice_covers(shop, edited(without_zip(shop), "street", "road"))
}

test "a notice outlasts an edition that adds a field or renames a type" {
  live = each(with_city(shop), shop.replace("Address", "Location"))
  expect zip_notice_covers(live, without_zip(live))
}

test "a notice doesn't cover a field or an operation that has since begun to use the type" {
  live = each(
    edited(shop, `"buyer":`, `"depot": {"type": "Address"}, "buyer":`),
    edited(
      shop,
      `"getOrder":`,
      `"me": {"method": "GET", "path": "/me", "output": "Customer"}, "getOrder":`,
    ),
  )
  expect not zip_notice_covers(live, without_zip(live))
}

test "a notice about every second level of a recursive type doesn't cover every level" {
  required = `{"key":{"type":"string","required":true},"next":`
  every_level = between(ring(1), edited(ring(1), `{"next":`, required))
  even_levels = between(ring(1), edited(ring(2), `{"next":{"type":"T1"`, required + `{"type":"T1"`))
  expect covers(every_level, even_levels)
  expect not covers(even_levels, every_level)
}

test "a comparison covers itself" (live: Sketch, draft: Sketch) {
  comparison = compare(live.description(), draft.description())
  expect covers(comparison, comparison)
}

test "what's covered was announced on every path" (live: Sketch, planned: List<Edit>, since: Edit) {
  later = live.after([since])
  announced = compare(live.description(), live.after(planned).description())
  if covers(announced, compare(later.description(), later.after(planned).description())) {
    told = differences_by_path(live, live.after(planned))
    for line, is_breaking in differences_by_path(later, later.after(planned)) {
      if is_breaking { expect told.has(line) }
    }
  }
}
