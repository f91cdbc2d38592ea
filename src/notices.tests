import server/scenarios { anonymous, day, kill, start }
import ./samples { edited, shop, with_city, without_zip }
import ./scenes { add_draft, give_notice, hire, with_live_shop }

with scenarios

fn period_of(notice: scenarios.Reply) -> Duration {
  json.decode<Moment>(notice.json_at("ends_at")) - json.decode<Moment>(notice.json_at("given_at"))
}

test "anyone can read a notice, which shows only a draft's breaking changes" {
  with_live_shop(mia => {
    draft = add_draft(mia, without_zip(with_city(shop)))
    expect period_of(give_notice(mia, draft)) == day * 30

    listed = anonymous().get("/notices")
    expect listed.int_at("notices.0.changes.size") == 2
    expect listed.contains("zip") and not listed.contains("city")
  })
}

test "a notice shows a new required input, and a new value of an output" {
  with_live_shop(mia => {
    draft = edited(shop, `"sku":`, `"depot": {"type": "string", "required": true}, "sku":`)
    _ = give_notice(mia, add_draft(mia, edited(draft, `"shipped"`, `"shipped", "lost"`)))
    shown = json.decode<List<Change>>(anonymous().get("/notices").json_at("notices.0.changes"))
    expect shown.map(change => "{change.kind} {change.member else ""}").sorted()
      == ["output_value_added lost", "required_input_added depot"]
  })
}

test "a notice may be longer than the operator's minimum, but not shorter" {
  with_live_shop(mia => {
    kill()
    start(["NOTICE_DAYS=60"])
    draft = add_draft(mia, without_zip(shop))
    expect give_notice(mia, draft, days: 59).text_at("error") == "notice_too_short"
    expect period_of(give_notice(mia, draft)) == day * 60
    expect period_of(give_notice(mia, draft, days: 90)) == day * 90
  })
}

test "a safe draft has nothing to give notice of" {
  with_live_shop(mia => {
    expect give_notice(mia, add_draft(mia, with_city(shop))).text_at("error") == "not_breaking"
  })
}

test "an engineer can't give a notice, or end one by withdrawing it or discarding its draft" {
  with_live_shop(mia => {
    eve = hire("eve", "engineer")
    draft = add_draft(eve, without_zip(shop))
    expect give_notice(eve, draft).status() == 403

    notice = "/notices/{give_notice(mia, draft).text_at("id")}"
    expect eve.delete(notice).status() == 403
    expect eve.delete(draft).text_at("error") == "has_notices"

    expect mia.delete(notice).status() == 204
    expect anonymous().get("/notices").int_at("notices.size") == 0
    expect eve.delete(draft).status() == 204
  })
}
