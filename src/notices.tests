import server/scenarios { anonymous, day, kill, start }
import ./samples {
  edited, shop, with_city, with_depot, with_optional_depot, with_order_doc, without_zip,
}
import ./scenes {
  add_announced, add_draft, give_notice, hire, let_pass, log_in, merge_draft, publish_draft,
  publish_edition, sign_up, status_of, with_live_shop,
}

with scenarios

fn period_of(notice: scenarios.Reply) -> Duration {
  json.decode<Moment>(notice.json_at("ends_at")) - json.decode<Moment>(notice.json_at("given_at"))
}

test "anyone can read a notice, which shows only a draft's breaking changes" {
  with_live_shop(mia => {
    draft = add_draft(mia, without_zip(with_city(shop)))
    expect period_of(give_notice(mia, draft)) == day * 30

    listed = anonymous().get("/notices")
    expect listed.int_at("notices.0.changes.size") == 2
    expect listed.contains("zip") and not listed.contains("city")
  })
}

test "a notice shows a new required input, and a new value of an output" {
  with_live_shop(mia => {
    draft = edited(shop, `"sku":`, `"depot": {"type": "string", "required": true}, "sku":`)
    _ = add_announced(mia, edited(draft, `"shipped"`, `"shipped", "lost"`))
    shown = json.decode<List<Change>>(anonymous().get("/notices").json_at("notices.0.changes"))
    expect shown.map(change => "{change.kind} {change.member else ""}").sorted()
      == ["output_value_added lost", "required_input_added depot"]
  })
}

test "a notice may be longer than the operator's minimum, but not shorter" {
  with_live_shop(mia => {
    kill()
    start(["NOTICE_DAYS=60"])
    draft = add_draft(mia, without_zip(shop))
    expect give_notice(mia, draft, days: 59).text_at("error") == "notice_too_short"
    expect period_of(give_notice(mia, draft)) == day * 60
    expect period_of(give_notice(mia, draft, days: 90)) == day * 90
  })
}

test "a safe draft has nothing to give notice of" {
  with_live_shop(mia => {
    expect give_notice(mia, add_draft(mia, with_city(shop))).text_at("error") == "not_breaking"
  })
}

test "a notice's period is checked first, then its draft's base, and then that the draft breaks" {
  with_live_shop(mia => {
    _ = add_announced(mia, with_depot(shop, "string"))
    draft = add_draft(mia, with_optional_depot(shop, "integer"))
    expect status_of(mia, draft) == "contradicts_notice"
    for code in ["not_breaking", "behind"] {
      if code == "behind" {
        publish_edition(mia, with_order_doc(shop, "Shows an order."))
      }

      (refused, short) = (give_notice(mia, draft), give_notice(mia, draft, days: 29))
      expect refused.status() == 409 and refused.text_at("error") == code
      expect short.status() == 400 and short.text_at("error") == "notice_too_short"
    }
  })
}

test "a notice has 1 to 3,650 days, and a message of 1 to 10,000 characters" {
  with_live_shop(mia => {
    draft = add_draft(mia, without_zip(shop))
    for (days, length, field) in [
      (0, 1, "days"),
      (3_651, 1, "days"),
      (30, 0, "message"),
      (30, 10_001, "message"),
    ] {
      refused = give_notice(mia, draft, days, "é".repeat(length))
      expect refused.status() == 400 and refused.text_at("error") == "bad_request"
      expect refused.text_at("field") == field
    }

    expect give_notice(mia, draft, 3_650, "é".repeat(10_000)).status() == 201
  })
}

test "an engineer can't give a notice, or end one by withdrawing it or discarding its draft" {
  with_live_shop(mia => {
    eve = hire("eve", "engineer")
    draft = add_draft(eve, without_zip(shop))
    expect give_notice(eve, draft).status() == 403

    notice = "/notices/{give_notice(mia, draft).text_at("id")}"
    expect eve.delete(notice).status() == 403
    expect eve.delete(draft).text_at("error") == "has_notices"

    expect mia.delete(notice).status() == 204
    expect anonymous().get("/notices").int_at("notices.size") == 0
    expect eve.delete(draft).status() == 204
  })
}

test "a notice stays open when another draft makes its change, until its own is published" {
  with_live_shop(mia => {
    expect sign_up("ann").put("/registrations/getOrder", "").status() == 204
    (a, b) = (add_draft(mia, without_zip(shop)), add_draft(mia, without_zip(shop)))
    id = give_notice(mia, a).text_at("id")
    _ = give_notice(mia, b)
    later = let_pass(day * 30)
    expect publish_draft(later, b).status() == 201
    for page in [anonymous().get("/notices"), log_in("ann").get("/warnings")] {
      expect page.int_at("notices.size") == 1 and page.text_at("notices.0.id") == id
    }

    expect merge_draft(later, a, 1, 2).status() == 200
    report = later.get("{a}/changes")
    expect report.text_at("status") == "ready" and report.json_at("changes") == "[]"
    refused = later.delete(a)
    expect refused.status() == 409 and refused.text_at("error") == "has_notices"

    expect publish_draft(later, a).int_at("edition") == 3
    expect anonymous().get("/editions/3/changes").json_at("changes") == "[]"
    expect anonymous().get("/notices").int_at("notices.size") == 0
  })
}

test "a page's `next` still works once the notices around it are withdrawn" {
  with_live_shop(mia => {
    draft = add_draft(mia, without_zip(shop))
    ids = List.filled_by(3, _ => give_notice(mia, draft).text_at("id"))
    first = anonymous().get("/notices?limit=1")
    expect first.int_at("notices.size") == 1 and first.text_at("notices.0.id") == ids[0]
    for id in ids[..2] { expect mia.delete("/notices/{id}").status() == 204 }

    rest = anonymous().get("/notices?from={first.text_at("next")}")
    expect rest.int_at("notices.size") == 1 and rest.text_at("notices.0.id") == ids[2]
    expect not rest.contains(`"next"`)
  })
}

test "a page has 1 to 200 notices" {
  with_live_shop(_ => {
    for limit in [0, 201] {
      refused = anonymous().get("/notices?limit={limit}")
      expect refused.status() == 400 and refused.text_at("field") == "limit"
    }

    expect anonymous().get("/notices?limit=200").status() == 200
  })
}
