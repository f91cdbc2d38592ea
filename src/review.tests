import tasks
import server/scenarios { anonymous }
import ./samples { edited, parse, shop, with_city, without_zip }
import ./scenes {
  add_draft, hire, publish_draft, reviewed, revise_draft, with_live_shop, with_server,
}

with scenarios

test "before the first edition, a draft only adds operations" {
  with_server(() => {
    eve = hire("eve", "engineer")
    report = eve.get("{add_draft(eve, shop)}/changes")
    expect report.int_at("live_edition") == 0 and report.int_at("changes.size") == 3
    for i in 0..3 {
      expect report.text_at("changes.{i}.kind") == "operation_added"
    }
  })
}

test "a safe draft is published at once, and the edition before it stays readable" {
  with_live_shop(mia => {
    draft = add_draft(mia, with_city(shop))
    expect publish_draft(hire("eve", "engineer"), draft).status() == 403
    expect publish_draft(mia, draft).int_at("edition") == 2
    expect mia.get(draft).status() == 404
    expect parse(anonymous().get("/reference").json_at("description")) == parse(with_city(shop))
    expect parse(anonymous().get("/editions/1").json_at("description")) == parse(shop)
    expect anonymous().get("/editions/2/changes").text_at("changes.0.member") == "city"
  })
}

test "reordering fields reports no change" {
  with_live_shop(mia => {
    street = `"street": {"type": "string", "required": true}`
    reordered = edited(without_zip(shop), street, street + `, "zip": {"type": "string"}`)
    expect mia.get("{add_draft(mia, reordered)}/changes").int_at("changes.size") == 0
  })
}

test "a breaking draft isn't published without notice" {
  with_live_shop(mia => {
    expect publish_draft(mia, add_draft(mia, without_zip(shop))).text_at("error") == "needs_notice"
    expect anonymous().get("/reference").int_at("edition") == 1
  })
}

test "a draft that was revised after its review isn't published" {
  with_live_shop(mia => {
    draft = add_draft(mia, shop)
    _ = revise_draft(mia, draft, 1, with_city(shop))
    expect mia.post("{draft}/publish", reviewed(1, 1)).text_at("error") == "draft_changed"
  })
}

test "of two drafts that are published at once, the second has to be reviewed again" {
  with_live_shop(mia => {
    drafts = [add_draft(mia, shop), add_draft(mia, with_city(shop))]
    statuses = simulate(only: [], () => {
      tasks.map_index(2, i => mia.post("{drafts[i]}/publish", reviewed(1, 1)).status())
    })

    expect statuses.sorted() == [201, 409]
  })
}

test "whatever fails, an acknowledged edition is kept and a retry doesn't publish it twice" {
  with_live_shop(mia => {
    path = "{add_draft(mia, with_city(shop))}/publish"
    client = mia.with_header("idempotency-key", "once")
    reply = simulate(() => client.post(path, reviewed(1, 1)))
    if reply.end is :status(201) { expect anonymous().get("/reference").int_at("edition") == 2 }

    expect client.post(path, reviewed(1, 1)).status() == 201
    expect anonymous().get("/reference").int_at("edition") == 2
  })
}
