// How a draft's own notices decide its status. review.tests has the order of the five statuses.
import server/scenarios { anonymous, day, power_loss, start }
import ./samples { edited, keyed_ring, ring, shop, with_city, without_zip }
import ./scenes {
  add_announced, add_draft, give_notice, hire, let_pass, publish_draft, publish_edition, reviewed,
  revise_draft, with_live_shop, with_server,
}

with scenarios

test "a breaking draft isn't published without notice" {
  with_live_shop(mia => {
    expect publish_draft(mia, add_draft(mia, without_zip(shop))).text_at("error") == "needs_notice"
    expect anonymous().get("/reference").int_at("edition") == 1
  })
}

test "a breaking draft is published once its notice has run, even across a power failure" {
  with_live_shop(mia => {
    draft = add_draft(mia, without_zip(shop))
    ends_at = give_notice(mia, draft).text_at("ends_at")
    power_loss()
    start([])
    expect mia.get("{draft}/changes").text_at("ready_at") == ends_at
    expect publish_draft(let_pass(day * 30 - 1m), draft).text_at("error") == "waiting"
    expect publish_draft(let_pass(1m), draft).status() == 201
    expect anonymous().get("/notices").int_at("notices.size") == 0
  })
}

test "a breaking change that's added after the notice needs a period of its own" {
  with_live_shop(mia => {
    draft = add_announced(mia, without_zip(shop))
    _ = revise_draft(mia, draft, 1, edited(without_zip(shop), "POST", "PUT"))
    later = let_pass(day * 30)
    expect publish_draft(later, draft).text_at("error") == "needs_notice"

    _ = give_notice(later, draft)
    expect publish_draft(later, draft).text_at("error") == "waiting"
    expect publish_draft(let_pass(day * 30), draft).status() == 201
  })
}

test "a notice keeps running while safe editions are published" {
  with_live_shop(mia => {
    draft = add_announced(mia, without_zip(shop))
    publish_edition(mia, with_city(shop))

    // As it stands, the draft would now remove the city too.
    later = let_pass(day * 30)
    _ = revise_draft(later, draft, 1, without_zip(shop), base: 2)
    expect publish_draft(later, draft).text_at("error") == "needs_notice"
    _ = revise_draft(later, draft, 2, without_zip(with_city(shop)))
    expect publish_draft(later, draft).int_at("edition") == 3
  })
}

test "a shorter notice doesn't cut a longer one short" {
  with_live_shop(mia => {
    draft = add_draft(mia, without_zip(shop))
    for days in each([90, 30], [30, 90]) { _ = give_notice(mia, draft, days: days) }
    expect publish_draft(let_pass(day * 89), draft).text_at("error") == "waiting"
    expect publish_draft(let_pass(day), draft).status() == 201
  })
}

test "a withdrawn notice, or another draft's, doesn't count" {
  with_live_shop(mia => {
    (draft, twin) = (add_draft(mia, without_zip(shop)), add_draft(mia, without_zip(shop)))
    _ = give_notice(mia, twin)
    expect mia.delete("/notices/{give_notice(mia, draft).text_at("id")}").status() == 204
    expect publish_draft(let_pass(day * 30), draft).text_at("error") == "needs_notice"
  })
}

test "a new notice lets a draft through when its old one is too much work to check" {
  set_time_limit(5m)
  with_server(() => {
    mia = hire("mia", "maintainer")
    publish_edition(mia, ring(1))
    draft = add_draft(mia, keyed_ring(500))
    _ = give_notice(mia, draft, days: 60)
    _ = revise_draft(mia, draft, 1, keyed_ring(501))
    expect mia.post("{draft}/publish", reviewed(2, 1)).text_at("error") == "needs_notice"

    // The old notice's date still holds.
    expect give_notice(mia, draft).status() == 201
    expect publish_draft(let_pass(day * 30), draft).text_at("error") == "waiting"
    expect publish_draft(let_pass(day * 30), draft).status() == 201
  })
}
