// Tests of the whole server. Those of access and secrecy find every route by themselves, including
// any that's added later.
import server/access_test { Customer }
import server/request_search
import server/scenarios { TestClient, anonymous }
import server/two_worlds
import ./samples { edited, shop, with_city, with_depot_record, with_gift, without_zip }
import ./scenes {
  add_draft, admin, draft_body, give_notice, hire, log_in, publish_edition, restore_edition,
  revise_draft, sign_up, with_live_shop,
}

with scenarios

test "the health check needs no token" {
  with_live_shop(_ => {
    reply = anonymous().get("/healthz")
    expect reply.status() == 200 and reply.body == "ok"
  })
}

// The drafts and the notice are the team's, so they aren't made in a partner's set-up.
fn with_staff(scene: fn()) {
  with_live_shop(mia => {
    draft = add_draft(hire("eve", "engineer"), shop)
    _ = revise_draft(mia, draft, 1, without_zip(shop))
    _ = give_notice(mia, draft)
    _ = add_draft(mia, shop, base: 0)  // This one has something to merge.
    scene()
  })
}

fn set_up_partner(name: Str) -> Customer {
  (partner, spare) = (sign_up(name), log_in(name))
  _ = partner.put("/registrations/getOrder", "")

  (mia, eve) = (log_in("mia"), log_in("eve"))
  Customer {
    people: [partner],
    staff: [admin(), mia, eve],
    staff_only: [
      "/drafts/*",
      "POST /editions/:number/restore",
      "DELETE /notices/:id",
      "/members/*",
      "GET /staff",
    ],
    refused: [
      (eve, "POST /drafts/:id/notices"),
      (eve, "POST /drafts/:id/publish"),
      (eve, "POST /editions/:number/restore"),
      (eve, "DELETE /notices/:id"),
      (eve, "/members/*"),
      (mia, "/members/*"),
      (eve, "GET /staff"),
      (mia, "GET /staff"),
    ],
    leavers: [(spare, spare.new_request("POST", "/logout", ""))],
  }
}

// The access test can't find a publication or a restore that works by itself.
fn set_up_with_edition(name: Str) -> Customer {
  partner = set_up_partner(name)
  mia = partner.staff[1]
  publish_edition(mia, shop)
  expect restore_edition(mia, 1, mia.get("/reference").int_at("edition")).status() == 201
  partner
}

test "each route keeps partners apart, and refuses the roles that it isn't for" {
  set_time_limit(5m)

  // Editions are public.
  access_test.run(with_staff, set_up_with_edition, [:shared("/editions/*")])
}

test "no sequence of requests breaks a rule" (seed: request_search.Seed) {
  set_time_limit(5m)
  request_search.run(with_staff, seed, set_up_partner)
}

// two_worlds can't find arguments for these routes by itself.
fn try_other_routes(outsiders: [TestClient]) {
  id = anonymous().get("/notices").text_at("notices.0.id")
  for outsider in outsiders {
    _ = outsider.delete("/notices/{id}")
    _ = restore_edition(outsider, 1, anonymous().get("/reference").int_at("edition"))
  }
}

test "nobody else can tell what a partner has registered" {
  set_time_limit(5m)
  two_worlds.run(with_staff, worlds => {
    ann = set_up_partner("ann").people[0]
    outsiders = [set_up_partner("bo").people[0], log_in("eve"), log_in("mia"), admin(), anonymous()]
    newcomer = sign_up("cy")
    publish_edition(log_in("mia"), shop)  // Now there's an edition to restore.
    _ = worlds.secretly(ann, outsiders, () => {
      // A first one adds a row, which could be counted.
      _ = newcomer.put("/registrations/placeOrder", "")
      ann.put("/registrations/placeOrder", "")
    })

    try_other_routes(outsiders)
  })
}

test "only an admin can tell who is staff" {
  set_time_limit(5m)
  two_worlds.run(with_staff, worlds => {
    outsiders = [set_up_partner("ann").people[0], log_in("eve"), log_in("mia"), anonymous()]
    (root, _) = (admin(), sign_up("cy"))
    _ = worlds.secretly(root, outsiders, () => root.put("/members/cy/role", `{"role":"admin"}`))
    try_other_routes(outsiders)
  })
}

// Adds an operation that outsiders mustn't hear of yet.
fn with_launch(text: Str) -> Text {
  launch = `"launch": {"method": "POST", "path": "/launch", "input": "Address"},`
  edited(text, `"getOrder":`, launch + `"getOrder":`)
}

test "nobody outside the team can tell that there's a draft" {
  set_time_limit(5m)
  two_worlds.run(with_staff, worlds => {
    eve = log_in("eve")
    outsiders = [set_up_partner("ann").people[0], anonymous()]
    _ = worlds.secretly(eve, outsiders, () => eve.post("/drafts", draft_body(with_launch(shop))))
    _ = outsiders[0].put("/registrations/launch", "")
    try_other_routes(outsiders)
  })
}

test "a notice gives away none of its draft's safe changes or docs" {
  set_time_limit(5m)
  two_worlds.run(with_staff, worlds => {
    eve = log_in("eve")
    outsiders = [set_up_partner("ann").people[0], anonymous()]
    draft = add_draft(eve, shop)
    breaking = with_depot_record(without_zip(shop))
    with_secrets = with_gift(with_launch(with_city(breaking))).replace("Dora", "Dan")
    _ = worlds.secretly_either(
      eve,
      outsiders,
      () => revise_draft(eve, draft, 1, breaking),
      () => revise_draft(eve, draft, 1, with_secrets),
    )

    expect give_notice(log_in("mia"), draft).status() == 201
    try_other_routes(outsiders)
  })
}
