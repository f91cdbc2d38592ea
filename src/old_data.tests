// Runs today's server on data that an early release saved.
import server/scenarios { TestClient, anonymous, day }
import ./main
import ./samples { parse, shop, with_optional_depot, with_order_doc, without_address, without_zip }
import ./scenes {
  add_announced, drafted, give_notice, let_pass, listed_draft, log_in, merge_draft, publish_draft,
  publish_edition, restore_edition, revise_draft, status_of,
}

with scenarios

// Runs a scene, with an admin, on data that was saved before notices showed types or drafts had
// bases. The shop is live. The first draft requires a `depot` string and the second removes the
// zip, each with a year's notice from 2027-01-06.
fn with_old_data(scene: fn(TestClient)) {
  files: [(Str, [u8]); 3] = [
    ("data/state.0", old_0),
    ("data/state.1", old_1),
    ("data/state.end", old_end),
  ]
  settings = ["ADMIN_NAME=mia", "ADMIN_PASSWORD=mia's password"]
  scenarios.run(main.main, settings: settings, files: files, () => scene(log_in("mia")))
}

const old_0: [u8] = embed "../test/before_types/state.0"
const old_1: [u8] = embed "../test/before_types/state.1"
const old_end: [u8] = embed "../test/before_types/state.end"

// What that release sent for GET /notices.
const old_notices: Str = embed "../test/before_types/notices.json"

// ## Notices that show no types

test "an old notice reads as it did and keeps its date, but covers no change that needs a type" {
  with_old_data(mia => {
    notices = anonymous().get("/notices")
    expect notices.body == old_notices
    expect anonymous().get("/editions/1/changes").json_at("changes.0")
      == `{"kind":"operation_added","breaking":false,"affects":[{"operation":"listCategories"}]}`

    (depot, no_zip) = (listed_draft(mia, 0), listed_draft(mia, 1))
    expect status_of(mia, depot) == "needs_notice"
    expect status_of(mia, no_zip) == "waiting"
    expect mia.get("{no_zip}/changes").text_at("ready_at") == notices.text_at("notices.1.ends_at")

    _ = give_notice(mia, depot)
    expect mia.get("{depot}/changes").text_at("ready_at") == notices.text_at("notices.0.ends_at")
    expect publish_draft(let_pass(day * 365), no_zip).status() == 201
  })
}

test "an old notice of a new input doesn't cover its becoming required" {
  with_old_data(mia => {
    publish_edition(mia, with_optional_depot(shop, "string"))
    expect status_of(mia, listed_draft(mia, 0)) == "needs_notice"
  })
}

test "an old notice binds no optional input to a type" {
  with_old_data(mia => { publish_edition(mia, with_optional_depot(shop, "integer")) })
}

test "a draft that removes what holds a field waits for an old notice's date" {
  with_old_data(mia => {
    draft = add_announced(mia, without_address(shop))
    expect mia.get("{draft}/changes").text_at("ready_at")
      == anonymous().get("/notices").text_at("notices.1.ends_at")
  })
}

// ## Drafts that have no base

test "an old draft has no base until a PUT names one" {
  with_old_data(mia => {
    draft = listed_draft(mia, 1)
    expect revise_draft(mia, draft, 1, shop).status() == 200
    for route in ["/drafts", draft, "{draft}/changes"] {
      expect not mia.get(route).contains("base_edition")
    }

    expect revise_draft(mia, draft, 2, shop, base: 1).int_at("base_edition") == 1
  })
}

test "an old draft keeps its date, and can be merged once it has a base" {
  with_old_data(mia => {
    draft = listed_draft(mia, 1)
    publish_edition(mia, with_order_doc(shop, "Theirs"))
    report = mia.get("{draft}/changes")
    expect report.text_at("status") == "waiting" and not report.contains("base_edition")
    expect report.text_at("ready_at") == anonymous().get("/notices").text_at("notices.1.ends_at")
    refused = merge_draft(mia, draft, 1, 2)
    expect refused.status() == 409 and refused.text_at("error") == "no_base"
    expect merge_draft(mia, draft, 2, 1).text_at("error") == "draft_changed"
    expect merge_draft(mia, draft, 1, 1).text_at("error") == "edition_changed"

    _ = revise_draft(mia, draft, 1, without_zip(shop), base: 1)
    expect merge_draft(mia, draft, 2, 2).status() == 200
    expect drafted(mia, draft) == parse(with_order_doc(without_zip(shop), "Theirs"))
  })
}

// ## Editions

test "an edition that an old release saved can be restored" {
  with_old_data(mia => {
    first = anonymous().get("/editions/1")
    expect not first.contains("restored_from")
    publish_edition(mia, with_order_doc(shop, "Wrong"))
    expect restore_edition(mia, 1, 2).status() == 201
    expect anonymous().get("/reference").json_at("description") == first.json_at("description")
    expect anonymous().get("/notices").body == old_notices
  })
}
