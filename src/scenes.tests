// Helpers for the tests that run the real server on a simulated network, disk and clock.
import json
import tasks
import server/scenarios { Reply, TestClient, anonymous, as_user, day, move_clock }
import ./description { Description }
import ./main
import ./samples { parse, shop }

pub fn with_server(scene: fn()) {
  settings = ["ADMIN_NAME=root", "ADMIN_PASSWORD=root's password"]
  scenarios.run(main.main, settings: settings, scene)
}

fn login_of(name: Str) -> Text {
  json.object().put("name", name).put("password", "{name}'s password").finish()
}

pub fn sign_up(name: Str) -> TestClient {
  as_user(name).with_login(anonymous().post("/join", login_of(name)))
}

pub fn log_in(name: Str) -> TestClient {
  as_user(name).with_login(anonymous().post("/login", login_of(name)))
}

pub fn admin() -> TestClient { log_in("root") }

// Returns the maintainer's new session, since one lasts for only 30 days.
pub fn let_pass(time: Duration) -> TestClient {
  move_clock(time)
  log_in("mia")
}

pub fn hire(name: Str, role: Str) -> TestClient {
  client = sign_up(name)
  appointment = json.object().put("role", role).finish()
  expect admin().put("/members/{name}/role", appointment).status() == 204
  client
}

pub fn draft_body(description: Str, base: Int? = none) -> Text {
  named = if base is some(number) { "\"base_edition\":{number}," } else { "" }
  `{"title":"Next",` + named + `"description":` + description + "}"
}

// Returns the new draft's path.
pub fn add_draft(engineer: TestClient, description: Str, base: Int? = none) -> Text {
  "/drafts/{engineer.post("/drafts", draft_body(description, base)).text_at("id")}"
}

pub fn revise_draft(
  engineer: TestClient,
  draft: Str,
  revision: Int,
  description: Str,
  base: Int? = none,
) -> Reply {
  engineer.put(draft, "\{\"revision\":{revision}," + draft_body(description, base).trim_prefix(`{`))
}

pub fn listed_draft(engineer: TestClient, position: Int) -> Text {
  "/drafts/{engineer.get("/drafts").text_at("drafts.{position}.id")}"
}

pub fn drafted(engineer: TestClient, draft: Str) -> Description {
  parse(engineer.get(draft).json_at("description"))
}

pub fn status_of(engineer: TestClient, draft: Str) -> Text {
  engineer.get("{draft}/changes").text_at("status")
}

// The body that says which revision a maintainer has reviewed, and against which edition.
pub fn reviewed(revision: Int, live_edition: Int) -> Text {
  json.object().put("revision", revision).put("live_edition", live_edition).finish()
}

pub fn merge_draft(
  engineer: TestClient,
  draft: Str,
  revision: Int,
  live_edition: Int,
  choices: Str? = none,
) -> Reply {
  listed = if choices is some(items) { ",\"choices\":[{items}]" } else { "" }
  engineer.post("{draft}/merge", reviewed(revision, live_edition).trim_suffix("}") + listed + "}")
}

// Reviews a draft as it is now, and asks to publish it.
pub fn publish_draft(maintainer: TestClient, draft: Str) -> Reply {
  review = maintainer.get("{draft}/changes")
  body = reviewed(review.int_at("revision"), review.int_at("live_edition"))
  maintainer.post("{draft}/publish", body)
}

pub fn publish_edition(maintainer: TestClient, description: Str) {
  expect publish_draft(maintainer, add_draft(maintainer, description)).status() == 201
}

pub fn restore_edition(maintainer: TestClient, number: Int, live_edition: Int) -> Reply {
  maintainer.post(
    "/editions/{number}/restore",
    json.object().put("live_edition", live_edition).finish(),
  )
}

// Reviews a draft as it is now, and gives notice of it.
pub fn give_notice(
  maintainer: TestClient,
  draft: Str,
  days: Int? = none,
  message: Str = "Please move on.",
) -> Reply {
  review = maintainer.get("{draft}/changes")
  body = json.object()
    .put("revision", review.int_at("revision"))
    .put("live_edition", review.int_at("live_edition"))
    .put("message", message)
    .put("days", days)
  maintainer.post("{draft}/notices", body.finish())
}

// Returns the path of a new draft, which has the shortest notice.
pub fn add_announced(maintainer: TestClient, description: Str) -> Text {
  draft = add_draft(maintainer, description)
  expect give_notice(maintainer, draft).status() == 201
  draft
}

// Returns the maintainer's new session.
pub fn publish_after_notice(maintainer: TestClient, description: Str) -> TestClient {
  draft = add_announced(maintainer, description)
  later = let_pass(day * 30)
  expect publish_draft(later, draft).status() == 201
  later
}

// Makes two requests at the same time, in each order that the simulation tries, and returns both
// results.
pub fn at_once<T>(first: concurrent fn() -> T, second: concurrent fn() -> T) -> List<T> {
  simulate(only: [], () => tasks.map_index(2, i => if i == 0 { first() } else { second() }))
}

// Runs a scene with a maintainer, who has published the sample shop as edition 1.
pub fn with_live_shop(scene: fn(TestClient)) {
  with_server(() => {
    mia = hire("mia", "maintainer")
    publish_edition(mia, shop)
    scene(mia)
  })
}

// ## Checks of a draft's status

// Checks that the draft waits until this notice ends.
pub fn check_waits_for(maintainer: TestClient, draft: Str, notice: Reply) {
  expect maintainer.get("{draft}/changes").text_at("ready_at") == notice.text_at("ends_at")
  expect status_of(maintainer, draft) == "waiting"
  expect publish_draft(maintainer, draft).text_at("error") == "waiting"
}

// Checks that both the review and the refusal to publish name this notice.
pub fn check_contradicts(maintainer: TestClient, draft: Str, notice_id: Str) {
  report = maintainer.get("{draft}/changes")
  expect report.text_at("status") == "contradicts_notice" and not report.contains("ready_at")
  expect report.text_at("notice_id") == notice_id

  refused = publish_draft(maintainer, draft)
  expect refused.status() == 409 and refused.text_at("error") == "contradicts_notice"
  expect refused.text_at("message").contains(notice_id)
}
