// Helpers for the tests that run the real server on a simulated network, disk and clock.
import json
import server/scenarios { TestClient, anonymous, as_user }
import ./main

pub fn with_server(scene: fn()) {
  settings = ["ADMIN_NAME=root", "ADMIN_PASSWORD=root's password"]
  scenarios.run(main.main, settings: settings, scene)
}

fn login_of(name: Str) -> Text {
  json.object().put("name", name).put("password", "{name}'s password").finish()
}

pub fn sign_up(name: Str) -> TestClient {
  as_user(name).with_login(anonymous().post("/join", login_of(name)))
}

pub fn log_in(name: Str) -> TestClient {
  as_user(name).with_login(anonymous().post("/login", login_of(name)))
}

pub fn admin() -> TestClient { log_in("root") }

pub fn hire(name: Str, role: Str) -> TestClient {
  client = sign_up(name)
  appointment = json.object().put("role", role).finish()
  expect admin().put("/members/{name}/role", appointment).status() == 204
  client
}
