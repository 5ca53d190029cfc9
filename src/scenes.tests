// Helpers for the tests that run the real server on a simulated network, disk and clock.
import server/scenarios { TestClient, anonymous, as_user }
import ./main

pub fn with_server(scene: fn()) {
  scenarios.run(main.main, settings: ["ADMIN_NAME=root", "ADMIN_PASSWORD=root password"], scene)
}

fn enter(path: Str, name: Str) -> TestClient {
  as_user(name).with_login(anonymous().post(path, "name={name}&password={name}+password", :form))
}

pub fn sign_up(name: Str) -> TestClient { enter("/join", name) }
pub fn log_in(name: Str) -> TestClient { enter("/login", name) }
pub fn admin() -> TestClient { log_in("root") }

pub fn member_id(name: Str) -> Text {
  listed = admin().get("/members")
  for i in 0..listed.int_at("items.size") {
    if listed.text_at("items.{i}.name") == name { return listed.text_at("items.{i}.id") }
  }

  panic("there's no such member")
}
