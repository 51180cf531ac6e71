// What the tests that run the whole server share.
import json
import server/scenarios { TestClient, as_user }
import ./main

pub fn with_server(scene: fn()) {
  settings: List<Text> = [
    "SITE_TOKENS=site:[REDACTED]",
    "EDITOR_TOKENS=hine:[REDACTED]",
  ]
  scenarios.run(main.main, settings: settings, scene)
}

pub fn site() -> TestClient {
  as_user("site").with_header("authorization", "Bearer [REDACTED]")
}

pub fn editor() -> TestClient {
  as_user("hine").with_header("authorization", "Bearer [REDACTED]")
}

pub fn add_headwords(headwords: List<Text>) {
  body = json.object().put("headwords", headwords).finish()
  expect editor().post("/headwords", body).status() == 200
}
