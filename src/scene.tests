// What the tests that run the whole server share.
import json
import server/scenarios { Reply, TestClient, as_user }
import ./main

pub const tokens: List<Text> = [
  "SITE_TOKENS=site:[REDACTED]",
  "EDITOR_TOKENS=hine:[REDACTED]",
]

pub fn with_server(scene: fn()) { scenarios.run(main.main, settings: tokens, scene) }

pub fn site() -> TestClient {
  as_user("site").with_header("authorization", "Bearer [REDACTED]")
}

pub fn editor() -> TestClient {
  as_user("hine").with_header("authorization", "Bearer [REDACTED]")
}

pub fn add_headwords(headwords: List<Text>) {
  body = json.object().put("headwords", headwords).finish()
  expect editor().post("/headwords", body).status() == 200
}

// A time in the hour before a scene starts.
fn time_at(second: Int) -> Text {
  "2027-03-01T08:{(second / 60).zero_pad(2)}:{(second % 60).zero_pad(2)}Z"
}

pub fn searched(visit: Str, second: Int, query: Str, results: Int) -> Text {
  json.object()
    .put("type", "search")
    .put("visit", visit)
    .put("at", time_at(second))
    .put("query", query)
    .put("results", results)
    .finish()
}

pub fn opened(visit: Str, second: Int, headword: Str) -> Text {
  json.object()
    .put("type", "open")
    .put("visit", visit)
    .put("at", time_at(second))
    .put("headword", headword)
    .finish()
}

pub fn post_events(events: [Text]) -> Reply {
  site().post("/events", `{"events":[` + events.join(",") + "]}")
}
