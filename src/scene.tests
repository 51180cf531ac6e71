// What the tests that run the whole server share.
import json
import server/scenarios { Reply, TestClient, as_user }
import ./main
import ./shorthand

pub const tokens: List<Text> = [
  "SITE_TOKENS=site:[REDACTED]",
  "EDITOR_TOKENS=hine:[REDACTED],tama:[REDACTED]",
]

pub fn with_server(scene: fn()) { scenarios.run(main.main, settings: tokens, scene) }

pub fn site() -> TestClient {
  as_user("site").with_header("authorization", "Bearer [REDACTED]")
}

pub fn editor() -> TestClient {
  as_user("hine").with_header("authorization", "Bearer [REDACTED]")
}

pub fn other_editor() -> TestClient {
  as_user("tama").with_header("authorization", "Bearer [REDACTED]")
}

pub fn add_headwords(headwords: List<Text>) {
  body = json.object().put("headwords", headwords).finish()
  expect editor().post("/headwords", body).status() == 200
}

pub fn stored_headwords() -> Text { editor().get("/headwords").json_at("headwords") }

// In "ropu>rōpū,roro", a spelling is referred to two headwords. Others are like "marau=write".
pub fn post_decisions(written: [Str]) -> Reply {
  decisions = written.map(text => {
    (spelling, rest) = text.cut(if text.has('>') { '>' } else { '=' })
    tail = rest else panic("a decision has > or =")
    sent = json.object().put("spelling", spelling)
    if text.has('=') { return sent.put("decision", tail).finish() }
    sent.put("decision", "refer").put("headwords", tail.split(',').map(word => copy word)).finish()
  })

  editor().post("/decisions", `{"decisions":[` + decisions.join(",") + "]}")
}

pub fn decide(written: [Str]) {
  expect post_decisions(written).int_at("saved") == written.size
}

pub fn delete_headword(headword: Str) {
  expect editor().delete("/headwords/{headword.percent_encode()}").status() == 204
}

pub fn patch_headword(client: TestClient, headword: Str, spelling: Str) -> Reply {
  client.patch(
    "/headwords/{headword.percent_encode()}",
    json.object().put("spelling", spelling).finish(),
  )
}

pub fn correct(headword: Str, spelling: Str) {
  expect patch_headword(other_editor(), headword, spelling).text_at("headword") == spelling
}

// Writes out a page of the redirects, as in "ropu>rōpū ropu>roro".
pub fn published(target: Str = "/redirects") -> Text {
  page = site().get(target)
  List
    .filled_by(page.int_at("redirects.size"), row => {
      "{page.text_at("redirects.{row}.spelling")}>{page.text_at("redirects.{row}.headword")}"
    })
    .join(" ")
}

// Counts from an hour before a scene starts.
fn time_at(second: Int) -> Text {
  (hour, minute) = (8 + second / 3600, second / 60 % 60)
  "2027-03-01T{hour.zero_pad(2)}:{minute.zero_pad(2)}:{(second % 60).zero_pad(2)}Z"
}

pub fn searched(visit: Str, second: Int, query: Str, results: Int) -> Text {
  json.object()
    .put("type", "search")
    .put("visit", visit)
    .put("at", time_at(second))
    .put("query", query)
    .put("results", results)
    .finish()
}

pub fn opened(visit: Str, second: Int, headword: Str) -> Text {
  json.object()
    .put("type", "open")
    .put("visit", visit)
    .put("at", time_at(second))
    .put("headword", headword)
    .finish()
}

pub fn post_events(events: [Text]) -> Reply {
  site().post("/events", `{"events":[` + events.join(",") + "]}")
}

// Posts these visits, each made so many times. Their steps are a second apart unless a pause is
// given. A scene starts just after 9.
pub fn post_visits(visits: [(Int, Str)], name: Str = "v", hour: Int = 8) {
  var events = List<Text>()
  for kind, (times, steps) in visits {
    for time in 0..times {
      visit = "{name}{kind}-{time}"
      for event in shorthand.visit(steps, pace: 1s) {
        second = (hour - 8) * 3600 + event.at.seconds()
        events.push(match event.action {
          :searched(query, results) => searched(visit, second, query, results)
          :opened(headword) => opened(visit, second, headword)
        })
      }
    }
  }

  expect post_events(events).status() == 200
}

pub fn with_visits(headwords: List<Text>, visits: [(Int, Str)], scene: fn()) {
  with_server(() => {
    add_headwords(headwords)
    post_visits(visits)
    scene()
  })
}

const lists: List<Text> = ["/missing-words", "/cross-references", "/unconfirmed-spellings"]

pub fn bodies() -> List<Text> { lists.map(path => editor().get(path).body) }

pub fn field(path: Str, name: Str) -> Text { editor().get(path).json_at("items.{name}") }

// Writes out every row of the three lists, with its visits.
pub fn listed() -> List<Text> {
  lists.flat_map(path => {
    page = editor().get(path)
    List.filled_by(page.int_at("total"), index => {
      row = "items.{index}"
      name = match path {
        "/missing-words" => "missing {page.text_at("{row}.word")}"
        "/cross-references" => "{page.text_at("{row}.spelling")}>{page.text_at("{row}.headword")}"
        else => "unconfirmed {page.text_at("{row}.spelling")}"
      }

      "{name} {page.int_at("{row}.visits")}"
    })
  })
}
