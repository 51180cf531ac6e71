import server/access_test { Customer }
import server/request_search
import server/scenarios { TestClient, anonymous }
import server/two_worlds
import ./scene {
  add_headwords, decide, editor, post_events, post_visits, searched, site, with_server,
}

with scenarios

fn expect_editors_routes_refuse(client: TestClient, status: Int) {
  expect client.get("/headwords").status() == status
  expect client.post("/headwords", `{"headwords":["kai"]}`).status() == status
  expect client.patch("/headwords/kai", `{"spelling":"kāi"}`).status() == status
  expect client.delete("/headwords/kai").status() == status
  expect client.get("/rules").status() == status
  expect client.patch("/rules", `{"typos":false}`).status() == status
  expect client.get("/decisions").status() == status
  expect client.post("/decisions", `{"decisions":[]}`).status() == status
  expect client.get("/cross-references").status() == status
  expect client.get("/missing-words").status() == status
  expect client.get("/unconfirmed-spellings").status() == status
}

test "only editors can use the editors' routes" {
  with_server(() => {
    expect_editors_routes_refuse(anonymous(), 401)
    expect_editors_routes_refuse(anonymous().with_header("authorization", "Bearer a-guess"), 401)
    expect_editors_routes_refuse(site(), 403)
  })
}

// Gives each of the editors' lists a row.
fn post_traffic(name: Str) {
  add_headwords(["whānau", name])
  post_visits([(3, "whanau? whānau >whānau rorohiko? whaanau?")], name)
}

// This test and the next find the routes for themselves, so they cover any that's added later.
test "the site is refused by every route but its own two" {
  set_time_limit(5m)
  access_test.run(with_server, set_up, [:shared("/*")])
}

fn set_up(name: Str) -> Customer {
  post_traffic(name)
  decide(["whanaau>whānau"])
  Customer {
    people: [editor(), site()],
    refused: [(site(), "/* except /events /redirects /healthz")],
  }
}

test "no run of requests breaks a rule or gets a 500" (seed: request_search.Seed) {
  set_time_limit(5m)
  request_search.run(with_server, seed, set_up)
}

// The site is meant to learn that an event is a repeat, so it isn't made to resend the secret one.
// It sends events that differ from that in just one way.
test "neither the site nor a stranger can tell what was searched for" {
  set_time_limit(5m)
  two_worlds.run(with_server, except: ["POST /events"], scene: worlds => {
    post_traffic("kea")
    _ = worlds.secretly(owner: editor(), outsiders: [site(), anonymous()], () => post_events([
      searched("secret", 0, "waea", 0),
    ]))

    for guess in [
      searched("another", 0, "waea", 0),
      searched("secret", 1, "waea", 0),
      searched("secret", 0, "pāho", 0),
      searched("secret", 0, "waea", 1),
    ] {
      expect post_events([guess]).status() == 200
    }
  })
}
