import server/scenarios { TestClient, anonymous }
import ./scene { site, with_server }

with scenarios

fn expect_editors_routes_refuse(client: TestClient, status: Int) {
  expect client.get("/headwords").status() == status
  expect client.post("/headwords", `{"headwords":["kai"]}`).status() == status
  expect client.delete("/headwords/kai").status() == status
  expect client.get("/rules").status() == status
  expect client.patch("/rules", `{"typos":false}`).status() == status
  expect client.get("/cross-references").status() == status
  expect client.get("/missing-words").status() == status
  expect client.get("/unconfirmed-spellings").status() == status
}

test "only editors can use the editors' routes" {
  with_server(() => {
    expect_editors_routes_refuse(anonymous(), 401)
    expect_editors_routes_refuse(anonymous().with_header("authorization", "Bearer a-guess"), 401)
    expect_editors_routes_refuse(site(), 403)
  })
}
