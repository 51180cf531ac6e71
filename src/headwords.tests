import server/scenarios { kill, start }
import ./scene { add_headwords, editor, stored_headwords, with_server }

with scenarios

test "headwords that differ by a macron are stored and removed separately" {
  with_server(() => {
    add_headwords(["keke", "kēkē", "kekē"])
    expect editor().delete("/headwords/{"Kekē".percent_encode()}").status() == 204
    expect editor().delete("/headwords/{"kēke".percent_encode()}").status() == 404
    kill()
    start([])
    expect stored_headwords() == `["keke","kēkē"]`
  })
}

test "a headword that's just dots is removed by putting a space before it" {
  with_server(() => {
    add_headwords([".", ".."])
    expect editor().delete("/headwords/%20.").status() == 204 and stored_headwords() == `[".."]`
    expect editor().delete("/headwords/%20..").status() == 204 and stored_headwords() == "[]"
  })
}

test "a headword is stored once, however it's typed" {
  with_server(() => {
    add_headwords(["kākā"])
    reply = editor().post("/headwords", `{"headwords":[" KA\u0304KĀ","kea","Kea"]}`)
    expect reply.body == `{"added":1,"total":2}`
  })
}

test "a batch with a blank headword adds nothing" {
  with_server(() => {
    reply = editor().post("/headwords", `{"headwords":["kea"," "]}`)
    expect reply.status() == 400 and reply.text_at("field") == "headwords[1]"
    expect stored_headwords() == "[]"
  })
}

test "headwords are listed in pages" {
  with_server(() => {
    add_headwords(["tahi", "rua", "toru"])
    first = editor().get("/headwords?limit=2")
    expect first.json_at("headwords") == `["rua","tahi"]`
    second = editor().get("/headwords?cursor={first.text_at("next")}")
    expect second.body == `{"headwords":["toru"],"next":null}`
  })
}
