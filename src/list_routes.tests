import server/scenarios { day, kill, move_clock, start }
import ./scene {
  add_headwords, editor, field, listed, post_visits, opened, post_events, searched, with_server,
  with_visits,
}

with scenarios

const retry = "kaakaa? +10 kākā >kākā"

fn total(target: Str) -> Int { editor().get(target).int_at("total") }

// Each event is sent by itself, last first.
fn post_backwards(visit: Str, spelling: Str, headword: Str) {
  for event in [
    opened(visit, 12, headword),
    searched(visit, 10, headword, 2),
    searched(visit, 0, spelling, 0),
  ] {
    expect post_events([event]).status() == 200
  }
}

test "a third visit makes a suggestion, and a resent one doesn't" {
  with_server(() => {
    add_headwords(["kaka", "kākā"])
    for visit in ["v1", "v2", "v2"] { post_backwards(visit, "kaakaa", "kākā") }
    expect total("/cross-references") == 0

    post_backwards("v3", " Kaakaa", "ka\u{304}ka\u{304}")
    kill()
    start([])
    evidence = `{"at":"2027-03-01T08:00:00.000Z","found_by":"kākā","searches":2}`
    expect editor().get("/cross-references").json_at("items")
      == `[{"spelling":"kaakaa","headword":"kākā","visits":3,"attempts":3,"gave_up":0,`
        + `"other_matches":["kaka"],"evidence":[`
        + "{evidence},{evidence},{evidence}]}]"
  })
}

test "changes to the rules and the headwords apply to earlier searches" {
  with_visits([], [(3, retry)], () => {
    expect total("/cross-references") == 0
    add_headwords(["kākā"])
    for (patch, expected) in [
      (`{"retry_seconds":9}`, 0),
      (`{"retry_seconds":10}`, 1),
      (`{"min_visits":4}`, 0),
      (`{"min_visits":3}`, 1),
      (`{"doubled_letters":false}`, 0),
    ] {
      expect editor().patch("/rules", patch).status() == 200
      expect total("/cross-references") == expected
    }
  })
}

test "a list covers the last 90 days, unless it's asked for others" {
  with_visits(["kākā"], [(3, retry)], () => {
    move_clock(day * 89)
    expect total("/cross-references") == 1
    move_clock(day)
    expect editor().get("/cross-references").body
      == `{"from":"2027-03-02","to":"2027-05-30","total":0,"items":[]}`
    expect total("/cross-references?from=2027-03-01&to=2027-03-01") == 1
    expect total("/cross-references?from=0001-01-01&to=9999-12-31") == 1
    expect editor().get("/cross-references?from=2027-03-02&to=2027-03-01").status() == 400
  })
}

test "a list comes in pages" {
  with_visits(["kākā"], [(3, "kaaka? kākā >kākā"), (3, retry), (3, "kakaa? kākā >kākā")], () => {
    page = editor().get("/cross-references?offset=1&limit=1")
    expect page.int_at("total") == 3 and page.int_at("items.size") == 1
    expect page.text_at("items.0.spelling") == "kaakaa"
    expect editor().get("/cross-references?offset=9").int_at("items.size") == 0
  })
}

test "a page has 1 to 500 rows" {
  with_server(() => {
    for path in ["/missing-words", "/cross-references", "/unconfirmed-spellings"] {
      expect editor().get("{path}?limit=500").status() == 200
      for limit in [0, 501] {
        reply = editor().get("{path}?limit={limit}")
        expect reply.status() == 400 and reply.text_at("field") == "limit"
      }
    }
  })
}

test "a word is missing until the editors write it" {
  visits: [(Int, Str)] = [(1, "roroh? Rorohiko? hiko >hiko"), (1, "roorohiko?"), (1, "rorohiko?")]
  with_visits([], visits, () => {
    expect editor().get("/missing-words").json_at("items")
      == `[{"word":"rorohiko","to_write":false,"visits":3,"attempts":3,`
        + `"spellings":[{"text":"rorohiko","attempts":2},{"text":"roorohiko","attempts":1}],`
        + `"opened_instead":[{"text":"hiko","attempts":1}]}]`

    add_headwords(["rorohiko"])
    expect total("/missing-words") == 0
  })
}

test "evidence that's split between two headwords is shown as unconfirmed" {
  visits: [(Int, Str)] = [(2, retry), (1, "kaakaa? kaka >kaka"), (1, "kaakaa?")]
  with_visits(["kaka", "kākā", "kakā"], visits, () => {
    expect total("/cross-references") == 0 and total("/missing-words") == 0
    expect editor().get("/unconfirmed-spellings").json_at("items")
      == `[{"spelling":"kaakaa","visits":4,"gave_up":1,"matches":["kaka","kakā","kākā"],`
        + `"led_to":[{"headword":"kākā","visits":2},{"headword":"kaka","visits":1}],`
        + `"opened_instead":[]}]`
  })
}

test "unconfirmed spellings that tie go by how many gave up, and then by spelling" {
  visits: [(Int, Str)] = [
    (2, "kēkē?"),
    (2, "kekē?"),
    (2, "koorero? kōrero >kōrero"),
    (1, "whanau?"),
    (1, "whanau? whānau >whānau"),
  ]
  with_visits(["keke", "kōrero", "whānau"], visits, () => {
    expect listed() == ["kekē", "kēkē", "whanau", "koorero"].map(text => "unconfirmed {text} 2")
    expect List.filled_by(4, row => field("/unconfirmed-spellings", "{row}.gave_up"))
      == ["2", "2", "1", "0"]
  })
}

test "a row shows the ten commonest entries that were opened instead" {
  entries: List<Text> = [
    "ahi", "ao", "awa", "hau", "ika", "kai", "manu", "one", "rangi", "ua", "wai",
  ]
  with_visits(entries, [(1, "rorohiko? wai >wai")], () => {
    for entry in entries { post_visits([(1, "rorohiko? {entry} >{entry}")], entry) }
    expect listed() == ["missing rorohiko 12"]
    once = entries[..9].map(entry => json.object().put("text", entry).put("attempts", 1).finish())
    expect field("/missing-words", "0.opened_instead")
      == `[{"text":"wai","attempts":2},` + once.join(",") + "]"
  })
}

test "searches with absurd dates stay out of today's lists" {
  with_server(() => {
    search = searched("v1", 0, "waea", 0)
    expect post_events(["0001", "2027", "9999"].map(year => search.replace("2027", year))).status()
      == 200
    expect editor().get("/missing-words").int_at("items.0.attempts") == 1
    ever = editor().get("/missing-words?from=0001-01-01&to=9999-12-31")
    expect ever.int_at("items.0.attempts") == 3
  })
}
