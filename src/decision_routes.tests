import tasks
import server/scenarios { Reply, kill, move_clock, power_loss, start }
import ./scene {
  add_headwords, decide, delete_headword, editor, other_editor, post_decisions, with_server,
}

with scenarios

fn with_headwords(scene: fn()) {
  with_server(() => {
    add_headwords(["kaka", "kākā", "keke", "marae", "rōpū"])
    scene()
  })
}

fn column(name: Str, target: Str = "/decisions") -> List<Text> {
  page = editor().get(target)
  List.filled_by(page.int_at("decisions.size"), row => page.json_at("decisions.{row}.{name}"))
}

fn stored() -> Text { column("spelling").join(" ").replace(`"`, "") }

test "a decision is tidied, names its editor and survives a restart" {
  with_headwords(() => {
    expect editor().get("/decisions").body == `{"decisions":[],"next":null}`
    expect post_decisions(["marau=write", " KAAKAA >KA\u{304}KĀ,kaka"]).body == `{"saved":2}`
    kill()
    start([])
    page = editor().get("/decisions")
    at = page.text_at("decisions.0.at")
    expect at.starts_with("2027-03-01T09:00")
    expect page.body.replace(at, "AT")
      == `{"decisions":[{"spelling":"kaakaa","decision":"refer","headwords":["kākā","kaka"],`
        + `"editor":"hine","at":"AT","in_force":true},`
        + `{"spelling":"marau","decision":"write","editor":"hine","at":"AT","in_force":true}],`
        + `"next":null}`
  })
}

test "headwords that are null are taken as left out" {
  with_server(() => {
    body = `{"decisions":[{"spelling":"waea","decision":"write","headwords":null}]}`
    expect editor().post("/decisions", body).int_at("saved") == 1
    expect stored() == "waea" and column("decision") == [`"write"`]
    expect column("in_force") == ["true"]
    expect not editor().get("/decisions").body.contains("headwords")
  })
}

test "a decision replaces or clears that very spelling's, and no like one's" {
  with_headwords(() => {
    decide(["paho>kaka", "pāho=write", "paaho=write"])
    move_clock(1h)
    reply =
      other_editor().post("/decisions", `{"decisions":[{"spelling":"Paho","decision":"ignore"}]}`)
    expect reply.int_at("saved") == 1
    decide(["paaho=clear", "waea=clear", "keke=clear"])
    expect stored() == "paho pāho"
    expect column("decision") == [`"ignore"`, `"write"`]
    expect column("editor") == [`"tama"`, `"hine"`]
    expect column("at").map(at => copy at[12..14]) == ["10", "09"]
  })
}

test "a decision is kept while it's out of force" {
  with_headwords(() => {
    decide(["asdf=ignore", "kaakaa>kākā,kaka", "marau=write"])
    delete_headword("kaka")
    expect column("in_force") == ["true", "true", "true"]
    delete_headword("kākā")
    add_headwords(["asdf", "marau"])
    expect column("in_force") == ["false", "false", "false"]
    expect editor().get("/decisions").json_at("decisions.1.headwords") == `["kākā","kaka"]`
    add_headwords(["kaka"])
    delete_headword("marau")
    expect column("in_force") == ["false", "true", "true"]
  })
}

test "decisions are listed in pages, in Unicode order" {
  with_headwords(() => {
    decide(["āe=write", "😀=ignore", "ｚ=ignore", "a b=write", "a=ignore"])
    expect stored() == "a a b āe ｚ 😀"
    expect column("spelling", "/decisions?limit=3") == [`"a"`, `"a b"`, `"āe"`]
    rest = "/decisions?limit=2&cursor={editor().get("/decisions?limit=3").text_at("next")}"
    expect column("spelling", rest) == [`"ｚ"`, `"😀"`]
    expect editor().get(rest).json_at("next") == "null"
  })
}

fn expect_refusal(reply: Reply, status: Int, field: Str) {
  expect (reply.status(), reply.text_at("field")) == (status, copy field) and stored() == ""
}

test "a batch with a bad decision saves nothing, and the reply says which it was" {
  with_headwords(() => {
    for (second, status, field) in [
      ("Keke=ignore", 409, "spelling"),
      ("keke=write", 409, "spelling"),
      ("kaka>kākā", 409, "spelling"),
      ("maori>marae,māori", 409, "headwords[1]"),
      ("ropu>ropu", 409, "headwords[0]"),
      ("ASDF=write", 400, "spelling"),
      ("asdf=clear", 400, "spelling"),
      (" =write", 400, "spelling"),
      ("ropu=refer", 400, "headwords"),
      ("ropu=keep", 400, "decision"),
      ("ropu>a,b,c,d,e,f", 400, "headwords"),
      ("ropu>rōpū, ", 400, "headwords[1]"),
      ("ropu>rōpū,kaka,Rōpū", 400, "headwords[2]"),
    ] {
      expect_refusal(post_decisions(["asdf=ignore", second]), status, "decisions[1].{field}")
    }

    for (kind, headwords) in [
      ("refer", "[]"),
      ("refer", "null"),
      ("write", `["rōpū"]`),
      ("ignore", "[]"),
      ("clear", `["rōpū"]`),
    ] {
      body = `{"decisions":[{"spelling":"asdf","decision":"ignore"},{"spelling":"ropu",`
        + "\"decision\":\"{kind}\",\"headwords\":{headwords}}]}"
      expect_refusal(editor().post("/decisions", body), 400, "decisions[1].headwords")
    }

    expect_refusal(post_decisions(["keke=write", "ropu=refer"]), 400, "decisions[1].headwords")
  })
}

test "a batch may have 500 decisions, a spelling 200 characters and a refer five headwords" {
  with_headwords(() => {
    many = List.filled_by(501, number => "kupu{number}=write")
    expect_refusal(post_decisions(many.map(text => text[..])), 400, "decisions")
    expect_refusal(post_decisions(["{"ā".repeat(201)}=write"]), 400, "decisions[0].spelling")
    decide(many[1..].map(text => text[..]))
    decide(["{"ā".repeat(200)}>kaka,kākā,keke,marae,rōpū"])
    decide([])
  })
}

test "whatever fails, a batch is saved whole or not at all, and stays saved if it was accepted" {
  with_headwords(() => {
    decide(["asdf=ignore"])
    reply = simulate(() => post_decisions(["asdf=clear", "marau=write", "ropu>rōpū"]))
    power_loss()
    start([])
    expect stored() == "marau ropu" or (stored() == "asdf" and reply.end is not :status(200))
  })
}

test "of two batches that arrive together, one replaces all of the other" {
  with_headwords(() => {
    batches = [["marau=write", "waea=write"], ["waea=ignore", "marau=ignore"]]
    _ = simulate(only: [], () => tasks.map_index(2, i => decide(batches[i])))
    expect column("decision") is [first, second] and first == second
  })
}
