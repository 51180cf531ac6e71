// What correcting a headword does to the headwords, decisions and redirects of a running server.
import tasks
import server/scenarios { anonymous, kill, move_clock, power_loss, start }
import ./scene {
  add_headwords, correct, decide, delete_headword, editor, field, listed, other_editor,
  patch_headword, post_visits, published, site, stored_headwords, with_server,
}

with scenarios

fn with_decisions(scene: fn()) {
  with_server(() => {
    add_headwords(["korero", "marae", "ropu"])
    decide(["roopuu>ropu,marae", "koorero>korero"])
    move_clock(1h)
    scene()
  })
}

fn decided(path: Str) -> Text { editor().get("/decisions").json_at("decisions.{path}") }

fn stored() -> (Text, Text, Text) {
  (stored_headwords(), editor().get("/decisions").body, published())
}

test "a corrected entry keeps its redirects, and its place in each refer" {
  with_decisions(() => {
    untouched = decided("0")
    reply = patch_headword(other_editor(), "Ropu", " RO\u{304}PŪ ")
    expect reply.status() == 200 and reply.body == `{"headword":"rōpū"}`
    expect stored_headwords() == `["korero","marae","rōpū"]`
    expect decided("0") == untouched
    expect decided("1.headwords") == `["rōpū","marae"]` and decided("1.in_force") == "true"
    expect decided("1.editor") == `"tama"` and decided("1.at").starts_with(`"2027-03-01T10:00`)
    expect published() == "koorero>korero roopuu>marae roopuu>rōpū"

    corrected = stored()
    kill()
    start([])
    expect stored() == corrected

    decide(["ropu>rōpū"])
    expect published() == "koorero>korero roopuu>marae roopuu>rōpū ropu>rōpū"
  })
}

test "a correction to the same spelling changes nothing, and nor does one that's refused" {
  with_decisions(() => {
    before = stored()
    same = patch_headword(other_editor(), "ropu", "Ropu")
    expect same.status() == 200 and same.body == `{"headword":"ropu"}`
    for spelling in ["wāka", "waka", "marae"] {
      expect patch_headword(editor(), "waka", spelling).status() == 404
    }

    for bad in [
      patch_headword(editor(), "ropu", " "),
      patch_headword(editor(), "ropu", "ā".repeat(201)),
      patch_headword(editor(), "waka", ""),
      editor().patch("/headwords/ropu", `{}`),
      editor().patch("/headwords/ropu", `{"spelling":null}`),
    ] {
      expect bad.status() == 400 and bad.text_at("field") == "spelling"
    }

    expect patch_headword(site(), "ropu", "rōpū").status() == 403
    expect patch_headword(anonymous(), "ropu", "rōpū").status() == 401
    expect stored() == before
  })
}

test "a correction never merges two headwords" {
  with_decisions(() => {
    add_headwords(["rōpū"])
    before = stored()
    reply = patch_headword(editor(), "ropu", each("rōpū", " RŌPŪ", "marae"))
    expect reply.status() == 409 and reply.text_at("field") == "spelling"
    expect stored() == before
  })
}

test "any headword can be corrected, and to any spelling" {
  with_decisions(() => {
    before = published()
    for (given, spelling) in [("ropu", "a/b?"), ("a/b?", ".."), (" ..", "ā".repeat(200))] {
      correct(given, spelling)
    }

    correct("ā".repeat(200), "ropu")
    expect published() == before
  })
}

test "a redirect from the new spelling stops, and comes back if the entry is corrected back" {
  with_decisions(() => {
    decide(["koorero=clear", "roopuu=clear", "rōpū>ropu"])
    correct("ropu", "rōpū")
    expect published() == ""
    expect decided("0.headwords") == `["rōpū"]` and decided("0.in_force") == "false"
    correct("rōpū", "ropu")
    expect published() == "rōpū>ropu"
  })
}

test "a refer that also names a deleted headword with the new spelling names it once" {
  with_decisions(() => {
    add_headwords(["rōpū"])
    decide(["koorero=clear", "roopuu>rōpū,marae,ropu"])
    delete_headword("rōpū")
    correct("ropu", "rōpū")
    expect decided("0.headwords") == `["marae","rōpū"]`
    expect published() == "roopuu>marae roopuu>rōpū"
    correct("rōpū", "ropu")
    expect decided("0.headwords") == `["marae","ropu"]`
  })
}

fn with_inherited_refer(scene: fn()) {
  with_decisions(() => {
    add_headwords(["kōrero"])
    decide(["koorero>kōrero,marae", "roopuu=clear"])
    delete_headword("kōrero")
    before = decided("0")
    move_clock(1h)
    correct("korero", "kōrero")
    expect decided("0") == before and published() == "koorero>kōrero koorero>marae"
    scene()
  })
}

test "an inherited refer stays behind untouched, even if its other entry has been corrected" {
  with_inherited_refer(() => {
    if each(true, false) { correct("marae", "mārae") }
    before = decided("0")
    move_clock(1h)
    correct("kōrero", "korero")
    expect decided("0") == before
  })
}

test "an inherited refer is the entry's own once it's saved again, or the entry is added afresh" {
  with_inherited_refer(() => {
    if each(true, false) {
      decide(["koorero>kōrero,marae"])
    } else {
      delete_headword("kōrero")
      add_headwords(["kōrero"])
    }

    correct("kōrero", "korero")
    expect published() == "koorero>korero koorero>marae"
  })
}

test "whatever fails, a correction is saved whole or not at all, and stays if it was accepted" {
  with_decisions(() => {
    before = stored()
    reply = simulate(() => patch_headword(editor(), "ropu", "rōpū"))
    power_loss()
    start([])
    if stored_headwords() == `["korero","marae","rōpū"]` {
      expect published() == "koorero>korero roopuu>marae roopuu>rōpū"
    } else {
      expect stored() == before and reply.end is not :status(200)
    }
  })
}

test "of two entries that are corrected to one spelling at once, just one gets it" {
  with_decisions(() => {
    entries = ["korero", "ropu"]
    statuses = simulate(only: [], () => {
      tasks.map_index(2, i => patch_headword(editor(), entries[i], "kupu").status())
    })

    if statuses == [200, 409] {
      expect published() == "koorero>kupu roopuu>marae roopuu>ropu"
    } else {
      expect statuses == [409, 200] and published() == "koorero>korero roopuu>kupu roopuu>marae"
    }
  })
}

test "an entry's first correction clears the decision about the spelling that it was added under" {
  with_server(() => {
    add_headwords(["marae"])
    decide([each("ropu=write", "ropu=ignore", "ropu>marae")])
    add_headwords(["ropu"])
    correct("ropu", "ropu")
    expect editor().get("/decisions").int_at("decisions.size") == 1

    correct("ropu", "rōpū")
    post_visits([(3, "ropu? rōpū >rōpū")])
    expect listed() == ["ropu>rōpū 3"]
    expect editor().get("/decisions").int_at("decisions.size") == 0 and published() == ""
  })
}

test "a later correction clears no decision" {
  with_server(() => {
    add_headwords(["kaka"])
    post_visits([(2, "kākā?")])
    decide(["kākā=write"])
    correct("kaka", "kākā")
    kill()
    start([])
    add_headwords(["kākā"])  // It's there already, so it isn't added afresh.
    correct("kākā", "kaka")
    expect listed() == ["missing kākā 2"] and field("/missing-words", "0.to_write") == "true"
  })
}
