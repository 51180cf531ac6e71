// What correcting a headword does to the lists of a running server.
import server/scenarios { kill, move_clock, start }
import ./scene {
  add_headwords, bodies, correct, decide, delete_headword, editor, field, listed, patch_headword,
  post_visits, published, stored_headwords, with_server, with_visits,
}

with scenarios

const entries: List<Text> = ["korero", "marae", "ropu"]

const groups: [(Int, Str)] = [(3, "roopuu? ropu >ropu"), (1, "roopuu?")]

fn expect_groups_corrected() {
  expect stored_headwords() == `["korero","marae","rōpū"]`
  expect listed() == ["roopuu>rōpū 3"] and field("/cross-references", "0.gave_up") == "1"
  for index in 0..3 {
    expect field("/cross-references", "0.evidence.{index}.found_by") == `"ropu"`
  }

  expect published() == ""
}

test "a corrected entry keeps its evidence, as it was typed" {
  with_visits(entries, groups, () => {
    expect patch_headword(editor(), "ropu", " RŌPŪ ").body == `{"headword":"rōpū"}`
    expect_groups_corrected()
    kill()
    start([])
    expect_groups_corrected()
  })
}

test "later visits count for the entry under either spelling, and repeats are still known" {
  with_visits(entries, [(2, "roopuu? ropu >ropu")], () => {
    expect listed() == ["unconfirmed roopuu 2"]
    correct("ropu", "rōpū")
    expect field("/unconfirmed-spellings", "0.led_to") == `[{"headword":"rōpū","visits":2}]`
    post_visits([(2, "roopuu? ropu >ropu")])
    post_visits([(1, "roopuu? ropu >ropu"), (1, "roopuu? rōpū >rōpū")], "later")
    expect listed() == ["roopuu>rōpū 4"] and field("/cross-references", "0.attempts") == "4"
  })
}

test "the new spelling leaves the lists, and is what was opened instead" {
  with_visits(entries, [(3, "rōpū? ropu >ropu"), (2, "karapu? ropu >ropu")], () => {
    expect listed() == ["missing karapu 2", "rōpū>ropu 3"]
    correct("ropu", "rōpū")
    expect listed() == ["missing karapu 2"]
    expect field("/missing-words", "0.opened_instead") == `[{"text":"rōpū","attempts":2}]`
  })
}

test "an entry can be corrected again, and back to what it was" {
  with_visits(entries, groups, () => {
    at_start = (stored_headwords(), bodies())
    correct("ropu", "rōpu")
    correct("rōpu", "rōpū")
    expect_groups_corrected()
    correct("rōpū", "ropu")
    expect (stored_headwords(), bodies()) == at_start
    correct("ropu", "rōpū")
    expect_groups_corrected()
  })
}

test "a corrected entry's evidence goes when it's deleted, and comes back with it" {
  with_visits(entries, groups, () => {
    correct("ropu", "rōpū")
    delete_headword("rōpū")
    expect listed() == ["missing roopuu 1", "unconfirmed roopuu 4"]
    add_headwords(["rōpū"])
    expect_groups_corrected()
  })
}

test "an old spelling that's a headword again gets only the openings since then" {
  with_visits(entries, [(3, "roopuu? ropu >ropu")], () => {
    correct("ropu", "rōpū")
    move_clock(90m)
    if each(true, false) { add_headwords(["ropu"]) } else { correct("marae", "ropu") }
    expect listed() == ["roopuu>rōpū 3"]

    post_visits([(1, "roopuu? ropu >ropu")], "sent late", hour: 10)
    post_visits([(3, "roopuu? ropu >ropu")], "since", hour: 11)
    kill()
    start([])
    expect listed() == ["roopuu>rōpū 4", "roopuu>ropu 3"]

    correct("ropu", "ropū")
    expect listed() == ["roopuu>rōpū 4", "roopuu>ropū 3"]
    delete_headword("ropū")
    expect listed() == ["roopuu>rōpū 4"]
  })
}

test "two entries that swap spellings keep their own evidence" {
  with_visits(entries, [(3, "kaakaa? kaka >kaka"), (4, "kaakaa? kākā >kākā")], () => {
    add_headwords(["kaka", "kākā"])
    for (from, to) in [("kaka", "kakā"), ("kākā", "kaka"), ("kakā", "kākā")] { correct(from, to) }
    expect listed() == ["kaakaa>kaka 4", "kaakaa>kākā 3"]
    post_visits([(2, "kaakaa? kaka >kaka")], "since", hour: 10)
    expect listed() == ["kaakaa>kaka 6", "kaakaa>kākā 3"]
  })
}

test "an entry has a deleted headword's evidence and redirects only while it has its spelling" {
  with_server(() => {
    add_headwords(["kaka", "kākā"])
    post_visits([(4, "kakka? kaka >kaka"), (3, "kaakaa? kākā >kākā")])
    decide(["kakaa>kaka", "kaaka>kākā"])
    at_start = (bodies(), published())
    delete_headword("kākā")
    correct("kaka", "kākā")
    expect listed() == ["kakka>kākā 4", "kaakaa>kākā 3"] and published() == "kaaka>kākā kakaa>kākā"

    kill()
    start([])
    if each(true, false) {
      correct("kākā", "kaka")
    } else {
      correct("kākā", "kāka")
      correct("kāka", "kaka")
    }

    expect listed() == ["kakka>kaka 4", "unconfirmed kaakaa 3"] and published() == "kakaa>kaka"
    add_headwords(["kākā"])
    expect (bodies(), published()) == at_start
  })
}

test "what an entry gains under a spelling moves with it, and earlier openings stay behind" {
  with_server(() => {
    add_headwords(["kaka"])
    post_visits([(3, "kaakaa? kākā >kākā")])
    correct("kaka", "kākā")
    post_visits([(4, "kākaa? kākā >kākā")], "since", hour: 10)
    decide(["kaaka>kākā"])
    move_clock(2h)
    correct("kākā", "kaka")
    add_headwords(["kākā"])
    expect listed() == ["kākaa>kaka 4", "kaakaa>kākā 3"] and published() == "kaaka>kaka"
  })
}
