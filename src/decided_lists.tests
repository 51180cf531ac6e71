// What the editors' decisions do to the lists of a running server.
import server/scenarios { kill, start }
import ./scene {
  add_headwords, bodies, decide, delete_headword, field, listed, post_visits, site, with_server,
  with_visits,
}

with scenarios

const entries: List<Text> = ["kaka", "kākā", "keke", "marae", "rōpū"]

const parrots: [(Int, Str)] = [(3, "kaakaa? kākā >kākā"), (1, "kaakaa?")]

test "a referred spelling is off the lists until it's cleared" {
  with_visits(entries, parrots, () => {
    undecided = bodies()
    decide([" KAAKAA >kākā"])
    expect listed().is_empty()
    kill()
    start([])
    expect listed().is_empty()

    decide(["kaakaa=clear"])
    expect listed() == ["kaakaa>kākā 3"] and field("/cross-references", "0.gave_up") == "1"
    expect bodies() == undecided
  })
}

test "a refer has no effect while its headwords are all deleted" {
  with_visits(entries, parrots, () => {
    decide(["kaakaa>kākā,kaka"])
    delete_headword("kaka")
    expect listed().is_empty()
    delete_headword("kākā")
    expect listed() == ["missing kaakaa 1", "unconfirmed kaakaa 4"]
    out_of_force = bodies()

    add_headwords(["kākā"])
    expect listed().is_empty()
    delete_headword("kākā")
    decide(["kaakaa=clear"])
    expect bodies() == out_of_force
  })
}

test "an ignored spelling passes nothing on, and others in its attempts keep their evidence" {
  with_visits(
    entries,
    [(3, "ropu? rōpu? rōpū >rōpū"), (3, "waea? wāea?"), (2, "kekē? kēkē?")],
    () => {
      expect listed() == ["missing wāea 3", "ropu>rōpū 3", "rōpu>rōpū 3", "unconfirmed kēkē 2"]
      decide(["ropu=ignore", "wāea=ignore", "kēkē=ignore"])
      expect listed() == ["rōpu>rōpū 3"]
    },
  )
}

const broadcasts: [(Int, Str)] = [(4, "paho?"), (2, "pāho?"), (1, "paaho?")]

test "a dismissed spelling is out of a missing row's name, spellings and counts" {
  with_visits(entries, broadcasts, () => {
    decide([each("paho=ignore", "paho>keke")])
    expect listed() == ["missing pāho 3"] and field("/missing-words", "0.attempts") == "3"
    expect field("/missing-words", "0.spellings")
      == `[{"text":"pāho","attempts":2},{"text":"paaho","attempts":1}]`
  })
}

fn opened_instead() -> Text { field("/missing-words", "0.opened_instead") }

test "a word to write comes back from the cross-references, with all of its visits" {
  with_visits(entries, [(50, "marau?"), (3, "marau? marae >marae")], () => {
    expect listed() == ["marau>marae 3"]
    decide(["marau=write"])
    expect listed() == ["missing marau 53"] and field("/missing-words", "0.attempts") == "53"
    expect to_write() == "true"
    expect opened_instead() == `[{"text":"marae","attempts":3}]`
    expect site().get("/redirects").json_at("redirects") == "[]"

    add_headwords(["marau"])
    expect listed().is_empty()
    delete_headword("marau")
    expect listed() == ["missing marau 53"]
  })
}

test "an attempt at a word to write counts for nothing else" {
  with_visits(
    entries,
    [(3, "keekee? kēkē? keke >keke"), (2, "kēkē? keekee?"), (1, "keekee?")],
    () => {
      expect listed() == ["keekee>keke 3", "kēkē>keke 3"]
      decide(["kēkē=write"])
      expect listed() == ["missing kēkē 5", "unconfirmed keekee 1"]
      expect field("/missing-words", "0.attempts") == "5"
      expect field("/missing-words", "0.spellings") == `[{"text":"kēkē","attempts":5}]`
      expect opened_instead() == `[{"text":"keke","attempts":3}]`
      expect field("/unconfirmed-spellings", "0.gave_up") == "1"
    },
  )
}

test "a word to write shows the first entry that was opened, or the one that visitors turned to" {
  with_visits(entries, [(2, "marau? marae >keke >marae"), (1, "marau? rōpū >rōpū")], () => {
    decide(["marau=write"])
    expect opened_instead() == `[{"text":"keke","attempts":2},{"text":"rōpū","attempts":1}]`
  })
}

fn to_write() -> Text { field("/missing-words", "0.to_write") }

test "a word to write names its row, and never shares it with another" {
  with_visits(entries, broadcasts, () => {
    expect listed() == ["missing paho 7"] and to_write() == "false"
    decide(["pāho=write"])
    expect listed() == ["missing pāho 7"] and to_write() == "true"
    decide(["paho=write"])
    expect listed() == ["missing paho 5", "missing pāho 2"] and to_write() == "true"
    expect field("/missing-words", "0.spellings.1.text") == `"paaho"`
    decide(["paho=ignore"])
    expect listed() == ["missing pāho 3"] and to_write() == "true"
    expect field("/missing-words", "0.spellings")
      == `[{"text":"pāho","attempts":2},{"text":"paaho","attempts":1}]`
  })
}

test "decisions don't change which searches are half typed" {
  with_visits(
    entries,
    [(3, "ropu? rōpu? rōpū >rōpū"), (3, "roroh? rorohiko?"), (3, "waea? wāea?")],
    () => {
      decide(["ropu=ignore", "wāea=ignore", "roroh=write"])
      expect listed() == ["missing rorohiko 3", "rōpu>rōpū 3"] and to_write() == "false"
      decide(["rorohiko=ignore"])
      expect listed() == ["rōpu>rōpū 3"]
    },
  )
}
