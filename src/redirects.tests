import server/scenarios { anonymous, kill, start }
import ./decision { Decision }
import ./paging { PageSize }
import ./scene {
  add_headwords, decide, delete_headword, editor, published, site, with_server, with_visits,
}

test "the site gets what an editor referred, whatever was searched for" with scenarios {
  with_visits(["kaka", "kākā", "rōpū"], [(3, "kaakaa? kākā >kākā")], () => {
    expect site().get("/redirects").body == `{"redirects":[],"next":null}`
    decide(["ropu>rōpū", "asdf=ignore", "waea=write"])
    kill()
    start([])
    for reader in [site(), editor()] {
      expect reader.get("/redirects?limit=1").body
        == `{"redirects":[{"spelling":"ropu","headword":"rōpū"}],"next":null}`
    }

    expect anonymous().get("/redirects").status() == 401
    decide(["ropu=clear"])
    expect published() == ""
  })
}

test "redirects come and go with the headwords" with scenarios {
  with_server(() => {
    add_headwords(["kaka", "kākā"])
    decide(["kaakaa>kākā,kaka"])
    expect published() == "kaakaa>kaka kaakaa>kākā"
    delete_headword("kaka")
    expect published() == "kaakaa>kākā"
    delete_headword("kākā")
    expect published() == ""
    add_headwords(["kākā"])
    expect published() == "kaakaa>kākā"
    add_headwords(["kaakaa"])
    expect published() == ""
    decide(["kaakaa=clear"])
    delete_headword("kaakaa")
    expect published() == ""
  })
}

test "a page may end among a spelling's headwords, and goes on if its last is gone" with scenarios {
  with_server(() => {
    add_headwords(["kaka", "kākā"])
    decide(["kaakaa>kākā,kaka"])
    expect published("/redirects?limit=1") == "kaakaa>kaka"
    expect published("/redirects?limit=1&cursor=junk") == "kaakaa>kaka"
    second = "/redirects?limit=1&cursor={site().get("/redirects?limit=1").text_at("next")}"
    expect published(second) == "kaakaa>kākā" and site().get(second).json_at("next") == "null"
    delete_headword("kaka")
    expect published(second) == "kaakaa>kākā"
    for limit in [0, 1001] {
      expect site().get("/redirects?limit={limit}").status() == 400
    }
  })
}

// Some begin others, and the last two are in the other order in UTF-16.
const texts: List<Text> = ["a", "a b", "a/?+", "ab", "ā", "ｚ", "😀"]
type Pick = Int where 0 <= it < 7
type SmallPage = PageSize where it <= 4

// Each step adds or deletes a headword, or refers a spelling, which may be refused.
type Step = add(Pick) | delete(Pick) | refer(Pick, Pick, Pick) | ignore(Pick) | clear(Pick)

test "the pages have each redirect once and in order" (steps: List<Step>, limit: SmallPage) {
  var state = State(), headwords = Set.of(texts[2..5]), chosen = Map<Text, List<Text>>()
  _ = state.add_headwords(headwords.keys(), Moment.epoch())
  for step in steps {
    match step {
      :add(pick) => {
        _ = state.add_headwords([texts[pick]], Moment.epoch())
        _ = headwords.add(texts[pick])
      }
      :delete(pick) => {
        _ = state.remove_headword(texts[pick])
        _ = headwords.swap_remove(texts[pick])
      }
      :refer(pick, first, second) => {
        targets = Set.of([texts[first], texts[second]]).keys()
        state.decide([(texts[pick], :refer(targets))], "hine", Moment.epoch()) catch _ { continue }
        chosen[texts[pick]] = targets
      }
      :ignore(pick) | :clear(pick) => {
        change = if step is :ignore(_) { some(Decision.ignore) } else { none }
        state.decide([(texts[pick], change)], "hine", Moment.epoch()) catch _ { continue }
        chosen[texts[pick]] = []
      }
    }
  }

  var expected = List<Redirect>()
  for spelling in texts.filter(text => not headwords.has(text)) {
    for headword in texts.filter(text => headwords.has(text)) {
      if chosen.get(spelling) is some(targets) and targets.has(headword) {
        expected.push(Redirect { spelling, headword })
      }
    }
  }

  var cursor: Text? = ""
  for chunk in expected.chunks(limit) {
    page = page_of(state, Wanted { cursor: cursor else panic("a page is missing"), limit })
    expect page.redirects == chunk
    cursor = page.next
  }

  if expected.is_empty() {
    expect page_of(state, Wanted { limit }) == Page { redirects: [], next: none }
  } else {
    expect cursor is none
  }
}
