import ./attempts
import ./policy { Policy }
import ./shorthand { headwords, mark_to_write, visit }
import ./state { State }

// Writes out the verdict on a visit's only attempt.
fn judged(steps: Str, to_write: [Str] = []) -> Text {
  var state = State()
  mark_to_write(edit state, to_write)
  speller = Speller(Policy {})
  dictionary = Dictionary(headwords, speller, state.decisions)
  linked = attempts.link(visit(steps), speller, 60s)
  expect linked.size == 1
  match judge(linked[0], dictionary, speller) {
    :settled => "settled"
    :misspelled(found) => found.map(pair => "{pair.spelling}>{pair.headword}").join(" ")
    :unconfirmed(word) => "unconfirmed {word.text}"
    :missing(word) => "missing {word.text}"
  }
}

test "a chain of failures is one missing word" {
  expect judged("rorohiko?") == "missing rorohiko"
  expect judged("rorohika? rorohiko? rorohiko?") == "missing rorohiko"
}

test "a half-typed beginning is neither missing nor a misspelling" {
  expect judged("ror? roroh? rorohiko? rorohik?") == "missing rorohiko"
  expect judged("wha? whana? whānau") == "settled"
  expect judged("wha? whana? whānau >whānau") == "settled"
}

test "a successful retry is evidence once for each spelling" {
  expect judged("whanau? whaanau? whanau? whānau >whānau") == "whanau>whānau whaanau>whānau"
  expect judged("kōrerotia? kōrero >kōrero") == "kōrerotia>kōrero"
  expect judged("whnaau? whānau >whānau") == "whnaau>whānau"
  expect judged("whaanau? wh >whānau") == "whaanau>whānau"
}

test "a retry may lead to a headword that's spelled another way" {
  expect judged("tiikina? tīkina >tiki >keke") == "tiikina>tiki"
  expect judged("famliy? family >whānau >keke") == "famliy>whānau"
}

test "a search with results is a respelling, even if its letters begin the one that failed" {
  expect judged("tīkinaa? tīkina >tiki") == "tīkinaa>tiki"
  expect judged("tīkinaa? tīkina") == "unconfirmed tīkinaa"
}

test "settling for part of a word leaves it missing" {
  expect judged("rorohiko? roro >roro") == "missing rorohiko"
  expect judged("rorohiko? rorohik >roro") == "missing rorohiko"
}

test "of two headwords that differ by a macron, only one that's opened gets the evidence" {
  expect judged("kaakaa? kaka kākā >kākā") == "kaakaa>kākā"
  expect judged("kaakaa? kaka >kākā") == "kaakaa>kākā"
  expect judged("kaakaa? kaka >kaka >kākā") == "kaakaa>kaka kaakaa>kākā"
}

test "a headword isn't a misspelling, even if a search for it once failed" {
  expect judged("kaka? kākā >kākā") == "settled"
  expect judged("kaka?") == "settled"
}

test "a familiar spelling is unconfirmed until one of our entries is opened" {
  expect judged(each("kēkē?", "kēkē? keke")) == "unconfirmed kēkē"
  expect judged("famliy? family") == "unconfirmed famliy"
  expect judged("maaori? māori >māori") == "unconfirmed maaori"
}

test "a search that works when it's repeated is no misspelling" {
  expect judged("family? family >whānau") == "settled"
}

test "a word to write is missing, whatever came before or after it" {
  steps = each("kēkē?", "kēkē? keke", "keekee? kēkē? keke >keke", "kēkē? keekee?", "kēkē? keke?")
  expect judged(steps, to_write: ["kēkē"]) == "missing kēkē"
}

test "of several words to write in an attempt, the last counts" {
  expect judged("paho? pāho? paaho?", to_write: ["paho", "pāho"]) == "missing pāho"
  expect judged("paho? pāho? paho? paaho?", to_write: ["paho", "pāho"]) == "missing paho"
}

test "a word to write changes nothing unless a whole search for that very word failed" {
  expect judged("roroh? rorohiko?", to_write: ["roroh"]) == "missing rorohiko"
  expect judged("tane? tne? tāne >tāne", to_write: ["tne"]) == "tane>tāne"
  expect judged("family? family >whānau", to_write: ["family"]) == "settled"
  expect judged("keekee? kēkē >keke", to_write: ["kēkē"]) == "keekee>keke"
  expect judged("kaka? kākā >kākā", to_write: ["kaka"]) == "settled"
}
