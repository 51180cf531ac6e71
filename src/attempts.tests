import ./policy { Policy }
import ./shorthand { visit }

// Writes out the visit's attempts, with a bar between each and the next.
fn linked(steps: Str) -> Text {
  written = link(visit(steps), Speller(Policy {}), 60s).map(attempt => {
    queries = attempt.searches.map(search => copy search.word.text)
    (queries + attempt.opened.map(headword => ">{headword}")).join(" ")
  })

  written.join(" | ")
}

test "a chain of retries is one attempt, however long it goes on" {
  expect linked("korerotia? +50 koorero? +50 kōreto? +50 kōrero >kōrero")
    == "korerotia koorero kōreto kōrero >kōrero"
}

test "a retry has to be quick" {
  expect linked("whanau? +60 whānau") == "whanau whānau"
  expect linked("whanau? +61 whānau") == "whanau | whānau"
}

test "a search for another word is another attempt" {
  expect linked("rorohiko? whare >whare") == "rorohiko | whare >whare"
}

test "opening an entry ends the attempt" {
  expect linked("kaka >kaka >kākā >kaka kakā") == "kaka >kaka >kākā | kakā"
}

test "an entry that no search found is no part of an attempt" {
  expect linked(">kea rorohiko? >whare roorohiko?") == "rorohiko roorohiko"
  expect linked("") == ""
}

test "typing a word and rubbing it out are one attempt, and the next word is another" {
  expect linked("r ror? rorohiko? roro? r ru runga") == "r ror rorohiko roro r | ru runga"
  expect linked("whakapapa? whaka whakat") == "whakapapa whaka | whakat"
}

test "a word can be retyped more than once, even with the same slip" {
  expect linked("rirohiko? r ru rurohiko? r ro rorohiko?") == "rirohiko r ru rurohiko r ro rorohiko"
  expect linked("rirohiko? r ro rirohiko? r ro rorohiko?") == "rirohiko r ro rirohiko r ro rorohiko"
}

test "retyping takes in neither the word before nor the one after" {
  expect linked("runga? r rirohiko? r ro rorohiko? r ra rangi")
    == "runga r | rirohiko r ro rorohiko r | ra rangi"
}

test "another word, an entry or a pause on the way ends the first attempt" {
  expect linked("whskapapa? whe wha whakapapa") == "whskapapa | whe | wha whakapapa"
  expect linked("whskapapa? whe >whakapapa") == "whskapapa | whe >whakapapa"
  expect linked("whskapapa? wha >whare whakapapa") == "whskapapa | wha >whare | whakapapa"
  expect linked("whskapapa? wha >whare >whakapapa") == "whskapapa | wha >whare >whakapapa"
  expect linked("whskapapa? wha +61 >whakapapa") == "whskapapa | wha >whakapapa"
  expect linked("whskapapa? wha +60 >whakapapa") == "whskapapa wha >whakapapa"
}

test "an entry that no search found neither interrupts retyping nor completes it" {
  expect linked("whskapapa? wha? >whare whakapapa") == "whskapapa wha whakapapa"
  expect linked("whskapapa? wha? >whakapapa") == "whskapapa | wha"
}

test "typing past a like spelling is no retry, unless a like entry is opened" {
  expect linked("kaute? ko koute? koutetia?") == "kaute | ko koute koutetia"
  expect linked("kaute? ko koute? kouteka?") == "kaute | ko koute kouteka"
  expect linked("kaute? ko koute kouteka? koute >koute") == "kaute ko koute kouteka koute >koute"
}

test "only the first ten entries that are opened count" {
  ten = "kai >a >e >h >i >k >m >n >o >p >r"
  expect linked("{ten} >t") == ten
}
