import ./policy { Policy }
import ./shorthand { visit }

// Writes out the visit's attempts, with a bar between each and the next.
fn linked(steps: Str) -> Text {
  written = link(visit(steps), Speller(Policy {}), 60s).map(attempt => {
    queries = attempt.searches.map(search => copy search.word.text)
    (queries + attempt.opened.map(headword => ">{headword}")).join(" ")
  })

  written.join(" | ")
}

test "a chain of retries is one attempt, however long it goes on" {
  expect linked("korerotia? +50 koorero? +50 kōreto? +50 kōrero >kōrero")
    == "korerotia koorero kōreto kōrero >kōrero"
}

test "a retry has to be quick" {
  expect linked("whanau? +60 whānau") == "whanau whānau"
  expect linked("whanau? +61 whānau") == "whanau | whānau"
}

test "a search for another word is another attempt" {
  expect linked("rorohiko? whare >whare") == "rorohiko | whare >whare"
}

test "opening an entry ends the attempt" {
  expect linked("kaka >kaka >kākā >kaka kakā") == "kaka >kaka >kākā | kakā"
}

test "an entry that no search found is no part of an attempt" {
  expect linked(">kea rorohiko? >whare roorohiko?") == "rorohiko roorohiko"
  expect linked("") == ""
}

test "typing a word and rubbing it out are one attempt, and the next word is another" {
  expect linked("r ror? rorohiko? roro? r ru runga") == "r ror rorohiko roro r | ru runga"
  expect linked("whakapapa? whaka whakat") == "whakapapa whaka | whakat"
}

test "only the first ten entries that are opened count" {
  ten = "kai >a >e >h >i >k >m >n >o >p >r"
  expect linked("{ten} >t") == ten
}
