import ./shorthand { day, state_with, survey_of }

test "an attempt that runs past midnight is counted whole, on its first day" {
  state = state_with(["+86399 roroh? +1 rorohiko?", "+86399 whanau? +1 whānau >whānau"])
  first = Survey(state, day(0))
  expect first.missing.map(miss => copy miss.word.text) == ["rorohiko"] and first.retries.size == 1
  second = Survey(state, day(1))
  expect second.missing.is_empty() and second.retries.is_empty()
}

test "a visit's attempts may fall on different days" {
  state = state_with(["pāho? +86400 rorohiko?"])
  expect Survey(state, day(0)).missing.map(miss => copy miss.word.text) == ["pāho"]
  expect Survey(state, day(1)).missing.map(miss => copy miss.word.text) == ["rorohiko"]
}

test "a miss notes the entry that the visitor quickly turned to" {
  survey = survey_of(["fanau? whānau >whānau", "fanau? +61 whānau >whānau", "rorohiko? roro >roro"])
  expect survey.missing.map(miss => copy (miss.opened_instead else "")) == ["whānau", "", "roro"]
}
