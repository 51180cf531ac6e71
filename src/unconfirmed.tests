import ./missing_words
import ./shorthand { survey_of }

fn unconfirmed_rows(visits: [Str]) -> List<Text> {
  ranked(survey_of(visits)).map(row => "{row.spelling} {row.visits}")
}

test "spellings that differ by a macron have their own rows" {
  expect unconfirmed_rows([]).is_empty()
  expect unconfirmed_rows(["kekē?", "kēkē?", "kēkē? keke", "rorohiko?"]) == ["kēkē 2", "kekē 1"]
}

test "a spelling is unconfirmed until it has a cross-reference" {
  retry = "whanau? whānau >whānau"
  expect unconfirmed_rows(["whanau? +61 " + retry, retry]) == ["whanau 2"]
  expect unconfirmed_rows(["whanau? +61 " + retry, retry, retry]).is_empty()
}

test "a row counts those who gave up, though they also count toward a missing word" {
  found = "marai? marae >marae"
  survey = survey_of([found, found, "marai?", "marai?", "marai?", "marai?", "marai? roro >roro"])
  expect ranked(survey) == [
    Unconfirmed {
      spelling: "marai",
      visits: 7,
      gave_up: 5,
      matches: [],
      led_to: [Lead { headword: "marae", visits: 2 }],
      opened_instead: [Count { text: "roro", attempts: 1 }],
    },
  ]
  missing = missing_words.ranked(survey)
  expect missing.map(row => "{row.word} {row.visits}/{row.attempts}") == ["marai 5/5"]
  expect cross_references.ranked(survey).is_empty()
}
