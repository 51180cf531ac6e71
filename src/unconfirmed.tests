import ./shorthand { survey_of }

fn listed(visits: [Str]) -> List<Text> {
  ranked(survey_of(visits)).map(row => "{row.spelling} {row.visits}")
}

test "spellings that differ by a macron have their own rows" {
  expect listed([]).is_empty()
  expect listed(["kekē?", "kēkē?", "kēkē? keke", "rorohiko?"]) == ["kēkē 2", "kekē 1"]
}

test "a spelling is unconfirmed until it has a cross-reference" {
  retry = "whanau? whānau >whānau"
  expect listed(["whanau? +61 " + retry, retry]) == ["whanau 2"]
  expect listed(["whanau? +61 " + retry, retry, retry]).is_empty()
}
