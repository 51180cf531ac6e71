import ./shorthand { survey_of }

fn listed(visits: [Str]) -> List<Text> {
  ranked(survey_of(visits)).map(row => "{row.word} {row.visits}/{row.attempts}")
}

test "many visits outrank one persistent visitor, and ties go by spelling" {
  expect listed([]).is_empty()
  expect listed(["pāho? +61 ".repeat(9), "waea?", "īmēra?", "rorohiko?", "rorohiko?", "kiriata?"])
    == ["rorohiko 2/2", "pāho 1/9", "kiriata 1/1", "waea 1/1", "īmēra 1/1"]
}

test "a chain of retries counts once" {
  expect listed(["rorohiko? roorohiko? rōrohiko? +1 rorohiko?"]) == ["rorohiko 1/1"]
}

test "a beginning counts only for the visitors who stopped there" {
  expect listed(["kiri? kiria? kiriata?", "kiri? kiriata?", "kiri?"]) == ["kiriata 2/2", "kiri 1/1"]
}

test "spellings of one word share a row, named for the commonest" {
  expect listed(["paho?", "pāho?", "pāho? +61 paaho?", "pāhotia?"]) == ["pāho 4/5"]
  expect listed(["pāhotia?", "pāhotanga?"]) == ["pāhotanga 2/2"]
}

test "a spelling with two possible stems doesn't join them, or count twice" {
  expect listed(["ara?", "arahia?", "arahi?"]) == ["arahi 2/2", "ara 1/1"]
}

test "a spelling of a headword isn't missing" {
  expect listed(["whanau?", "kōrerotia?", "kaka?"]).is_empty()
}

test "a typo stops being missing once it has a cross-reference" {
  retry = "whnaau? whānau >whānau"
  expect listed(["whnaau?", retry, retry]) == ["whnaau 1/1"]
  expect listed(["whnaau?", retry, retry, retry]).is_empty()
}
