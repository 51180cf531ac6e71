import ./shorthand { survey_of }

fn missing_rows(visits: [Str], to_write: [Str] = []) -> List<Text> {
  ranked(survey_of(visits, to_write)).map(row => "{row.word} {row.visits}/{row.attempts}")
}

test "many visits outrank one persistent visitor, and ties go by spelling" {
  expect missing_rows([]).is_empty()
  expect missing_rows([
    "pāho? +61 ".repeat(9),
    "waea?",
    "īmēra?",
    "rorohiko?",
    "rorohiko?",
    "kiriata?",
  ]) == ["rorohiko 2/2", "pāho 1/9", "kiriata 1/1", "waea 1/1", "īmēra 1/1"]
}

test "a chain of retries counts once" {
  expect missing_rows(["rorohiko? roorohiko? rōrohiko? +1 rorohiko?"]) == ["rorohiko 1/1"]
}

test "a beginning counts only for the visitors who stopped there" {
  expect missing_rows(["kiri? kiria? kiriata?", "kiri? kiriata?", "kiri?"])
    == ["kiriata 2/2", "kiri 1/1"]
}

test "spellings of one word share a row, named for the commonest" {
  expect missing_rows(["paho?", "pāho?", "pāho? +61 paaho?", "pāhotia?"]) == ["pāho 4/5"]
  expect missing_rows(["pāhotia?", "pāhotanga?"]) == ["pāhotanga 2/2"]
}

test "a spelling with two possible stems doesn't join them, or count twice" {
  expect missing_rows(["ara?", "arahia?", "arahi?"]) == ["arahi 2/2", "ara 1/1"]
}

test "a spelling of a headword isn't missing" {
  expect missing_rows(["whanau?", "kōrerotia?", "kaka?"]).is_empty()
}

test "a typo stops being missing once it has a cross-reference" {
  retry = "whnaau? whānau >whānau"
  expect missing_rows(["whnaau?", retry, retry]) == ["whnaau 1/1"]
  expect missing_rows(["whnaau?", retry, retry, retry]).is_empty()
}

test "a spelling that matches several words to write joins the first in Unicode order" {
  visits = ["pāho?", "pāho?", "pahō?", "pāhotia?", "waea?"]
  expect missing_rows(visits, to_write: ["pāho", "pahō"]) == ["pahō 2/2", "pāho 2/2", "waea 1/1"]
  expect missing_rows(["ara?", "arahia?", "arahi?"], to_write: ["arahi", "ara"])
    == ["ara 2/2", "arahi 1/1"]
}

test "spellings join a word to write that they match, even if they don't match one another" {
  expect missing_rows(["ara?", "arahia?", "arahi?"], to_write: ["arahia"]) == ["arahia 3/3"]
  expect missing_rows(["ara?", "arahia?", "arahi?"], to_write: ["ara"]) == ["ara 2/2", "arahi 1/1"]
  expect missing_rows(["rorohiko?", "rorohika?"], to_write: ["rorohiko"])
    == ["rorohika 1/1", "rorohiko 1/1"]
}

test "a word to write with no attempts in the period has no row, and changes no other" {
  visits = ["paho?", "paaho?", "+86400 pāho?"]
  expect missing_rows(visits, to_write: ["pāho", "waea"]) == ["paaho 2/2"]
  expect missing_rows(["paho? pāho?", "paaho?"], to_write: ["paho", "pāho"]) == ["pāho 2/2"]
}

test "a word to write names its row, even if ten other spellings are commoner" {
  endings = ["tia", "hia", "kia", "mia", "ria", "na", "nga", "tanga", "hanga", "manga"]
  visits = endings.map(ending => "pāho{ending}? +61 pāho{ending}?") + ["pāho?"]
  expect missing_rows(visits.map(steps => steps[..]), to_write: ["pāho"]) == ["pāho 11/21"]
}
