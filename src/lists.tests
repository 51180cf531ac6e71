// Generated visits, taken all the way from the store to the lists. What's expected comes from the
// spec and from these tables, and calls none of the code that links or compares searches.
import ./cross_references
import ./missing_words
import ./shorthand { headwords, survey_of }
import ./unconfirmed

// One person's attempt at one word, and the row that an editor would count it toward.
table Story     | steps: Str                      | row: Str {
  types_slowly  | "kiri? kiria? kiriata?"         | "kiriata"
  keeps_trying  | "paho? +50 paaho? +50 pāho?"    | "pāho"
  settles       | "rorohiko? roro >roro"          | "rorohiko"
  wants_parrot  | "kaakaa? kaka kākā >kākā"       | "kaakaa>kākā"
  wants_garment | "kaakaa? +1 kaakaa? kaka >kaka" | "kaakaa>kaka"
  drops_ending  | "kōrerotia? kōrero >kōrero"     | "kōrerotia>kōrero"
  compares      | "kaka? kākā >kākā"              | ""
  finds_it      | "wha? whānau >whānau"           | ""
}

type Visitor = a | b | c | d

test "the lists agree with a count by hand" (told: List<(Visitor, Story)>) {
  var visits = List.filled(4, copy "")
  for (visitor, story) in told { visits[Int(visitor)].add("{story.steps} +61 ") }

  var expected = List<Text>()
  for story in Story.all {
    attempts = told.count(pair => pair.1 == story)
    visitors = Visitor.all.count(visitor => told.has((visitor, story)))
    needed = if story.row.contains(">") { 3 } else { 1 }
    if story.row != "" and visitors >= needed { expected.push("{story.row} {visitors}/{attempts}") }
  }

  survey = survey_of(visits.map(steps => steps[..]))
  var actual = missing_words.ranked(survey).map(row => "{row.word} {row.visits}/{row.attempts}")
  for row in cross_references.ranked(survey) {
    actual.push("{row.spelling}>{row.headword} {row.visits}/{row.attempts}")
  }

  expect actual.sorted() == expected.sorted()
}

const queries: List<Text> = [
  "ka", "kaka", "kākā", "kaakaa", "kākāpō", "kākāpōtia", "kākāpi", "waea",
]

type Query = Int where 0 <= it < 8

table Outcome | mark: Str {
  nothing     | "?"
  results     | ""
  garment     | " >kaka"
  parrot      | " >kākā"
}

test "no run of searches merges headwords, or lists a beginning as missing" (
  steps: List<(Query, Outcome)>,
) {
  written = steps.map(((query, outcome)) => "{queries[query]}{outcome.mark} +1").join(" ")
  survey = survey_of([written, written, written])

  for row in cross_references.ranked(survey) {
    expect not headwords.has(row.spelling) and written.contains(">{row.headword}")
  }

  for row in unconfirmed.ranked(survey) { expect not headwords.has(row.spelling) }
  for spelling in missing_words.ranked(survey).flat_map(row => copy row.spellings) {
    var whole_failures = 0
    for index, (query, outcome) in steps {
      next = steps.get(index + 1).map(step => copy queries[step.0]) else ""
      typed_on = next != spelling.text and next.starts_with(spelling.text)
      if queries[query] == spelling.text and outcome is :nothing and not typed_on {
        whole_failures += 1
      }
    }

    expect not headwords.has(spelling.text) and spelling.attempts <= 3 * whole_failures
  }
}

// Each way that an attempt at a typo of "marae" can end.
table Sequel | steps: Str         | is_familiar: Bool {
  stops      | ""                 | false
  turns_away | "roro >roro"       | false
  sees_it    | "marae"            | true
  passes_it  | "marae roro >roro" | true
  opens_it   | "marae >marae"     | true
}

test "a spelling's row accounts for every attempt at it, however each ended" (
  told: List<(Visitor, Sequel)>,
) {
  // The rules match "mārai" with "marai", but it's another spelling.
  var visits = List.filled(4, copy "mārai?")
  for (visitor, sequel) in told { visits[Int(visitor)].add(" +61 marai? {sequel.steps}") }
  survey = survey_of(visits.map(steps => steps[..]))

  visitors = Visitor.all.count(visitor => told.any(pair => pair.0 == visitor))
  finders = Visitor.all.count(visitor => told.has((visitor, :opens_it)))
  gave_up = told.count(pair => pair.1 is not :opens_it)
  opened_another = told.count(pair => pair.1 is :turns_away | :passes_it)

  rows = unconfirmed.ranked(survey).map(row => {
    (row.visits, row.gave_up, row.opened_instead.sum(count => count.attempts))
  })

  if finders >= 3 {
    expect rows.is_empty() and cross_references.ranked(survey).map(row => row.gave_up) == [gave_up]
  } else if told.any(pair => pair.1.is_familiar) {
    expect rows == [(visitors, gave_up, opened_another)]
  } else {
    expect rows.is_empty()
  }
}
