// Generated visits and decisions, against a count by hand from the rules in README.md and NOTES.md.
// That calls none of the code that links, compares or judges searches.
import ./cross_references
import ./decision { Decision }
import ./missing_words
import ./shorthand { day, state_with }
import ./state { State }
import ./survey { Survey }
import ./unconfirmed

// `whole` is an attempt's whole failed searches, and `usual` is what it counts for if nothing has
// been decided: "a>b" is evidence, "a~" is unconfirmed and "a" is missing.
table Story  | steps: Str                 | whole: Str    | usual: Str {
  finds_keke | "keekee? kēkē? keke >keke" | "keekee kēkē" | "keekee>keke kēkē>keke"
  gives_up   | "kēkē? keekee?"            | "kēkē keekee" | "keekee~"
  mistypes   | "marau? marae >marae"      | "marau"       | "marau>marae"
  wants_it   | "marau?"                   | "marau"       | "marau"
  repeats    | "marau? marau"             | ""            | ""
  types_on   | "paho? pahotia?"           | "pahotia"     | "pahotia"
  lengthens  | "paho? pāho?"              | "paho pāho"   | "pāho"
  shortens   | "pāho? paho?"              | "pāho paho"   | "paho"
}

// Those of one family match by the rules. They're in Unicode order.
table Spelling | text: Str | family: Int {
  keekee       | "keekee"  | 0
  long_keke    | "kēkē"    | 0
  marau        | "marau"   | 1
  paho         | "paho"    | 2
  pahotia      | "pahotia" | 2
  long_paho    | "pāho"    | 2
}

// A lapsed one refers to a headword that's then deleted.
type Choice = write | ignore | refer | lapsed | clear

fn decide(edit state: State, spelling: Spelling, choice: Choice) {
  change: Decision? = match choice {
    :write => :write
    :ignore => :ignore
    :refer => :refer(["kea", "tiki"])
    :lapsed => :refer(["kea"])
    :clear => none
  }

  _ = state.add_headwords(["kea"], Moment.epoch())
  state.decide([(spelling.text, change)], "hine", Moment.epoch())
  _ = state.remove_headword("kea")
}

// Three visits tell each story, which is enough for a cross-reference.
fn state_after(stories: [Story], choices: [(Spelling, Choice)]) -> State {
  var state = state_with(stories.flat_map(story => List.filled(3, story.steps)))
  for (spelling, choice) in choices { decide(edit state, spelling, choice) }
  state
}

fn rows_by_hand(stories: [Story], choices: [(Spelling, Choice)]) -> List<Text> {
  decided = Map.of(choices, ((spelling, choice)) => (copy spelling.text, choice))
  var counts = Map<Text, Int>()
  for story in stories {
    wanted = story.whole.words().filter(text => decided.get(text) == some(Choice.write))
    for finding in (wanted.last() else story.usual).words() {
      if decided.get(finding.cut('>').0.trim_suffix("~")) is not some(:ignore | :refer) {
        counts.get_or_insert(finding, 0) += 3
      }
    }
  }

  suggested = counts.keys().filter(finding => finding.has('>'))
  open = Spelling.all.filter(it => not suggested.any(pair => pair.starts_with("{it.text}>")))
  missing = open.filter(it => counts.has(it.text))
  to_write = missing.filter(it => decided.get(it.text) == some(Choice.write))

  var rows = suggested.map(finding => "{finding} {counts[finding]}")
  for spelling in open {
    if counts.get("{spelling.text}~") is some(count) { rows.push("{spelling.text}~ {count}") }
  }

  for spelling in missing {
    joined = if to_write.has(spelling) {
      some(spelling)
    } else {
      to_write.filter(it => it.family == spelling.family).min_by(it => it.text)
    }

    commonest =
      missing.filter(it => it.family == spelling.family).min_by(it => (-counts[it.text], it.text))
    name = (joined else commonest else panic("it's in its own family")).text
    rows.push("{name} {joined is not none} has {spelling.text} {counts[spelling.text]}")
  }

  rows
}

test "the lists agree with a count by hand, whatever was decided" (
  stories: List<Story>,
  choices: List<(Spelling, Choice)>,
) {
  survey = Survey(state_after(stories, choices), day(0))
  var rows =
    cross_references.ranked(survey).map(row => "{row.spelling}>{row.headword} {row.visits}")
  rows.append(unconfirmed.ranked(survey).map(row => "{row.spelling}~ {row.visits}"))
  for row in missing_words.ranked(survey) {
    expect row.visits == row.spellings.sum(count => count.attempts)
    for count in row.spellings {
      rows.push("{row.word} {row.to_write} has {count.text} {count.attempts}")
    }
  }

  expect rows.sorted() == rows_by_hand(stories, choices).sorted()
}

test "clearing a decision leaves the lists as if it had never been made" (
  stories: List<Story>,
  choices: List<(Spelling, Choice)>,
  cleared: Spelling,
) {
  after = Survey(state_after(stories, choices + [(cleared, Choice.clear)]), day(0))
  unmade = Survey(state_after(stories, choices.filter(pair => pair.0 != cleared)), day(0))
  expect missing_words.ranked(after) == missing_words.ranked(unmade)
  expect cross_references.ranked(after) == cross_references.ranked(unmade)
  expect unconfirmed.ranked(after) == unconfirmed.ranked(unmade)
}
