// What reaches the lists from a site that searches at each key.
import ./cross_references
import ./missing_words
import ./policy { Policy }
import ./shorthand { day, state_with }
import ./survey { Survey }
import ./unconfirmed

// Three visits take these steps, a second apart unless a pause is given.
fn thrice(steps: Str, policy: Policy = Policy {}) -> Survey {
  var timed = "", pause = "+1"
  for step in steps.words() {
    if step.starts_with("+") {
      pause = step
    } else {
      timed.add("{pause} {step} ")
      pause = "+1"
    }
  }

  var state = state_with([timed, timed, timed])
  state.policy = policy
  Survey(state, day(0))
}

// Writes out every row of the three lists.
fn listed(steps: Str, policy: Policy = Policy {}) -> List<Text> {
  survey = thrice(steps, policy)
  suggested = cross_references.ranked(survey)
  suggested.map(row => "{row.spelling}>{row.headword} {row.visits}/{row.attempts}")
    + missing_words.ranked(survey).map(row => "missing {row.word} {row.visits}/{row.attempts}")
    + unconfirmed.ranked(survey).map(row => "unconfirmed {row.spelling} {row.visits}")
}

test "a spelling that lacks only its last doubled letter isn't suggested" {
  steps =
    each("k ka kaa? kaak? kaaka? kaakaa? kākā >kākā", "kaakaa? kaaka? kaak? k kā kāk kākā >kākā")
  expect listed(steps) == ["kaakaa>kākā 3/3"]
  expect cross_references.ranked(thrice(steps))[0].other_matches == ["kaka"]
}

test "a word that's typed and rubbed out is listed whole" {
  steps = "ker? kere? kerer? kereru? kereruu? kereru? kerer? kere?"
  expect listed(steps) == ["missing kereruu 3/3"]
  expect missing_words.ranked(thrice(steps))[0].spellings.size == 1
  expect listed("keekee? keeke? keek?") == ["unconfirmed keekee 3"]
}

test "a beginning without its macrons is half typed too" {
  expect listed("pah? pāho? pah?") == ["missing pāho 3/3"]
}
