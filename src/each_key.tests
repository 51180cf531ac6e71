// What reaches the lists from a site that searches at each key.
import ./cross_references
import ./missing_words
import ./policy { Policy }
import ./shorthand { day, state_with }
import ./survey { Survey }
import ./unconfirmed

// Three visits take these steps, a second apart unless a pause is given.
fn thrice(steps: Str, policy: Policy = Policy {}) -> Survey {
  var timed = "", pause = "+1"
  for step in steps.words() {
    if step.starts_with("+") {
      pause = step
    } else {
      timed.add("{pause} {step} ")
      pause = "+1"
    }
  }

  var state = state_with([timed, timed, timed])
  state.policy = policy
  Survey(state, day(0))
}

// Writes out every row of the three lists.
fn listed(steps: Str, policy: Policy = Policy {}) -> List<Text> {
  survey = thrice(steps, policy)
  suggested = cross_references.ranked(survey)
  suggested.map(row => "{row.spelling}>{row.headword} {row.visits}/{row.attempts}")
    + missing_words.ranked(survey).map(row => "missing {row.word} {row.visits}/{row.attempts}")
    + unconfirmed.ranked(survey).map(row => "unconfirmed {row.spelling} {row.visits}")
}

test "a spelling that lacks only its last doubled letter isn't suggested" {
  steps =
    each("k ka kaa? kaak? kaaka? kaakaa? kākā >kākā", "kaakaa? kaaka? kaak? k kā kāk kākā >kākā")
  expect listed(steps) == ["kaakaa>kākā 3/3"]
  expect cross_references.ranked(thrice(steps))[0].other_matches == ["kaka"]
}

test "a word that's typed and rubbed out is listed whole" {
  steps = "ker? kere? kerer? kereru? kereruu? kereru? kerer? kere?"
  expect listed(steps) == ["missing kereruu 3/3"]
  expect missing_words.ranked(thrice(steps))[0].spellings.size == 1
  expect listed("keekee? keeke? keek?") == ["unconfirmed keekee 3"]
}

test "a beginning without its macrons is half typed too" {
  expect listed("pah? pāho? pah?") == ["missing pāho 3/3"]
}

test "a typo that's rubbed out and retyped is evidence, and isn't missing" {
  (steps, found_by, searches) = each(
    ("whskapapa? whskap? whs? wh wha whak whakap whakapapa >whakapapa", "whakapapa", 8),
    ("whskapapa? wh wha whakap >whakapapa", "whakap", 4),
  )
  expect listed(steps) == ["whskapapa>whakapapa 3/3"]
  row = cross_references.ranked(thrice(steps))[0]
  expect row.gave_up == 0 and row.evidence.size == 3
  expect row.evidence.all(retry => retry.found_by == found_by and retry.searches == searches)
}

test "a missing word that's retyped counts once, if the rules make that a quick retry" {
  rubbed_out = "rirohiko? riroh? ri? r"
  retyped = "ro roro roroh? rorohiko?"
  both: List<Text> = ["missing rirohiko 3/3", "missing rorohiko 3/3"]
  expect listed("{rubbed_out} {retyped}") == ["missing rorohiko 3/3"]
  expect listed("{rubbed_out} {retyped}", Policy { typos: false }) == both
  expect listed("{rubbed_out} +60 {retyped}") == ["missing rorohiko 3/3"]
  expect listed("{rubbed_out} +61 {retyped}") == both
}

test "a word that's rubbed out for a different one is still missing" {
  expect listed("rorohiko? roro r ru? run? runga?") == ["missing rorohiko 3/3", "missing runga 3/3"]
}
