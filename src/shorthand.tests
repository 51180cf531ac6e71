// A short way to write a visit in a test.
import time { Date }
import ./cross_references
import ./decision { Decision }
import ./event { Action, Event }
import ./missing_words
import ./period { Period }
import ./policy { Policy }
import ./state { State }
import ./survey { Survey }
import ./unconfirmed

// In "kaka? kākā >kākā +90 kea?", a search fails, one has results, an entry is opened, 90 seconds
// pass and another search fails. A space in a search is written as "_". Steps that have no pause
// between them are `pace` apart.
pub fn visit(steps: Str, pace: Duration = 0s) -> List<Event> {
  var events = List<Event>(), at = Moment.epoch(), gap = 0s
  for step in steps.words().map(word => word.replace("_", " ")) {
    if step.strip_prefix("+") is some(seconds) {
      at += Duration.from_seconds(seconds.to_int() else panic("a pause is a number of seconds"))
      gap = 0s
    } else {
      at += gap
      events.push(Event { at, action: action_of(step) })
      gap = pace
    }
  }

  events
}

fn action_of(step: Str) -> Action {
  if step.strip_prefix(">") is some(headword) { return :opened(headword) }
  if step.strip_suffix("?") is some(query) { :searched(query, 0) } else { :searched(step, 1) }
}

// Returns what's in the box after each key.
pub fn typing(word: Str) -> List<Text> {
  letters = word.char_list().map(c => "{c}")
  List.filled_by(letters.size, last => letters[..last + 1].join(""))
}

// Returns a step for each key of a word, none of which has results.
pub fn failing_keys(word: Str) -> List<Text> { typing(word).map(text => "{text}?") }

pub const headwords: List<Text> = [
  "kaka", "kākā", "keke", "kōrero", "marae", "pāua", "pua", "rōpū", "roro", "tāne", "tiki",
  "whakapapa", "whānau",
]

// Returns a State that has those headwords and these visits, which each begin on day 0.
pub fn state_with(visits: [Str], pace: Duration = 0s) -> State {
  var state = State()
  _ = state.add_headwords(headwords, Moment.epoch())
  for number, steps in visits {
    _ = state.record(visit(steps, pace).map(event => ("v{number}", copy event)))
  }

  state
}

pub fn day(number: u8) -> Period {
  Period { from: Date.from_day_number(number), to: Date.from_day_number(number) }
}

pub fn mark_to_write(edit state: State, words: [Str]) {
  state.decide(words.map(word => (copy word, some(Decision.write))), "hine", Moment.epoch())
}

pub fn survey_of(visits: [Str], to_write: [Str] = []) -> Survey {
  var state = state_with(visits)
  mark_to_write(edit state, to_write)
  Survey(state, day(0))
}

// Three visits take these steps, a second apart unless a pause is given.
pub fn thrice(steps: Str, policy: Policy = Policy {}) -> Survey {
  var state = state_with([steps, steps, steps], pace: 1s)
  state.policy = policy
  Survey(state, day(0))
}

// Writes out every row that those three visits make, with its visits and attempts.
pub fn rows_of(steps: Str, policy: Policy = Policy {}) -> List<Text> {
  survey = thrice(steps, policy)
  suggested = cross_references.ranked(survey)
  suggested.map(row => "{row.spelling}>{row.headword} {row.visits}/{row.attempts}")
    + missing_words.ranked(survey).map(row => "missing {row.word} {row.visits}/{row.attempts}")
    + unconfirmed.ranked(survey).map(row => "unconfirmed {row.spelling} {row.visits}")
}
