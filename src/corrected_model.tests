// Generated corrections, against a model that numbers the entries and knows which of them owns each
// opening and each name in a `refer`. The lists have to be those of a store that's never corrected,
// and whose visitors opened the spellings that the model gives.
import ./cross_references
import ./decision { Decision }
import ./event { Event }
import ./missing_words
import ./shorthand { day }
import ./state { State }
import ./survey { Survey }
import ./unconfirmed

table Spelling | text: Str {
  kaka         | "kaka"
  long_kaka    | "kākā"
  half_long    | "kakā"
  marae        | "marae"
}

// What a visitor does before opening an entry. The retyping is one attempt only if that entry is
// spelled like the first search.
table Story | steps: Str {
  respells  | "kaakaa? kaka"
  misses    | "kākā? kaka"
  settles   | "karapu? kaka"
  retypes   | "kaakaa? k ka"
}

// Each step is a minute after the last. A visit may be dated before or after its own step.
type Offset = Int where -3 <= it <= 3

// A decision is about one of those spellings, or about "kaaka" if that's none.
type Step =
  | add(Spelling)
  | delete(Spelling)
  | correct(Spelling, Spelling)
  | visit(Story, Spelling, Offset)
  | refer(Spelling?, Spelling, Spelling)

fn time_of(minute: Int) -> Moment { Moment.epoch() + 1h + 1m * minute }

// A spelling's openings over some time, or one name in a `refer`. It counts for whichever headword
// is spelled `to`, but only its owner's corrections change that.
data Mention { to: Text, owner: Int? }

type Model {
  entries: Map<Text, Int> = Map(),  // each headword's number
  added: Int = 0,
  added_under: Map<Int, Text> = Map(),  // for each entry that hasn't been corrected

  // Until it's first taken, a spelling's openings are the mention that has its own number.
  mentions: List<Mention> =
    Spelling.all.map(spelling => Mention { to: spelling.text, owner: none }),
  takings: List<(Int, Spelling, Int)> = [],  // when an entry took a spelling, and the new mention
  refers: Map<Text, List<Int>> = Map(),
}

fn Model.new_mention(edit self, headword: Str) -> Int {
  @mentions.push(Mention { to: headword, owner: @entries[headword] })
  @mentions.size - 1
}

fn Model.take_spelling(edit self, entry: Int, spelling: Spelling, minute: Int) {
  @entries[spelling.text] = entry
  mention = @new_mention(spelling.text)
  @takings.push((minute, spelling, mention))
}

fn Model.add(edit self, spelling: Spelling, minute: Int) {
  if @entries.has(spelling.text) { return }
  for edit mention in @mentions {
    if mention.to == spelling.text { mention.owner = @added }
  }

  @take_spelling(@added, spelling, minute)
  @added_under[@added] = spelling.text
  @added += 1
}

// This and the next return false if they're refused.
fn Model.correct(edit self, from: Spelling, to: Spelling, minute: Int) -> Bool {
  if @entries.has(to.text) { return from == to }
  entry = @entries.swap_remove(from.text) else return false
  if @added_under.swap_remove(entry) is some(first) { _ = @refers.swap_remove(first) }

  // A refer that names both keeps just the entry's own name.
  for _, edit named in @refers {
    if named.any(mention => @mentions[mention].owner == entry) {
      named.retain(mention => @mentions[mention].to != to.text)
    }
  }

  for edit mention in @mentions {
    if mention.owner == entry { mention.to = to.text }
  }

  @take_spelling(entry, to, minute)
  true
}

fn Model.refer(edit self, spelling: Str, headwords: [Text]) -> Bool {
  if @entries.has(spelling) or not headwords.all(text => @entries.has(text)) { return false }
  var named = List<Int>()
  for headword in headwords { named.push(@new_mention(headword)) }
  @refers[spelling] = named
  true
}

fn Model.opened(self, spelling: Spelling, minute: Int) -> Text {
  latest = @takings.last_where(taking => taking.1 == spelling and taking.0 <= minute)
  @mentions[latest?.2 else Int(spelling)].to
}

fn Model.decisions(self) -> List<(Text, Decision)> {
  @refers.keys().sorted().map(spelling => {
    (copy spelling, Decision.refer(@refers[spelling].map(mention => copy @mentions[mention].to)))
  })
}

// Three visits tell the story, which is enough for a cross-reference.
fn record(edit state: State, step: Int, story: Story, entry: Str, minute: Int) {
  for time in 0..3 {
    _ = state.record(shorthand.visit("{story.steps} >{entry}").map(event => {
      ("v{step}-{time}", Event { at: time_of(minute), action: event.action })
    }))
  }
}

fn is_accepted(edit state: State, from: Spelling, to: Spelling, minute: Int) -> Bool {
  state.correct_headword(from.text, to.text, "tama", time_of(minute)) catch _ { return false }
  true
}

fn is_saved(edit state: State, spelling: Str, headwords: List<Text>, minute: Int) -> Bool {
  state.decide([(spelling, :refer(headwords))], "hine", time_of(minute)) catch _ { return false }
  true
}

fn take_step(edit state: State, edit model: Model, step: Step, minute: Int) {
  match step {
    :add(spelling) => {
      _ = state.add_headwords([spelling.text], time_of(minute))
      model.add(spelling, minute)
    }
    :delete(spelling) => {
      _ = state.remove_headword(spelling.text)
      _ = model.entries.swap_remove(spelling.text)
    }
    :correct(from, to) =>
      expect is_accepted(edit state, from, to, minute) == model.correct(from, to, minute)
    :visit(story, entry, offset) => record(edit state, minute, story, entry.text, minute + offset)
    :refer(about, first, second) => {
      spelling = about?.text else "kaaka"
      var named: List<Text> = [first.text]
      named.push_unique(second.text)
      expect is_saved(edit state, spelling, named, minute) == model.refer(spelling, named)
    }
  }
}

// These leave "kākā" with a past, which generated steps would seldom do by themselves.
const first_steps: List<Step> = [
  :add(:kaka),
  :add(:marae),
  :add(:long_kaka),
  :refer(:half_long, :long_kaka, :marae),
  :refer(none, :long_kaka, :kaka),
  :delete(:long_kaka),
]

test "each opening and each refer stays with its own entry, whatever is corrected" (
  has_past: Bool,
  later_steps: List<Step>,
) {
  steps = first_steps[..if has_past { first_steps.size } else { 2 }] + later_steps
  var state = State(), model = Model {}
  for minute, step in steps {
    take_step(edit state, edit model, step, minute)
    expect state.headwords.all().keys() == model.entries.keys().sorted()
    expect state.decisions.all().to_list().map(row => (copy row.0, copy row.1.decision))
      == model.decisions()
  }

  var plain = State()
  _ = plain.add_headwords(model.entries.keys(), Moment.epoch())
  for minute, step in steps {
    :visit(story, entry, offset) = step else continue
    record(edit plain, minute, story, model.opened(entry, minute + offset), minute + offset)
  }

  // The decisions would hide some of the evidence.
  state.decide(model.refers.keys().map(text => (copy text, none)), "hine", time_of(steps.size))
  (found, expected) = (Survey(state, day(0)), Survey(plain, day(0)))
  expect missing_words.ranked(found) == missing_words.ranked(expected)
  expect cross_references.ranked(found) == cross_references.ranked(expected)
  expect unconfirmed.ranked(found) == unconfirmed.ranked(expected)
}
