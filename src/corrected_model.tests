// Generated corrections, against a store that's never corrected and whose visitors opened each
// entry under its last spelling. The model numbers the entries, and has no table of old spellings.
import ./cross_references
import ./event { Event }
import ./missing_words
import ./shorthand { day }
import ./state { State }
import ./survey { Survey }
import ./unconfirmed

table Spelling | text: Str {
  kaka         | "kaka"
  long_kaka    | "kākā"
  half_long    | "kakā"
  marae        | "marae"
}

// What a visitor does before opening an entry. The retyping is one attempt only if that entry is
// spelled like the first search.
table Story | steps: Str {
  respells  | "kaakaa? kaka"
  misses    | "kākā? kaka"
  settles   | "karapu? kaka"
  retypes   | "kaakaa? k ka"
}

// Each step is a minute after the last. A visit may be dated before or after its own step.
type Offset = Int where -3 <= it <= 3

type Step =
  | add(Spelling)
  | delete(Spelling)
  | correct(Spelling, Spelling)
  | visit(Story, Spelling, Offset)

fn time_of(minute: Int) -> Moment { Moment.epoch() + 1h + 1m * minute }

type Model {
  headwords: Set<Text> = Set.of(["kaka", "marae"]),

  // Each entry's latest spelling, and each time that an entry took a spelling.
  names: List<Text> = Spelling.all.map(spelling => copy spelling.text),
  takings: List<(Int, Spelling, Int)> = [],
}

fn Model.take_spelling(edit self, spelling: Spelling, minute: Int) {
  if not @headwords.add(spelling.text) { return }
  @takings.push((minute, spelling, @names.size))
  @names.push(spelling.text)
}

// Returns false if it's refused.
fn Model.correct(edit self, from: Spelling, to: Spelling, minute: Int) -> Bool {
  if not @headwords.has(from.text) { return false }
  if @headwords.has(to.text) { return from == to }
  _ = @headwords.swap_remove(from.text)
  for edit name in @names {
    if name == from.text { name = to.text }
  }

  @take_spelling(to, minute)
  true
}

// Until it's first taken, a spelling belongs to the entry that has its own number.
fn Model.opened(self, spelling: Spelling, minute: Int) -> Text {
  latest = @takings.last_where(taking => taking.1 == spelling and taking.0 <= minute)
  @names[latest?.2 else Int(spelling)]
}

// Three visits tell the story, which is enough for a cross-reference.
fn record(edit state: State, step: Int, story: Story, entry: Str, minute: Int) {
  for time in 0..3 {
    _ = state.record(shorthand.visit("{story.steps} >{entry}").map(event => {
      ("v{step}-{time}", Event { at: time_of(minute), action: event.action })
    }))
  }
}

fn is_accepted(edit state: State, from: Spelling, to: Spelling, minute: Int) -> Bool {
  state.correct_headword(from.text, to.text, "tama", time_of(minute)) catch _ { return false }
  true
}

test "the lists are as if each entry had been opened under its last spelling" (steps: List<Step>) {
  var state = State(), model = Model {}
  _ = state.add_headwords(model.headwords.keys(), Moment.epoch())
  for minute, step in steps {
    match step {
      :add(spelling) => {
        _ = state.add_headwords([spelling.text], time_of(minute))
        model.take_spelling(spelling, minute)
      }
      :delete(spelling) => {
        _ = state.remove_headword(spelling.text)
        _ = model.headwords.swap_remove(spelling.text)
      }
      :correct(from, to) =>
        expect is_accepted(edit state, from, to, minute) == model.correct(from, to, minute)
      :visit(story, entry, offset) => record(edit state, minute, story, entry.text, minute + offset)
    }
  }

  var plain = State()
  _ = plain.add_headwords(model.headwords.keys(), Moment.epoch())
  for minute, step in steps {
    :visit(story, entry, offset) = step else continue
    record(edit plain, minute, story, model.opened(entry, minute + offset), minute + offset)
  }

  expect state.headwords.all().keys() == model.headwords.keys().sorted()
  (found, expected) = (Survey(state, day(0)), Survey(plain, day(0)))
  expect missing_words.ranked(found) == missing_words.ranked(expected)
  expect cross_references.ranked(found) == cross_references.ranked(expected)
  expect unconfirmed.ranked(found) == unconfirmed.ranked(expected)
}
