// Generated words that are typed and rubbed out key by key, under any rules. What's expected comes
// from the rules that must always hold, and calls none of the code that links or judges searches.
import ./policy { Policy }
import ./shorthand { day, typing }
import ./spelling { Speller }
import ./state { State }
import ./survey { Survey }

// Some are endings, and some have a long vowel.
table Syllable | text: Str {
  ka           | "ka"
  ta           | "ta"
  re           | "re"
  ko           | "ko"
  u            | "u"
  a            | "a"
  nga          | "nga"
  tia          | "tia"
  long_ma      | "mā"
  doubled_po   | "poo"
  doubled_ru   | "ruu"
}

type Syllables = List<Syllable> where 1 <= it.size <= 4

fn written(syllables: [Syllable]) -> Text { syllables.map(it => copy it.text).join("") }

table Key | text: Str {
  nothing | ""
  a       | "a"
  long_o  | "ō"
  o       | "o"
  m       | "m"
}

// A key that's typed in place of a letter, or before it.
data Slip { key: Key, replaces: Bool }

fn Slip.made_in(self, word: Str, at: Int) -> Text {
  letters = word.char_list().map(c => "{c}")
  letters[..at].join("") + @key.text + letters[at + if @replaces { 1 } else { 0 }..].join("")
}

data Rules { macrons: Bool, doubled_letters: Bool }

fn Rules.policy(self) -> Policy {
  Policy { macrons: @macrons, doubled_letters: @doubled_letters }
}

fn Rules.survey(self, steps: [Text]) -> Survey {
  var state = State()
  state.policy = @policy()
  _ = state.record(shorthand.visit(steps.join(" +1 ")).map(event => (copy "v1", copy event)))
  Survey(state, day(0))
}

test "passing a like spelling on the way to a different word never loses the first" (
  rules: Rules,
  word: Syllables,
  slip: Slip,
  rest: Syllables,
  rubs_out: Bool,
  has_results: Bool,
) {
  speller = Speller(rules.policy())
  first = speller.word(written(word))
  for at in 0..first.text.char_count() {
    second = speller.word(slip.made_in(first.text, at) + written(rest))
    if speller.are_alike(first, second) or second.starts_with(first) { continue }

    // The box is emptied, or rubbed out as far as the slip.
    left = if rubs_out { typing(first.text)[max(at - 1, 0)..].reversed() } else { [first.text] }
    typed = typing(second.text)[if rubs_out { at } else { 0 }..]
    keys = (left + typed).map(text => speller.word(text))

    // This is rule 8's exception. Another spelling of the whole word leaves it too.
    leaves = keys.find_where(
      key => not key.is_beginning_of(first) and not first.text.starts_with(key.text)
    ) else continue
    if keys[..leaves].any(key => speller.are_alike(key, keys[leaves])) { continue }

    mark = if has_results { "" } else { "?" }
    survey = rules.survey(left.map(text => "{text}?") + typed.map(text => "{text}{mark}"))
    expect survey.missing.any(miss => miss.word.text == first.text)
  }
}

// Writes out what each of the visit's attempts counts for.
fn Rules.findings(self, steps: [Text]) -> List<Text> {
  survey = @survey(steps)
  survey.missing.map(miss => "missing {miss.word.text}")
    + survey.unconfirmed.map(miss => "unconfirmed {miss.word.text}")
}

// How the visitor gets to the search that they finish on, from a failed one.
type Approach = stays | repeats | jumps | retypes | respells_piece

// The site may have results for any text, and may skip keys or send one twice.
type Times = Int where 0 <= it <= 2
data Rubbing { has_results: Bool, times: Times }

test "rubbing any finished search right out changes no finding" (
  rules: Rules,
  word: Syllables,
  slip: Slip,
  has_results: Bool,
  keys: [Rubbing; 4],
) {
  speller = Speller(rules.policy())
  last = written(word)
  finish = if has_results { last } else { "{last}?" }
  pieces = typing(last).reversed()[1..].map(text => copy text)

  // To be seen to rub it right out, they have to get as far as a different word.
  first_letter = pieces.last() else return
  if speller.word(first_letter).key == speller.word(last).key { return }

  var rubbing = List<Text>()
  for index, piece in pieces {
    key = keys[index % keys.size]
    times = if piece == first_letter { 1 } else { key.times }
    rubbing.grow_by(times, if key.has_results { copy piece } else { "{piece}?" })
  }

  for at in 0..last.char_count() {
    tried = slip.made_in(last, at)
    for approach in Approach.all {
      if approach is :respells_piece and tried == last { continue }  // That's no respelling.
      steps: List<Text> = match approach {
        :stays => [finish]
        :repeats => ["{last}?", finish]
        :jumps => ["{tried}?", finish]
        :retypes => ["{tried}?"] + pieces.reversed().map(text => "{text}?") + [finish]
        :respells_piece => ["{tried}nga", "+61", "{tried}?", finish]
      }

      // A search that was itself reached by rubbing out is then only passed, as in "poo? po p".
      is_passed = approach is :jumps and tried != last and tried.starts_with(last)
      expect rules.findings(steps + rubbing)
        == rules.findings(if is_passed { steps[..1] } else { steps })
    }
  }
}
