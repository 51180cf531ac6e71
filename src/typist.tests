// Generates words, slips and rules, for tests that type and rub out key by key. What those expect
// comes from the rules that must always hold, and calls none of the code that links or judges.
import ./policy { Policy }
import ./shorthand { day }
import ./state { State }
import ./survey { Survey }

// Some are endings, and some have a long vowel.
pub table Syllable | text: Str {
  ka               | "ka"
  ta               | "ta"
  re               | "re"
  ko               | "ko"
  u                | "u"
  a                | "a"
  nga              | "nga"
  tia              | "tia"
  long_ma          | "mā"
  doubled_po       | "poo"
  doubled_ru       | "ruu"
}

pub type Syllables = List<Syllable> where 1 <= it.size <= 4

pub fn written(syllables: [Syllable]) -> Text { syllables.map(it => copy it.text).join("") }

pub table Key | text: Str {
  nothing     | ""
  a           | "a"
  long_o      | "ō"
  o           | "o"
  m           | "m"
}

// A key that's typed in place of a letter, or before it.
pub data Miskey { key: Key, replaces: Bool }

pub fn Miskey.made_in(self, word: Str, at: Int) -> Text {
  letters = word.char_list().map(c => "{c}")
  letters[..at].join("") + @key.text + letters[at + if @replaces { 1 } else { 0 }..].join("")
}

pub data Rules { macrons: Bool, doubled_letters: Bool }

pub fn Rules.policy(self) -> Policy {
  Policy { macrons: @macrons, doubled_letters: @doubled_letters }
}

pub fn Rules.survey(self, steps: [Text]) -> Survey {
  var state = State()
  state.policy = @policy()
  _ = state.record(shorthand.visit(steps.join(" +1 ")).map(event => (copy "v1", copy event)))
  Survey(state, day(0))
}

pub type Pause = Int where 1 <= it <= 60

// Returns some of a word, but not all.
pub fn beginning(word: Str, letters: u8) -> Text {
  chars = word.char_list()
  chars[..1 + letters % (chars.size - 1)].map(c => "{c}").join("")
}
