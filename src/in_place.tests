// A visitor rubs out one character and types another in its place, as in "tane", "tne", "tāne".
import ./cross_references
import ./missing_words
import ./policy { Policy }
import ./shorthand { headwords, rows_of, thrice }
import ./typed { normalize }
import ./typist { Pause }
import ./unconfirmed

test "a macron that's added in place is a retry, and what's in the box in between isn't listed" {
  (steps, row) = each(
    ("tane? tne? tāne >tāne", "tane>tāne 3/3"),
    ("whanau? whnau? whānau >whānau", "whanau>whānau 3/3"),
    ("paua? pua pāua >pāua", "paua>pāua 3/3"),
  )
  expect rows_of(steps) == [row]
  suggested = cross_references.ranked(thrice(steps))[0]
  expect suggested.gave_up == 0 and suggested.evidence.map(retry => retry.searches) == [3, 3, 3]
}

test "a missing word whose macron is added in place counts once" {
  expect rows_of("paho? pho? pāho?") == ["missing pāho 3/3"]
  spellings = missing_words.ranked(thrice("paho? pho? pāho?"))[0].spellings
  expect spellings.map(spelling => copy spelling.text) == ["pāho"]
}

test "letters can be changed in place one after another" {
  expect rows_of("ropu? rpu? rōpu? rōp rōpū >rōpū") == ["ropu>rōpū 3/3", "rōpu>rōpū 3/3"]
}

test "a change in place is no retry if it's unlike, unfinished, slow or parted by an entry" {
  expect rows_of("mara? mra? mira?") == ["missing mara 3/3", "missing mira 3/3", "missing mra 3/3"]
  steps = each("tane? tne?", "tane? tne? +61 tāne >tāne", "tane? +61 tne? tāne >tāne")
  expect rows_of(steps) == ["missing tne 3/3", "unconfirmed tane 3"]
  expect rows_of("paua? pua >pua pāua >pāua") == ["unconfirmed paua 3"]
  expect unconfirmed.ranked(thrice("paua? pua >pua pāua >pāua"))[0].gave_up == 3
}

test "an entry that no search found also parts a change in place" {
  expect rows_of(each("tane? >pua tne? tāne >tāne", "tane? tne? >pua tāne >tāne"))
    == ["missing tne 3/3", "unconfirmed tane 3"]
}

test "a search that was midway through a change still counts where it was meant" {
  expect rows_of("whnau? whanau? whnau? whānau >whānau")
    == ["whanau>whānau 3/3", "whnau>whānau 3/3"]
}

// Some are headwords, and some have a word of one letter, whose space is tidied away without it.
const meant_words: List<Text> = headwords + ["pāho", "rorohiko", "kereruu", "ā ara", "mō ā mua"]

table WrongKey | text: Str {
  a            | "a"
  long_a       | "ā"
  o            | "o"
  long_o       | "ō"
  dotted_u     | "ü"
  k            | "k"
}

data Step { has_results: Bool, pause: Pause }

fn Step.search(self, query: Str) -> Text {
  "+{@pause} {normalize(query).replace(" ", "_")}{if @has_results { "" } else { "?" }}"
}

test "changing any letter in place for a like spelling counts as going straight there" (
  rules: (Bool, Bool, Bool),
  which: u8,
  wrong: WrongKey,
  steps: [Step; 3],
  opens: Bool,
) {
  policy = Policy { macrons: rules.0, doubled_letters: rules.1, typos: rules.2 }
  speller = Speller(policy)
  meant = meant_words[which % meant_words.size]
  ending = if opens { ">{meant.replace(" ", "_")}" } else { "" }
  letters = meant.char_list().map(c => "{c}")
  for at in 0..letters.size {
    (before, after) = (letters[..at].join(""), letters[at + 1..].join(""))
    slip = before + wrong.text + after
    if not speller.are_alike(speller.word(slip), speller.word(meant)) { continue }

    (first, third) = (steps[0].search(slip), steps[2].search(meant))
    expect rows_of("{first} {steps[1].search(before + after)} {third} {ending}", policy)
      == rows_of("{first} {third} {ending}", policy)
  }
}

table Key | text: Str {
  a       | "a"
  long_a  | "ā"
  long_e  | "ē"
  k       | "k"
  space   | " "
}

type Keys = List<Key> where it.size <= 6

// Puts `key` in place of a character. An empty one rubs it out.
fn changed(text: Str, at: Int, key: Str) -> Text {
  var letters = text.char_list().map(c => "{c}")
  letters[at] = key
  letters.join("")
}

// The proofs take `is_change` as given.
test "a change is just what rubbing out a character and typing one there can make" (keys: Keys) {
  first = normalize(keys.map(key => key.text).join(""))
  var changes = Set<(Text, Text)>()
  for at in 0..first.char_count() {
    for key in Key.all {
      third = changed(first, at, key.text)
      if third == normalize(third) { changes.add((normalize(changed(first, at, "")), third)) }
    }
  }

  seconds = Set.of(changes.map(pair => copy pair.0) + [first, "k"])
  thirds = Set.of(changes.keys().flat_map(pair => [pair.0, pair.1, "k{pair.1}", "{pair.1}a"]))
  for second in seconds {
    for third in thirds {
      expect is_change(first, second, third) == changes.has((second, third))
    }
  }
}
