// The proofs take the comparison of spellings as given, so this checks it against the README's
// rules, written out slowly. It calls none of spelling.stet's helpers.
import ./dictionary { Dictionary }
import ./policy { Policy }
import ./spelling { Speller }

table Letter | text: Str | short: Str | long: Str {
  a          | "a"       | "a"        | "ā"
  long_a     | "ā"       | "a"        | "ā"
  e          | "e"       | "e"        | "ē"
  long_e     | "ē"       | "e"        | "ē"
  i          | "i"       | "i"        | "ī"
  long_i     | "ī"       | "i"        | "ī"
  o          | "o"       | "o"        | "ō"
  long_o     | "ō"       | "o"        | "ō"
  u          | "u"       | "u"        | "ū"
  long_u     | "ū"       | "u"        | "ū"
  dotted_a   | "ä"       | "a"        | "ā"
  dotted_e   | "ë"       | "e"        | "ē"
  dotted_i   | "ï"       | "i"        | "ī"
  dotted_o   | "ö"       | "o"        | "ō"
  dotted_u   | "ü"       | "u"        | "ū"
  k          | "k"       | "k"        | "k"
  t          | "t"       | "t"        | "t"
  space      | " "       | " "        | " "
  hyphen     | "-"       | "-"        | "-"
  digit      | "1"       | "1"        | "1"
  emoji      | "😀"      | "😀"       | "😀"
}

// A search may have these too, but they aren't letters.
fn is_sign(text: Str) -> Bool { text is " " | "-" | "1" | "😀" }

fn count_letters(sounds: [Text]) -> Int { sounds.count(sound => not is_sign(sound)) }

fn vowels() -> List<Letter> { Letter.all.filter(letter => "aeiou".contains(letter.short)) }

type Letters = List<Letter> where it.size <= 7

const endings: List<List<Letter>> = [[:a], [:i, :a], [:t, :i, :a], [:k, :long_i]]

data Rules { macrons: Bool, doubled_letters: Bool, typos: Bool }

fn written(letters: [Letter]) -> Text { letters.map(letter => copy letter.text).join("") }

fn Rules.speller(self) -> Speller {
  Speller(Policy {
    macrons: @macrons,
    doubled_letters: @doubled_letters,
    typos: @typos,
    endings: endings.map(ending => written(ending)),
  })
}

// A word's sounds, as far as the rules tell them apart.
fn Rules.sounds(self, letters: [Letter]) -> List<Text> {
  runs = if @doubled_letters {
    letters.chunks_by(letter => letter.short).flat_map(run => {
      if is_sign(run[0].text) { run.map(sign => List.filled(1, sign)) } else { [copy run] }
    })
  } else {
    letters.map(letter => List.filled(1, letter))
  }

  runs.map(run => {
    is_long = run.size > 1 or run[0].text != run[0].short
    copy if is_long and not @macrons { run[0].long } else { run[0].short }
  })
}

// The word, and each shorter one of three or more letters that ends in a vowel, and sounds like it
// when an ending is added.
fn Rules.stems(self, letters: [Letter]) -> List<List<Text>> {
  sounds = @sounds(letters)
  var stems: List<List<Text>> = [sounds]
  for cut in 3..sounds.size {
    if count_letters(sounds[..cut]) < 3 { continue }
    for last in vowels() {
      if endings.any(ending => @sounds([last] + ending) == sounds[cut - 1..]) {
        stems.push(sounds[..cut - 1] + @sounds([last]))
      }
    }
  }

  stems
}

fn Rules.are_matched(self, a: [Letter], b: [Letter]) -> Bool {
  @stems(a).any(stem => @stems(b).has(stem))
}

fn is_one_slip(a: [Text], b: [Text]) -> Bool {
  for at in 0..max(a.size, b.size) {
    if a.size != b.size {
      (longer, shorter) = if a.size > b.size { (a, b) } else { (b, a) }
      if longer[..at] + longer[at + 1..] == shorter { return true }
    } else {
      var changed = copy a, swapped = copy a
      changed[at] = b[at]
      if at > 0 { swapped.swap(at - 1, at) }
      if changed == b or swapped == b { return true }
    }
  }

  false
}

// Two words drawn apart are seldom alike, so the second is made by editing the first.
type Edit =
  | insert(u8, Letter)
  | change(u8, Letter)
  | drop(u8)
  | double(u8)
  | swap(u8)
  | add_ending(u8)

type Edits = List<Edit> where it.size <= 3

fn edited(word: [Letter], edits: [Edit]) -> List<Letter> {
  var letters = copy word
  for step in edits {
    size = letters.size
    match step {
      :insert(at, letter) => letters.insert(at % (size + 1), letter)
      :change(at, letter) => if size > 0 { letters[at % size] = letter }
      :drop(at) => if size > 0 { letters.remove(at % size) }
      :double(at) => if size > 0 { letters.insert(at % size, letters[at % size]) }
      :swap(at) => if size > 1 { letters.swap(at % (size - 1), at % (size - 1) + 1) }
      :add_ending(which) => letters.extend(endings[which % endings.size])
    }
  }

  letters
}

test "under any rules, spellings compare as the README says" (
  rules: Rules,
  start: Letters,
  edits: Edits,
) {
  speller = rules.speller()
  for a in [start, start + [:t, :a, :k, :i]] {
    b = edited(a, edits)
    (first, second) = (speller.word(written(a)), speller.word(written(b)))
    (a_sounds, b_sounds) = (rules.sounds(a), rules.sounds(b))
    expect first.key == a_sounds.join("")
    expect first.matches(second) == rules.are_matched(a, b)

    unmerged = Rules { ..rules, doubled_letters: false }
    is_slip = [a_sounds, unmerged.sounds(a)].any(one => {
      [b_sounds, unmerged.sounds(b)].any(other => is_one_slip(one, other))
    })

    is_typo = rules.typos and max(count_letters(a_sounds), count_letters(b_sounds)) >= 5 and is_slip
    expect speller.are_alike(first, second) == (rules.are_matched(a, b) or is_typo)
    expect speller.are_alike(second, first) == speller.are_alike(first, second)

    begins = b.first_items(a.size) == a or b_sounds.first_items(a_sounds.size) == a_sounds
    expect second.starts_with(first) == begins
    expect first.is_beginning_of(second) == (begins and a_sounds != b_sounds)
  }
}

// This doesn't go through the model, which could share a mistake in the order of the rules.
test "whatever the other rules, one slip in a long word is a typo" (rules: Rules, start: Letters) {
  speller = Rules { ..rules, typos: true }.speller()
  word = start + [:t, :a, :k, :a, :t, :i]
  for at in 0..u8(word.size) {
    changes = Letter.all.flat_map(letter => [Edit.insert(at, letter), Edit.change(at, letter)])
    for slip in changes + [:drop(at), :swap(at)] {
      typed = written(edited(word, [slip]))
      expect speller.are_alike(speller.word(typed), speller.word(written(word)))
    }
  }
}

// An ending of one vowel is left out, since after the same vowel it only makes that long.
test "whatever the other rules, a word matches itself with any ending" (
  rules: Rules,
  start: Letters,
  rest: Letters,
) {
  for first in Letter.all.filter(letter => not is_sign(letter.text)) {
    ending = written([first, :t, :k] + rest.filter(letter => not is_sign(letter.text)))
    speller = Speller(Policy {
      macrons: rules.macrons,
      doubled_letters: rules.doubled_letters,
      endings: [ending],
    })

    for vowel in vowels() {
      word = written(start + [:a, :k, vowel])
      expect speller.word(word + ending).matches(speller.word(word))
    }
  }
}

test "a lookup finds just the headwords that the rules match" (
  rules: Rules,
  word: Letters,
  others: List<Edits>,
) {
  speller = rules.speller()
  headwords = others.map(edits => edited(word, edits))
  dictionary = Dictionary(headwords.map(headword => written(headword)), speller)
  matched = headwords
    .filter(headword => rules.are_matched(word, headword))
    .map(headword => written(headword))
  expect dictionary.matches(speller.word(written(word))) == Set.of(matched).keys().sorted()
}
