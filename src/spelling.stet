// Compares spellings by the editors' rules.
import unicode
import ./beginnings { is_shortened }
import ./policy { Policy, without_hyphen }

// Short Māori words are so close together that anything less would relate most of them, such as
// "ma" and "manga", or "kete" and "keke".
const min_stem_letters = 3
const min_letters_for_typo = 5

const max_char_bytes = 4

// A spelling, ready to be compared. Only `text` says which word it is: distinct headwords can have
// the same `key`.
pub type Word {
  pub readonly text: Text,
  pub readonly key: Text,          // the text after the rules for macrons and doubled letters
  pub readonly forms: List<Text>,  // the key, and each stem that's left when one ending comes off
  unmerged: Text?,                 // the key with its doubled letters left in, if it had any
}
  claim @forms.has(@key)

// How an ending shows in a key. If it has merged with the stem's last vowel, that's put back.
data Ending { suffix: Text, last_vowel: Text = "" }

pub type Speller { macrons: Bool, doubled_letters: Bool, typos: Bool, endings: List<Ending> = [] }

pub fn Speller.new(policy: Policy) -> Speller {
  speller = Speller {
    macrons: policy.macrons,
    doubled_letters: policy.doubled_letters,
    typos: policy.typos,
  }

  Speller {
    ..speller,
    endings: policy.endings.flat_map(
      text => speller.ways_to_end(without_hyphen(text).trim_start())
    ),
  }
}

// "tiki" + "ina" has a doubled letter. But an ending of one vowel would only make that vowel long.
fn Speller.ways_to_end(self, ending: Str) -> List<Ending> {
  suffix = @key(ending)
  var ways: List<Ending> = [Ending { suffix }]
  if @doubled_letters and suffix.char_list() is [first, _, ..] and is_vowel(first) {
    for vowel in [short_vowel(first), long_vowel(first)] {
      ways.push_unique(Ending { suffix: @key("{vowel}{ending}"), last_vowel: @key("{vowel}") })
    }
  }

  ways
}

// `text` has to be normalized already.
pub fn Speller.word(self, text: Str) -> Word {
  claim result.text == text

  key = @key(text)

  // Every stem is kept, since "arahia" could be "arahi" + "a" or "ara" + "hia".
  var forms: List<Text> = [key]
  for ending in @endings {
    stem = (key.strip_suffix(ending.suffix) else continue) + ending.last_vowel
    if is_stem(stem) { forms.push_unique(stem) }
  }

  has_doubles = key.char_count() < text.char_count()
  unmerged = if has_doubles { some(@fold(text, merges_doubles: false)) } else { none }
  Word { text, key, forms, unmerged }
}

fn Speller.key(self, text: Str) -> Text { @fold(text, merges_doubles: @doubled_letters) }

fn Speller.fold(self, text: Str, merges_doubles: Bool) -> Text {
  var key = "", previous: Char? = none
  for c in text.chars {
    short = short_vowel(c)
    is_doubled = merges_doubles and previous == short and unicode.is_letter(c)
    if is_doubled { _ = key.pop() }
    is_long = is_doubled or c != short
    key.push_char(if is_long and not @macrons { long_vowel(short) } else { short })
    previous = short
  }

  key
}

// Older fonts and keyboards mark a long vowel with two dots.
table short_vowel(c: Char) -> Char {
  'ā' or 'ä' => 'a'
  'ē' or 'ë' => 'e'
  'ī' or 'ï' => 'i'
  'ō' or 'ö' => 'o'
  'ū' or 'ü' => 'u'
  else       => c
}

table long_vowel(c: Char) -> Char {
  'a'  => 'ā'
  'e'  => 'ē'
  'i'  => 'ī'
  'o'  => 'ō'
  'u'  => 'ū'
  else => c
}

fn is_vowel(c: Char) -> Bool { short_vowel(c) is 'a' | 'e' | 'i' | 'o' | 'u' }

// Every Māori word ends in a vowel.
fn is_stem(text: Str) -> Bool {
  has_letters(text, min_stem_letters) and text.char_list() is [.., last] and is_vowel(last)
}

// Spaces, digits and punctuation don't count. It stops at `least`, since a search may be long.
fn has_letters(text: Str, least: Int) -> Bool {
  var letters = 0
  for c in text.chars {
    if unicode.is_letter(c) { letters += 1 }
    if letters == least { return true }
  }

  false
}

// Returns whether the two differ only in macrons, doubled letters and endings.
pub fn Word.matches(self, other: Word) -> Bool { @forms.any(form => other.forms.has(form)) }

// Returns whether `start` is all or the first part of this, as stored or as the rules spell them.
pub fn Word.starts_with(self, start: Word) -> Bool {
  @key.starts_with(start.key) or @text.starts_with(start.text)
}

// Returns whether this could be `longer` half typed. "pa" isn't a beginning of "paa" while the
// rules make them two spellings of one whole word.
pub fn Word.is_beginning_of(self, longer: Word) -> Bool {
  is_shortened(longer.key, @key) or (is_shortened(longer.text, @text) and @key != longer.key)
}

// Returns whether someone who typed one and then the other was probably after the same word.
pub fn Speller.are_alike(self, a: Word, b: Word) -> Bool {
  a.matches(b) or (@typos and differ_by_typo(a, b))
}

fn differ_by_typo(a: Word, b: Word) -> Bool {
  a.any_reading(one => b.any_reading(other => are_one_slip_apart(one, other)))
    and (has_letters(a.key, min_letters_for_typo) or has_letters(b.key, min_letters_for_typo))
}

// A doubled letter may be meant as one, or be left by a slip, as when "marama" loses its r.
fn Word.any_reading(self, fits: fn(Str) -> Bool) -> Bool {
  fits(@key) or (@unmerged is some(unmerged) and fits(unmerged))
}

// A slip adds, drops or changes one letter, or swaps two that are next to each other.
fn are_one_slip_apart(a: Str, b: Str) -> Bool {
  if (a.size - b.size).abs() > max_char_bytes { return false }

  start = a.common_prefix(b).size
  end = a[start..].common_suffix(b[start..]).size
  left = a[start..a.size - end]
  right = b[start..b.size - end]
  longest = max(left.char_count(), right.char_count())
  longest == 1 or (longest == 2 and left.char_list().reversed() == right.char_list())
}
