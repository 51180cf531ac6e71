// Text as people type it, and the one form in which it's stored.
import unicode

pub type Typed = Text
  where it.char_count() <= 200 and it.chars.any(c => is_visible(c)),
    "must have 1 to 200 characters, and not be blank"

fn is_gap(c: Char) -> Bool { c.is_space() or unicode.category(c) is :control }

fn is_visible(c: Char) -> Bool { not is_gap(c) and not unicode.is_default_ignorable(c) }

// Removes the differences that are never a matter of spelling: case, spacing, invisible characters,
// and whether a macron was typed as part of its vowel or after it. The macron itself stays.
pub fn normalize(text: Str) -> Text {
  var spaced = ""
  for c in text.chars {
    if is_visible(c) { spaced.push_char(c) } else if is_gap(c) { spaced.push(' ') }
  }

  unicode.nfc(unicode.lower(spaced.words().list().join(" ")))
}

expect normalize("  Kia\u{a0}\t ORA\n") == "kia ora"
expect normalize("KA\u{304}KĀ") == "kākā"
expect normalize("whaka\u{ad}papa\u{200b}") == "whakapapa"
expect Typed.of(" \u{200b}\u{0}") is none

test "what's accepted is never stored as a blank" (text: Typed) {
  expect not normalize(text).is_empty()
}
