// Spots a visitor who rubs out one character and types another in its place. What's in the box in
// between needn't begin or resemble either spelling, as with "tane", "tne" and "tāne".
import unicode
import ./event { Event }
import ./linking { Visit }
import ./spelling { Speller, Word }

// Returns whether the event at `at` is the search between two like spellings that were changed so.
// `words` has the text of each event.
pub fn is_midway(
  events: [Event],
  words: [Word],
  at: Int,
  speller: Speller,
  window: Duration,
) -> Bool {
  require 0 <= at < events.size, events.size == words.size
  claim result == Visit { events, words, speller, window }.is_midway(at)

  0 < at < events.size - 1
    and events[at - 1..at + 2].all(event => event.action is :searched(_, _))
    and events[at].at - events[at - 1].at <= window
    and events[at + 1].at - events[at].at <= window
    and is_change(words[at - 1].text, words[at].text, words[at + 1].text)
    and speller.are_alike(words[at - 1], words[at + 1])
}

// Returns whether rubbing one character out of `first` leaves `second`, and typing one in that
// place makes `third`.
pub fn is_change(first: Str, second: Str, third: Str) -> Bool {
  if second.size >= min(first.size, third.size) { return false }

  // The place can't come after a difference, or before one.
  same_start = first.common_prefix(third).size
  same_end = first.common_suffix(third).size
  for (at, c) in unicode.char_indices(first) {
    if at > same_start { break }
    (before, after) = (first[..at], first[at + c.utf8_size()..])
    if after.size <= same_end
        and is_closed_up(second, before, after)
        and third[at..].strip_suffix(after)?.char_count() == 1 {
      return true
    }
  }

  false
}

// A word of one letter takes its space with it, since a search is stored with its spacing tidied.
fn is_closed_up(text: Str, before: Str, after: Str) -> Bool {
  if after.is_empty() { return text == before.trim_end() }
  rest = if before.is_empty() or before.ends_with(" ") { after.trim_start() } else { after }
  text.strip_prefix(before) == rest
}
