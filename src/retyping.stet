// Follows a visitor who rubs out part of a search and types the word again. The searches on the way
// look like the start of a different word, so only where they lead can show that they're a retry.
import ./event { Event }
import ./linking { Visit }
import ./lookahead { Lookahead }
import ./spelling { Speller, Word }

// The event at `from` is a search, and `words` has the text of each event. Returns the last event
// that went to retyping that search, or `from` if they didn't arrive at a like spelling.
pub fn find_end(
  events: [Event],
  words: [Word],
  lookahead: Lookahead,
  from: Int,
  speller: Speller,
  window: Duration,
) -> Int {
  require 0 <= from < events.size, events.size == words.size
  proved require events[from].action is :searched(_, _)
  spec visit = Visit { events, words, speller, window }
  proved require lookahead.describes(visit)

  // It never takes in a different word, and never overlooks a word that's plainly retyped.
  claim result == from or visit.is_retyping(from, result)
  claim every to in from..events.size {
    if visit.is_plain_retyping(from, to) { to <= result }
  }

  first = words[from]
  outlines = lookahead.outlines
  stop = lookahead.stop_after(from)
  var typed = List<Int>()  // the latest search for each length of the new word, shortest first
  var index = from
  loop {
    invariant from <= index < stop
    invariant every at in typed {
      from < at <= index and visit.is_search(at) and visit.stays_on_course(from, at, at)
    }

    invariant if typed.last() is some(longest) {
      visit.stays_on_course(from, longest, index + 1)
        and every at in longest + 1..index + 1 { visit.only_retraces(at, from, longest) }
    } else {
      every at in from + 1..index + 1 {
        if visit.is_search(at) { first.starts_with(words[at]) }
      }
    }

    invariant every to in from..events.size {
      if visit.is_plain_retyping(from, to) {
        if visit.starts_with(from, index) { typed.is_empty() } else { typed.last() == index }
      }
    }

    index += 1
    if typed.last() is some(longest) { index = lookahead.next_change(index, stop, from, longest) }

    if index == stop { break }
    if not events[index].is_search() { continue }  // This entry was reached some other way.

    // A search may replace the first, go back over either word, leave them both, or type on.
    word = outlines[index]
    if typed.is_empty() and word.replaces(outlines[from]) { return from }
    if outlines[from].starts_with(word) { continue }
    if typed.last() is some(longest) {
      so_far = outlines[longest]
      if so_far.starts_with(word) and not word.replaces(so_far) { continue }
      if not word.starts_with(so_far) { break }
      if word.has_key_of(so_far) { _ = typed.pop() }
    }

    typed.push(index)
  }

  is_opened = lookahead.passages.get(index) == :opens_entry
  like_entry = if is_opened and speller.are_alike(first, words[index]) { some(index) } else { none }
  prove every to in from..events.size {
    if visit.is_plain_retyping(from, to) {
      typed.last() == to
        and if like_entry is some(entry) {
          entry == to + 1 and visit.starts_with(entry, to)
        } else {
          speller.are_alike(first, words[to])
        }
    }
  }

  // Someone who gives up on "kaute" passes "koute" on the way to "koutetia", and hasn't arrived.
  longest = typed.last() else return from
  entry = like_entry
    else return if speller.are_alike(first, words[longest]) { longest } else { from }
  if words[entry].starts_with(words[longest]) { return entry }

  // They typed too far, and then opened the entry that they were after.
  arrival = typed.last_where(at => {
    speller.are_alike(first, words[at]) and speller.are_alike(words[at], words[entry])
  })

  arrival else from
}
