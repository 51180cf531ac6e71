// Follows a visitor who rubs out part of a search and types the word again. The searches on the way
// look like the start of a different word, so only where they lead can show that they're a retry.
import ./event { Event }
import ./linking { Visit }
import ./spelling { Speller, Word }

// The event at `from` is a search, and `words` has the text of each event. Returns the last event
// that went to retyping that search, or `from` if they didn't arrive at a like spelling.
pub fn find_end(
  events: [Event],
  words: [Word],
  from: Int,
  speller: Speller,
  window: Duration,
) -> Int {
  require 0 <= from < events.size, events.size == words.size
  proved require events[from].action is :searched(_, _)
  spec visit = Visit { events, words, speller, window }

  // It never takes in a different word, and never overlooks a word that's plainly retyped.
  claim result == from or visit.is_retyping(from, result)
  claim every to in from..events.size {
    if visit.is_plain_retyping(from, to) { to <= result }
  }

  first = words[from]
  var latest = from        // the latest search
  var typed = List<Int>()  // the latest search for each length of the new word, shortest first
  var like_entry: Int? = none
  for index in from + 1..events.size {
    invariant from <= latest < index and latest == visit.search_before(index) and like_entry is none
    invariant every at in from + 1..index { visit.is_quick(at) and not visit.ends_attempt(at) }

    invariant every at in typed {
      from < at < index and visit.is_search(at) and visit.stays_on_course(from, at, at)
    }

    invariant if typed.last() is some(longest) {
      visit.stays_on_course(from, longest, index)
    } else {
      every at in from + 1..index {
        if visit.is_search(at) { first.starts_with(words[at]) }
      }
    }

    invariant every to in from..events.size {
      if visit.is_plain_retyping(from, to) {
        index <= to + 1
          and latest == index - 1
          and if visit.starts_with(from, latest) {
            typed.is_empty()
          } else {
            typed.last() == latest
          }
      }
    }

    word = words[index]
    if events[index].at - events[latest].at > window { break }

    if events[index].action is :opened(_) {
      if events[latest].action is :searched(_, 0) { continue }  // It was reached some other way.
      if speller.are_alike(first, word) { like_entry = index }
      break
    }

    // A search that repeats or extends the first takes its place.
    if typed.is_empty() and word.starts_with(first) { return from }

    latest = index
    if first.starts_with(word) { continue }
    if typed.last() is some(longest) {
      if word.is_beginning_of(words[longest]) { continue }
      if not word.starts_with(words[longest]) { break }
      if word.key == words[longest].key { _ = typed.pop() }
    }

    typed.push(index)
  }

  prove every to in from..events.size {
    if visit.is_plain_retyping(from, to) {
      typed.last() == to
        and if like_entry is some(entry) {
          entry == to + 1 and visit.starts_with(entry, to)
        } else {
          speller.are_alike(first, words[to])
        }
    }
  }

  longest = typed.last() else return from
  prove speller.are_alike(words[longest], words[longest])
  if like_entry is some(entry) and words[entry].starts_with(words[longest]) { return entry }

  // Someone who gives up on "kaute" passes "koute" on the way to "kouteka", and hasn't arrived.
  goal = words[like_entry else longest]
  arrival = typed.last_where(index => {
    speller.are_alike(first, words[index]) and speller.are_alike(words[index], goal)
  })

  arrival else from
}
