// Follows a visitor who rubs out part of a search and types the word again. The searches on the way
// look like the start of a different word, so only where they lead can show that they're a retry.
import ./event { Event }
import ./spelling { Speller, Word }

// `events` begin with a search, and `words` has the text of each. Returns how many of the events
// after the first went to retyping it, which is 0 if they didn't arrive at a like spelling.
pub fn count_events(events: [Event], words: [Word], speller: Speller, window: Duration) -> Int {
  require 0 < events.size, events.size == words.size

  first = words[0]
  var latest = 0           // the latest search
  var typed = List<Int>()  // the latest search for each length of the new word, shortest first
  var like_entry: Int? = none
  for index in 1..events.size {
    word = words[index]
    if events[index].at - events[latest].at > window { break }

    if events[index].action is :opened(_) {
      if events[latest].action is :searched(_, 0) { continue }  // It was reached some other way.
      if speller.are_alike(first, word) { like_entry = index }
      break
    }

    // A search that repeats or extends the first takes its place.
    if typed.is_empty() and word.starts_with(first) { return 0 }

    latest = index
    if first.starts_with(word) { continue }
    if typed.last() is some(longest) {
      if word.is_beginning_of(words[longest]) { continue }
      if not word.starts_with(words[longest]) { break }
      if word.key == words[longest].key { _ = typed.pop() }
    }

    typed.push(index)
  }

  longest = typed.last() else return 0
  if like_entry is some(entry) and words[entry].starts_with(words[longest]) { return entry }

  // Someone who gives up on "kaute" passes "koute" on the way to "kouteka", and hasn't arrived.
  goal = words[like_entry else longest]
  arrival = typed.last_where(index => {
    speller.are_alike(first, words[index]) and speller.are_alike(words[index], goal)
  })

  arrival else 0
}
