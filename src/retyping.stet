// Follows a visitor who rubs out part of a search and types the word again. The searches on the way
// look like the start of a different word, so only where they lead can show that they're a retry.
import ./event { Event, is_search, search_before }
import ./spelling { Speller, Word }

// The event at `from` is a search, and `words` has the text of each event. Returns the last event
// that went to retyping that search, or `from` if they didn't arrive at a like spelling.
pub fn find_end(
  events: [Event],
  words: [Word],
  from: Int,
  speller: Speller,
  window: Duration,
) -> Int {
  require 0 <= from < events.size, events.size == words.size
  proved require is_search(events, from)

  // It never takes in a different word, and never overlooks a word that's plainly retyped.
  claim result == from or is_retyping(events, words, from, result, speller, window)
  claim every to in from..events.size {
    if is_plain_retyping(events, words, from, to, speller, window) { to <= result }
  }

  first = words[from]
  var latest = from        // the latest search
  var typed = List<Int>()  // the latest search for each length of the new word, shortest first
  var like_entry: Int? = none
  for index in from + 1..events.size {
    invariant from <= latest < index
      and latest == search_before(events, index)
      and like_entry is none
    invariant every at in from + 1..index {
      is_quick(events, at, window) and not ends_attempt(events, at)
    }

    invariant every at in typed {
      from < at < index and is_search(events, at) and stays_on_course(events, words, from, at, at)
    }

    invariant if typed.last() is some(longest) {
      stays_on_course(events, words, from, longest, index)
    } else {
      every at in from + 1..index {
        if is_search(events, at) { first.starts_with(words[at]) }
      }
    }

    invariant every to in from..events.size {
      if is_plain_retyping(events, words, from, to, speller, window) {
        index <= to + 1
          and latest == index - 1
          and if starts_with(words, from, latest) {
            typed.is_empty()
          } else {
            typed.last() == latest
          }
      }
    }

    word = words[index]
    if events[index].at - events[latest].at > window { break }

    if events[index].action is :opened(_) {
      if events[latest].action is :searched(_, 0) { continue }  // It was reached some other way.
      if speller.are_alike(first, word) { like_entry = index }
      break
    }

    // A search that repeats or extends the first takes its place.
    if typed.is_empty() and word.starts_with(first) { return from }

    latest = index
    if first.starts_with(word) { continue }
    if typed.last() is some(longest) {
      if word.is_beginning_of(words[longest]) { continue }
      if not word.starts_with(words[longest]) { break }
      if word.key == words[longest].key { _ = typed.pop() }
    }

    typed.push(index)
  }

  prove every to in from..events.size {
    if is_plain_retyping(events, words, from, to, speller, window) {
      typed.last() == to
        and if like_entry is some(entry) {
          entry == to + 1 and starts_with(words, entry, to)
        } else {
          speller.are_alike(first, words[to])
        }
    }
  }

  longest = typed.last() else return from
  prove speller.are_alike(words[longest], words[longest])
  if like_entry is some(entry) and words[entry].starts_with(words[longest]) { return entry }

  // Someone who gives up on "kaute" passes "koute" on the way to "kouteka", and hasn't arrived.
  goal = words[like_entry else longest]
  arrival = typed.last_where(index => {
    speller.are_alike(first, words[index]) and speller.are_alike(words[index], goal)
  })

  arrival else from
}

// The terms that the claims use.

// The visitor arrives at a like spelling, with no long pause, entry or other word on the way.
pub spec fn is_retyping(
  events: [Event],
  words: [Word],
  from: Int,
  to: Int,
  speller: Speller,
  window: Duration,
) -> Bool {
  0 <= from < to < events.size
    and events.size == words.size
    and speller.are_alike(words[from], words[to])
    and (every at in from + 1..to + 1 { is_quick(events, at, window) })
    and (every at in from + 1..to { not ends_attempt(events, at) })
    and stays_on_course(events, words, from, to, to)
}

// The event comes soon after the search before it.
pub spec fn is_quick(events: [Event], at: Int, window: Duration) -> Bool {
  events.get(at) is some(event)
    and events.get(search_before(events, at)) is some(search)
    and event.at - search.at <= window
}

// The event opens an entry from a search that had results.
pub spec fn ends_attempt(events: [Event], at: Int) -> Bool {
  events.get(at)?.action is some(:opened(_))
    and events.get(search_before(events, at))?.action is some(:searched(_, results))
    and results > 0
}

// Each search after `from` and before `until` repeats or begins the word at `from` or at `goal`.
spec fn stays_on_course(events: [Event], words: [Word], from: Int, goal: Int, until: Int) -> Bool {
  every at in from + 1..until {
    if is_search(events, at) {
      starts_with(words, from, at) or grows_into(words, at, from, goal)
    }
  }
}

spec fn starts_with(words: [Word], whole: Int, start: Int) -> Bool {
  words.get(whole) is some(word) and words.get(start) is some(other) and word.starts_with(other)
}

// The word at `start` begins the one at `goal`, or begins another since `from` that does. Those
// differ where macrons matter: "ma" begins "maa", which begins "māori".
spec fn grows_into(words: [Word], start: Int, from: Int, goal: Int) -> Bool {
  decreases max(goal - from, 0)

  starts_with(words, goal, start) or any step in from + 1..goal {
    starts_with(words, goal, step) and grows_into(words, start, from, step)
  }
}

// The visitor quickly rubs letters out and then types others, in searches that end at `to`. They
// either stop at a like spelling, or open a like entry that they had begun to type.
pub spec fn is_plain_retyping(
  events: [Event],
  words: [Word],
  from: Int,
  to: Int,
  speller: Speller,
  window: Duration,
) -> Bool {
  0 <= from < to < events.size
    and events.size == words.size
    and (every at in from + 1..to + 1 { is_search(events, at) and is_quick(events, at, window) })
    and (every at in from + 1..to + 1 { is_plain_step(words, from, at) })
    and not starts_with(words, from, to)
    and if is_quick(events, to + 1, window) {
      ends_attempt(events, to + 1)
        and speller.are_alike(words[from], words[to + 1])
        and starts_with(words, to + 1, to)
    } else {
      speller.are_alike(words[from], words[to])
    }
}

// Searches shorten the first until one leaves it, and each after that adds to the one before.
spec fn is_plain_step(words: [Word], from: Int, at: Int) -> Bool {
  if starts_with(words, from, at - 1) { return not starts_with(words, at, from) }
  not starts_with(words, from, at)
    and starts_with(words, at, at - 1)
    and not words[at].is_beginning_of(words[at - 1])
}
