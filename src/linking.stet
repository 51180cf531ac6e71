// What it means for a visit's searches to be linked rightly. The claims in attempts.stet and
// retyping.stet use these terms, which are apart from the code so that one slip can't change both.

import ./attempts { Attempt, Search }
import ./event { Event }
import ./in_place
import ./spelling { Speller, Word }

// A visit's events, the text of each, and the rules that they're linked by.
pub spec data Visit { events: List<Event>, words: List<Word>, speller: Speller, window: Duration }

pub spec fn Visit.is_linked_as(self, linked: [Attempt]) -> Bool {
  @is_linked_until(linked, @events.size)
}

// The events before `until` have been linked rightly.
pub spec fn Visit.is_linked_until(self, linked: [Attempt], until: Int) -> Bool {
  // The attempts have each of the visit's searches once and in order, with the entries they led to.
  @is_covered_by(linked, until)
    and (every attempt in linked { @has_run(attempt.searches) and @has_entries(attempt, until) })
    // A search joins an attempt only if it's a quick retry, or on the way to one.
    and (every attempt in linked { @is_chain(attempt.searches) })
    // A beginning is never cut off from the longer search that would show it to be half typed.
    and (every index in 1..linked.size {
      not @cuts_short(linked[index - 1], linked[index].searches[0])
    })
    // A quick retry never starts a new attempt, nor does a plain retyping or a change in place.
    and every index in 1..linked.size { @may_end(linked[index - 1], linked[index].searches[0]) }
}

pub spec fn Visit.is_search(self, at: Int) -> Bool {
  0 <= at < @events.size and @events[at].action is :searched(_, _)
}

// The position of the latest search before `at`, or -1 if there's none.
pub spec fn Visit.search_before(self, at: Int) -> Int {
  claim result == -1 or (result < at and @is_search(result))
  claim every between in result + 1..at { not @is_search(between) }

  if at <= 0 { -1 } else if @is_search(at - 1) { at - 1 } else { @search_before(at - 1) }
}

// The event comes soon after the search before it.
pub spec fn Visit.is_quick(self, at: Int) -> Bool {
  @events.get(at) is some(event)
    and @events.get(@search_before(at)) is some(search)
    and event.at - search.at <= @window
}

// The event opens an entry from a search that had results.
pub spec fn Visit.ends_attempt(self, at: Int) -> Bool {
  @events.get(at)?.action is some(:opened(_))
    and @events.get(@search_before(at))?.action is some(:searched(_, results))
    and results > 0
}

pub spec fn Visit.starts_with(self, whole: Int, start: Int) -> Bool {
  @words.get(whole) is some(word) and @words.get(start) is some(other) and word.starts_with(other)
}

// The visitor has quickly rubbed out one character, and then types one there for a like spelling.
pub spec fn Visit.is_midway(self, at: Int) -> Bool {
  @events.size == @words.size
    and @is_search(at - 1)
    and @is_search(at)
    and @is_search(at + 1)
    and @is_quick(at)
    and @is_quick(at + 1)
    and in_place.is_change(@words[at - 1].text, @words[at].text, @words[at + 1].text)
    and @speller.are_alike(@words[at - 1], @words[at + 1])
}

// Rubbing out, which rubbing_out.stet gives examples of

// The text shortens the search before, or repeats a remnant with no pause or entry in between.
pub spec fn Visit.is_remnant(self, at: Int) -> Bool {
  decreases max(at + 1, 0)

  word = @words.get(at) else return false
  before = @words.get(@search_before(at)) else return false
  if before.text != word.text { return before.text.starts_with(word.text) }
  @is_quick(at) and not @ends_attempt(at - 1) and @is_remnant(@search_before(at))
}

// The search is a remnant, and the next of these that's different shortens it.
pub spec fn is_passed(searches: [Search], index: Int) -> Bool {
  search = searches.get(index) else return false
  text = search.word.text
  search.is_remnant and any after in index + 1..searches.size {
    text.starts_with(searches[after].word.text)
      and searches[after].word.text != text
      and every at in index..after { searches[at].word.text == text }
  }
}

// Retyping

// The visitor arrives at a like spelling, with no long pause, entry or other word on the way. They
// either type no further, or go on to open a like entry.
pub spec fn Visit.is_retyping(self, from: Int, to: Int) -> Bool {
  0 <= from < to < @events.size
    and @events.size == @words.size
    and @speller.are_alike(@words[from], @words[to])
    and (every at in from + 1..to + 1 { @is_quick(at) })
    and (every at in from + 1..to { not @ends_attempt(at) })
    and @stays_on_course(from, to, to)
    and (not @is_typed_past(from, to) or @leads_to_like_entry(from, to))
}

// The visitor goes on to a search that extends the one at `to`, with no other word in between.
spec fn Visit.is_typed_past(self, from: Int, to: Int) -> Bool {
  any longer in to + 1..@events.size {
    @is_search(longer)
      and @starts_with(longer, to)
      and not @only_retraces(longer, from, to)
      and (every at in to + 1..longer + 1 { @is_quick(at) and not @ends_attempt(at) })
      and every at in to + 1..longer { @only_retraces(at, from, to) }
  }
}

// The event is no search, or repeats or begins the word at `from` or at `to`.
pub spec fn Visit.only_retraces(self, at: Int, from: Int, to: Int) -> Bool {
  not @is_search(at) or @starts_with(from, at) or @starts_with(to, at)
}

// The first entry that's opened from `to` on is like the word at `from`, and no long pause precedes
// it.
spec fn Visit.leads_to_like_entry(self, from: Int, to: Int) -> Bool {
  any entry in to..@words.size {
    @ends_attempt(entry)
      and @speller.are_alike(@words[from], @words[entry])
      and every at in to..entry { @is_quick(at + 1) and not @ends_attempt(at) }
  }
}

// Each search after `from` and before `until` repeats or begins the word at `from` or at `goal`.
pub spec fn Visit.stays_on_course(self, from: Int, goal: Int, until: Int) -> Bool {
  every at in from + 1..until {
    if @is_search(at) { @starts_with(from, at) or @grows_into(at, from, goal) }
  }
}

// The word at `start` begins the one at `goal`, or begins another since `from` that does. Those
// differ where macrons matter: "ma" begins "maa", which begins "māori".
spec fn Visit.grows_into(self, start: Int, from: Int, goal: Int) -> Bool {
  decreases max(goal - from, 0)

  @starts_with(goal, start)
    or any step in from + 1..goal { @starts_with(goal, step) and @grows_into(start, from, step) }
}

// The visitor quickly rubs letters out and then types others, in searches that end at `to`. They
// either stop at a like spelling, or open a like entry that they had begun to type.
pub spec fn Visit.is_plain_retyping(self, from: Int, to: Int) -> Bool {
  0 <= from < to < @events.size
    and @events.size == @words.size
    and (every at in from + 1..to + 1 {
      @is_search(at) and @is_quick(at) and @is_plain_step(from, at)
    })
    and not @starts_with(from, to)
    and if @is_quick(to + 1) {
      @ends_attempt(to + 1)
        and @speller.are_alike(@words[from], @words[to + 1])
        and @starts_with(to + 1, to)
    } else {
      @speller.are_alike(@words[from], @words[to])
    }
}

// Searches shorten the first until one leaves it, and each after that adds to the one before.
spec fn Visit.is_plain_step(self, from: Int, at: Int) -> Bool {
  if @starts_with(from, at - 1) { return not @starts_with(at, from) or @is_remnant(at) }
  not @starts_with(from, at)
    and @starts_with(at, at - 1)
    and not @words[at].is_beginning_of(@words[at - 1])
    and not @is_remnant(at)
}

// Which events an attempt has

// Each attempt takes up where the one before left off, and between them they reach `until`.
pub spec fn Visit.is_covered_by(self, linked: [Attempt], until: Int) -> Bool {
  @search_before(until) == end_of(linked, linked.size) and every index, attempt in linked {
    @search_before(attempt.searches[0].position) == end_of(linked, index)
      and (index == linked.size - 1 or attempt.last_search().position < @search_before(until))
  }
}

// The position of the last search in the first `count` attempts, or -1.
spec fn end_of(linked: [Attempt], count: Int) -> Int {
  if linked.get(count - 1) is some(attempt) { attempt.last_search().position } else { -1 }
}

// These are some of the visit's searches as they happened, with none left out between them.
pub spec fn Visit.has_run(self, searches: [Search]) -> Bool {
  every index, search in searches {
    @events.get(search.position) is some(Event { at, action: :searched(_, results) })
      and search.at == at
      and search.has_results == (results > 0)
      and search.is_midway == @is_midway(search.position)
      and search.is_remnant == @is_remnant(search.position)
      and @words.get(search.position) == search.word
      and (index == 0 or @search_before(search.position) == searches[index - 1].position)
  }
}

// The attempt has only entries that were opened from its last search, and the first ten of those.
pub spec fn Visit.has_entries(self, attempt: Attempt, until: Int) -> Bool {
  last = attempt.last_search()
  (every headword in attempt.opened {
    any at in 0..until { @opens(at, last, headword) }
  })
    and attempt.opened.size < until - last.position
    and every at in 0..min(until, last.position + 11) {
      if @events.get(at)?.action is some(:opened(headword)) and @opens(at, last, headword) {
        attempt.opened.has(headword)
      }
    }
}

spec fn Visit.opens(self, at: Int, search: Search, headword: Text) -> Bool {
  @events.get(at)?.action is some(:opened(opened))
    and opened == headword
    and @search_before(at) == search.position
    and search.has_results
}

// Which searches share an attempt

// The word that the visitor last typed out. Rubbing letters off it doesn't change it.
pub spec fn aim_of(searches: [Search]) -> Word? {
  last = try searches.last()
  aim = aim_of(searches[..searches.size - 1]) else return last.word
  if last.is_midway or last.word.is_beginning_of(aim) { aim } else { last.word }
}

// The search isn't just what's left of an earlier one.
pub spec fn is_typed_out(searches: [Search], index: Int) -> Bool {
  opaque
  searches.get(index) is some(search) and aim_of(searches[..index + 1])?.text == search.word.text
}

// The word extends, shortens or respells the aim, or respells or fills in what's left of it.
pub spec fn is_retry_of(searches: [Search], word: Word, speller: Speller) -> Bool {
  aim = aim_of(searches) else return false
  last = searches.last() else return false
  aim.is_beginning_of(word)
    or word.is_beginning_of(aim)
    or speller.are_alike(aim, word)
    or (speller.are_alike(last.word, word) and not last.word.is_beginning_of(word))
    or (last.is_midway and not last.word.is_beginning_of(word))
}

pub spec fn Visit.is_chain(self, searches: [Search]) -> Bool {
  opaque
  every index in 1..searches.size { @may_follow(searches[..index], searches[index]) }
}

// The search is quick, no entry was opened before it, and it's a retry or on the way to one.
pub spec fn Visit.may_follow(self, earlier: [Search], search: Search) -> Bool {
  opaque
  earlier.last() is some(last)
    and search.at - last.at <= @window
    and (not last.has_results or search.position == last.position + 1)
    and (is_retry_of(earlier, search.word, @speller)
      or search.is_midway
      or any to in search.position..@events.size { @completes_retyping(earlier, to) })
}

// The search was typed out, and not reached by rubbing a doubled letter off another of these.
pub spec fn Visit.may_be_retyped(self, searches: [Search], index: Int) -> Bool {
  is_typed_out(searches, index) and (index == 0 or not @is_remnant(searches[index].position))
}

// One of the searches was typed out, and the event at `to` completes a retyping of it.
pub spec fn Visit.completes_retyping(self, searches: [Search], to: Int) -> Bool {
  opaque
  any index in 0..searches.size {
    @may_be_retyped(searches, index) and @is_retyping(searches[index].position, to)
  }
}

// Every plain retyping of a search that was typed out has ended by `until`.
pub spec fn Visit.retypings_end_by(self, searches: [Search], until: Int) -> Bool {
  opaque
  every index, search in searches {
    every to in 0..@events.size {
      if @may_be_retyped(searches, index) and @is_plain_retyping(search.position, to) {
        to <= until
      }
    }
  }
}

// The visitor opened an entry, paused, or went on to a word that's no retry or plain retyping.
pub spec fn Visit.may_end(self, attempt: Attempt, next: Search) -> Bool {
  last = attempt.last_search()
  @retypings_end_by(attempt.searches, last.position)
    and not next.is_midway
    and (not last.is_midway or @leaves_longer_word(attempt, next))
    and (not attempt.opened.is_empty()
      or next.at - last.at > @window
      or not is_retry_of(attempt.searches, next.word, @speller))
}

// The last two searches were only what was left of a longer word, and the visitor typed on from
// them. If that were a change in place, the word that they gave up on would count for nothing.
spec fn Visit.leaves_longer_word(self, attempt: Attempt, next: Search) -> Bool {
  attempt.last_search().word.is_beginning_of(next.word)
    and aim_of(attempt.searches) is some(aim)
    and @words.get(attempt.last_search().position - 1) is some(first)
    and first.is_beginning_of(aim)
}

// The attempt would pass off as whole a failed search that the visitor quickly typed on from.
pub spec fn Visit.cuts_short(self, attempt: Attempt, next: Search) -> Bool {
  last = attempt.last_search()
  not last.has_results
    and next.at - last.at <= @window
    and next.word.text != last.word.text
    and next.word.text.starts_with(last.word.text)
    and not attempt.is_half_typed(last)
}
