// Links a visit's searches into attempts to find one word. `Attempt.is_joined_by` is the rule.
part linking_lemmas

import ./beginnings { Beginnings, is_shortened }
import ./event { Event }
import ./in_place
import ./linking { Visit, aim_of, is_passed, is_retry_of }
import ./lookahead { Lookahead }
import ./retyping
import ./rubbing_out { passed_of }
import ./spelling { Speller, Word }

// Someone who opens more entries than this from one search is browsing.
const max_opened = 10

pub data Search {
  at: Moment,
  word: Word,
  has_results: Bool,
  is_midway: Bool,  // One character had been rubbed out, and the next search filled its place.
  is_remnant: Bool,  // It was reached by rubbing out (rubbing_out.stet).
  position: ProofOnly<Int>,  // among its visit's events
}

// A failed "kaaka" is taken for half of "kaakaa", although the rules match the two. If it had
// results, it may be the respelling that worked.
fn Search.is_half_of(self, longer: Word) -> Bool {
  if @word.is_beginning_of(longer) { return true }
  not @has_results and is_shortened(longer.text, @word.text)
}

pub type Attempt {
  pub readonly searches: List<Search>,
  pub readonly opened: List<Text> = [],  // the headwords that were opened from the last search

  // What a retry is compared with. It isn't always the last search, or rubbing out "rorohiko" down
  // to "r" and typing "runga" would chain two different words together.
  aim: Word,
}
  claim @searches.size > 0
  claim @aim == aim_of(@searches)
  claim any search in @searches { search.word == @aim }
  claim @searches.last() is some(last)
    and (last.word == @aim or last.word.is_beginning_of(@aim) or last.is_midway)

fn Attempt.new(search: Search) -> Attempt { Attempt { searches: [search], aim: search.word } }

pub fn Attempt.last_search(self) -> read Search { @searches[@searches.size - 1] }

// Returns the search that the visitor ended on, before any rubbing out. The first stands even if
// it was passed, since the word that it's left from is no part of this attempt.
pub fn Attempt.last_typed(self) -> read Search {
  claim @is_half_typed(@last_search()) or result == @last_search()
  claim any index in 0..@searches.size {
    result == @searches[index] and (index == 0 or not is_passed(@searches, index))
  }

  passed = passed_of(@searches)
  var typed = 0
  for index, search in @searches {
    if passed[index] or search.is_midway or search.is_half_of(@searches[typed].word) { continue }
    typed = index
  }

  @searches[typed]
}

// The longer search may have come first, since a site that searches at each key also sees a word
// being rubbed out.
pub fn Attempt.is_half_typed(self, search: Search) -> Bool {
  search.is_midway
    or @searches.any(other => search.is_half_of(other.word))
    or (not search.has_results and @first_if_passed() == search.word.text)
}

// Asking `is_half_typed` of each search would take seconds for the longest attempts.
pub fn Attempt.whole_failures(self) -> List<Search> {
  claim identical(
    result,
    @searches.filter(search => not search.has_results and not @is_half_typed(search)),
  )

  texts = Beginnings(@searches.map(search => search.word.text[..]))
  keys = Beginnings(@searches.map(search => search.word.key[..]))
  passed = @first_if_passed()
  prove every search in @searches {
    texts.has(search.word.text)
      == any other in @searches { is_shortened(other.word.text, search.word.text) }
  }

  prove every search in @searches {
    keys.has(search.word.key)
      == any other in @searches { is_shortened(other.word.key, search.word.key) }
  }

  @searches.filter(search => {
    not search.has_results
      and not search.is_midway
      and not texts.has(search.word.text)
      and not keys.has(search.word.key)
      and passed != search.word.text
  })
}

// An entry or a pause ends an attempt, but its word stays in the site's box. Rubbing that out
// begins the next attempt with a remnant, which no longer search there shows to be half typed.
fn Attempt.first_if_passed(self) -> Str? {
  first = @searches[0]
  if first.is_remnant and passed_of(@searches)[0] { first.word.text } else { none }
}

// Returns whether the visitor still had nothing, and hadn't yet given up, at that time.
pub fn Attempt.is_open_at(self, at: Moment, window: Duration) -> Bool {
  @opened.is_empty() and at - @last_search().at <= window
}

fn Attempt.add_retry(edit self, take search: Search) {
  if not search.is_midway and not search.word.is_beginning_of(@aim) { @aim = search.word }
  @searches.push(search)
}

// An entry that's opened after a search with no results was reached some other way.
fn Attempt.add_opened(edit self, headword: Str) {
  if @last_search().has_results and @opened.size < max_opened { @opened.push_unique(headword) }
}

// `events` are one visit's, in the order that they happened.
pub fn link(events: [Event], speller: Speller, window: Duration) -> List<Attempt> {
  // The attempts have as many searches between them as the visit had.
  claim result.sum(attempt => attempt.searches.size)
    == events.count(event => event.action is :searched(_, _))

  // They're the visit's searches in order, and share an attempt just if they're a chain of retries.
  claim if spell(events, speller) returns words {
    Visit { events, words, speller, window }.is_linked_as(result)
  }

  claim every attempt in result { is_drawn_from(attempt, events) }

  words = spell(events, speller)
  linked = link_words(events, words, speller, window)
  prove every attempt in linked { is_drawn_from(attempt, events) } by {
    run_is_drawn_from(Visit { events, words, speller, window }, attempt)
  }

  linked
}

// Each of the attempt's failed searches and opened entries is one of these events.
pub spec fn is_drawn_from(attempt: Attempt, events: [Event]) -> Bool {
  (every search in attempt.searches {
    search.has_results or any event in events { event.is_failure_of(search.word.text) }
  })
    and every headword in attempt.opened {
      any event in events { event.action == :opened(headword) }
    }
}

fn spell(events: [Event], speller: Speller) -> List<Word> {
  claim result.size == events.size
  claim every index, event in events { result[index].text == event.action.spelling() }
  claim every index, event in events { result[index] == speller.word(event.action.spelling()) }

  events.map(event => speller.word(event.action.spelling()))
}

fn link_words(events: [Event], words: [Word], speller: Speller, window: Duration) -> List<Attempt> {
  require words.size == events.size
  claim result.sum(attempt => attempt.searches.size)
    == events.count(event => event.action is :searched(_, _))

  spec visit = Visit { events, words, speller, window }

  claim visit.is_linked_as(result)

  lookahead = Lookahead(events, words, speller, window)
  var attempts = List<Attempt>()
  var retyped_until = 0  // The events up to this one are already known to be part of a retry.
  for index, event in events {
    invariant attempts.sum(attempt => attempt.searches.size)
      == events[..index].count(done => done.action is :searched(_, _))
    invariant visit.is_linked_until(attempts, index)

    // The prover finds this one by itself, but it's what `retyped_until` means.
    invariant has_looked_ahead(visit, attempts, index, retyped_until)

    spec before = attempts
    spec known_until = retyped_until
    match event.action {
      :searched(_, results) => {
        search = Search {
          at: event.at,
          word: words[index],
          has_results: results > 0,
          is_midway: in_place.is_midway(events, words, index, speller, window),
          is_remnant: lookahead.outlines[index].is_remnant,
          position: proof_only(index),
        }

        add_search(edit attempts, search, is_retyping: index <= retyped_until, speller, window)
        if attempts.last() is some(latest) and latest.may_be_retyped() {
          end = retyping.find_end(events, words, lookahead, index, speller, window)
          retyped_until = max(retyped_until, end)
        }

        proof search_is_linked(visit, before, attempts, known_until)
        proof looks_far_enough(visit, before, attempts, known_until, retyped_until)
      }
      :opened(headword) => {
        if edit attempts.last() is some(latest) { latest.add_opened(headword) }
        proof entry_is_linked(visit, before, attempts, index)
      }
    }
  }

  attempts
}

// The search joins the latest attempt, or else begins a new one.
fn add_search(
  edit attempts: List<Attempt>,
  take search: Search,
  is_retyping: Bool,
  speller: Speller,
  window: Duration,
) {
  claim has_added(old attempts, attempts, old search, is_retyping, speller, window)

  if edit attempts.last() is some(latest)
      and latest.is_joined_by(search, is_retyping, speller, window) {
    latest.add_retry(search)
  } else {
    attempts.push(Attempt(search))
  }
}

// The rule that links searches. `is_retyping` says that looking ahead from one of this attempt's
// searches showed this one to be on the way to a like spelling.
fn Attempt.is_joined_by(
  self,
  search: Search,
  is_retyping: Bool,
  speller: Speller,
  window: Duration,
) -> Bool {
  @is_open_at(search.at, window)
    and (is_retyping or search.is_midway or @is_retried_by(search.word, speller))
}

fn Attempt.is_retried_by(self, word: Word, speller: Speller) -> Bool {
  claim result == is_retry_of(@searches, word, speller)

  // Starting a new attempt never leaves a beginning behind to be taken for a whole word.
  claim if @last_search().is_half_of(word) { result or @is_half_typed(@last_search()) }

  if @aim.is_beginning_of(word) or word.is_beginning_of(@aim) { return true }

  // A shortened search can be respelled too, but typing on from it starts a different word.
  previous = @last_search()
  speller.are_alike(@aim, word)
    or ((previous.is_midway or speller.are_alike(previous.word, word))
      and not previous.word.is_beginning_of(word))
}

// Returns whether a retyping could start from the last search. A remnant resembles too many other
// words for that, unless it's all that the attempt has.
fn Attempt.may_be_retyped(self) -> Bool {
  last = @last_search()
  last.word.text == @aim.text and (not last.is_remnant or @searches.size == 1)
}
