// What's worked out once for a visit, so that looking ahead from each of its searches stays cheap.
// A visit that goes back and forth between two words is followed to its end from every one of them.
import ./beginnings { Span, spans }
import ./event { Event }
import ./linking { Visit }
import ./rubbing_out
import ./spelling { Speller, Word }

// Compares with its visit's other searches as its Word does, but without reading their letters.
pub type Outline {
  key: Span,
  text: Span,
  pub readonly is_remnant: Bool,  // as rubbing_out.stet defines it
}

pub fn Outline.has_key_of(self, other: Outline) -> Bool { @key.from == other.key.from }

pub fn Outline.starts_with(self, start: Outline) -> Bool {
  @key.starts_with(start.key) or @text.starts_with(start.text)
}

pub fn Outline.is_beginning_of(self, longer: Outline) -> Bool {
  not @has_key_of(longer)
    and (longer.key.starts_with(@key)
      or (longer.text.starts_with(@text) and @text.from != longer.text.from))
}

// A search that repeats or extends an earlier one takes its place. A remnant never does, though the
// rules may spell the two the same, as they do "kereruu" and "kereru".
pub fn Outline.replaces(self, earlier: Outline) -> Bool {
  @starts_with(earlier) and not @is_remnant
}

// Whether an attempt can go on through an event, or has to stop there.
pub type Passage = clear | late | opens_entry

pub type Lookahead {
  pub readonly outlines: List<Outline>,
  pub readonly passages: List<Passage>,
  keys: List<Span>,  // the outlines' keys again, packed together to be scanned quickly
}
  claim @keys.size == @outlines.size and every at, key in @keys { key == @outlines[at].key }

// `words` has the text of each event.
pub fn Lookahead.new(
  events: [Event],
  words: [Word],
  speller: Speller,
  window: Duration,
) -> Lookahead {
  require events.size == words.size
  claim result.describes(Visit { events, words, speller, window })

  // An entry counts as blank, which begins every word, so that it doesn't hold up `next_change`.
  keys = spans(List.filled_by(words.size, at => {
    if events[at].is_search() { words[at].key[..] } else { "" }
  }))

  texts = spans(words.map(word => word.text[..]))
  spec visit = Visit { events, words, speller, window }
  remnants = rubbing_out.remnants_of(events, words, window, proof_only(visit))
  Lookahead {
    outlines: List.filled_by(words.size, at => {
      Outline { key: keys[at], text: texts[at], is_remnant: remnants[at] }
    }),
    keys,
    passages: passages_of(events, window, proof_only(visit)),
  }
}

fn passages_of(events: [Event], window: Duration, visit: ProofOnly<Visit>) -> List<Passage> {
  proved require visit.events == events and visit.window == window
  claim are_passages_of(result, visit, events.size)

  var passages = List<Passage>(), latest: Int? = none
  for index, event in events {
    invariant (latest else -1) == visit.search_before(index)

    passages.push(
      if latest is some(search) and event.at - events[search].at <= window {
        if events[search].has_results() and not event.is_search() { :opens_entry } else { :clear }
      } else {
        :late
      }
    )

    if event.is_search() { latest = index }
  }

  passages
}

// Returns the first event after `from` that's late or opens an entry, or else the visit's size.
pub simd fn Lookahead.stop_after(self, from: Int) -> Int {
  require 0 <= from < @passages.size
  claim from < result <= @passages.size and @passages.get(result) != :clear
  claim every at in from + 1..result { @passages[at] is :clear }

  clear = @passages[from + 1..].find_where(passage => passage is not :clear)
  from + 1 + (clear else return @passages.size)
}

// Passes over the searches from `start` that only go back over the one at `first` or at `longest`.
// Returns the last that types `longest` again, since that takes its place, or else where they end.
pub simd fn Lookahead.next_change(self, start: Int, stop: Int, first: Int, longest: Int) -> Int {
  require 0 <= first < longest < start <= stop <= @outlines.size
  claim start <= result <= stop
  claim every at in start..result {
    @outlines[first].starts_with(@outlines[at]) or @outlines[longest].starts_with(@outlines[at])
  }

  // It never passes over the search that has to take the place of `longest`.
  claim every at in start..result {
    @outlines[first].starts_with(@outlines[at])
      or @outlines[at].is_beginning_of(@outlines[longest])
      or @outlines[at].is_remnant
      or (result < stop
        and @outlines[result].has_key_of(@outlines[longest])
        and not @outlines[first].starts_with(@outlines[result]))
  }

  (first_key, longest_key) = (@keys[first], @keys[longest])
  retraced = @keys[start..stop].find_where(key => {
    not (first_key.starts_with(key) | longest_key.starts_with(key))
  })

  end = start + (retraced else stop - start)
  repeat = @outlines[start..end].find_last_where(word => {
    word.key.from == longest_key.from
      and not word.is_remnant
      and not @outlines[first].starts_with(word)
  })

  start + (repeat else return end)
}

// The terms that the claims use.

pub spec fn Lookahead.describes(self, visit: Visit) -> Bool {
  @outlines.size == visit.events.size == visit.words.size
    and are_passages_of(@passages, visit, visit.events.size)
    and (every at, outline in @outlines { outline.is_remnant == visit.is_remnant(at) })
    and every i in 0..@outlines.size {
      every j in 0..@outlines.size {
        if visit.is_search(i) and visit.is_search(j) {
          @outlines[i].starts_with(@outlines[j]) == visit.words[i].starts_with(visit.words[j])
            and @outlines[i].is_beginning_of(@outlines[j])
              == visit.words[i].is_beginning_of(visit.words[j])
            and @outlines[i].has_key_of(@outlines[j]) == (visit.words[i].key == visit.words[j].key)
        }
      }
    }
}

spec fn are_passages_of(passages: [Passage], visit: Visit, size: Int) -> Bool {
  passages.size == size and every at, passage in passages {
    (passage is not :late) == visit.is_quick(at)
      and (passage is :opens_entry) == (visit.is_quick(at) and visit.ends_attempt(at))
  }
}
