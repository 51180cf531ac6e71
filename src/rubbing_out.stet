// A site that searches at each key also sees a word being rubbed out. Two ideas describe that.
import ./attempts { Search }
import ./beginnings { is_shortened }
import ./event { Event }
import ./linking { Visit, is_passed }
import ./spelling { Word }

// A *remnant* is a search that was reached by rubbing out the one before, as "po" and "p" are in
// "poo", "po", "p". It's still one if the site sends it again, unless the visitor has since paused
// or opened an entry from it. Returns whether each event is one. `words` has the text of each.
pub fn remnants_of(
  events: [Event],
  words: [Word],
  window: Duration,
  visit: ProofOnly<Visit>,
) -> List<Bool> {
  proved require visit.events == events and visit.words == words and visit.window == window
  proved require events.size == words.size
  claim result.size == events.size and every at, found in result { found == visit.is_remnant(at) }

  var remnants = List<Bool>(), latest: Int? = none
  for index, event in events {
    invariant (latest else -1) == visit.search_before(index)

    text = words[index].text
    remnants.push(
      latest is some(search)
        and (is_shortened(words[search].text, text)
          or (remnants[search]
            and words[search].text == text
            and event.at - events[search].at <= window
            and not (events[search].has_results() and search < index - 1)))
    )

    if event.is_search() { latest = index }
  }

  remnants
}

// A remnant is *passed* if the next different search in its attempt rubs out more of it. The
// visitor never meant "po" in "poo", "po", "p", but may have in "poo", "po". Returns whether each
// of an attempt's searches is passed.
pub fn passed_of(searches: [Search]) -> List<Bool> {
  claim result.size == searches.size
  claim every index, found in result { found == is_passed(searches, index) }

  var passed = List.filled(searches.size, false)
  var next: Int? = none  // the next search that has a different text
  for index, search in reverse searches {
    invariant every at in index..(next else searches.size) {
      searches[at].word.text == searches[index].word.text
    }

    invariant if next is some(at) {
      index < at < searches.size and searches[at].word.text != searches[index].word.text
    }

    text = search.word.text
    if index + 1 < searches.size and searches[index + 1].word.text != text { next = index + 1 }
    passed[index] =
      search.is_remnant and next is some(at) and is_shortened(text, searches[at].word.text)
  }

  passed
}
