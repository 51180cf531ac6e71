// Decides what one attempt says about the dictionary.
import ./attempts { Attempt, Search }
import ./dictionary { Dictionary }
import ./linking { is_passed }
import ./spelling { Speller, Word }

// A spelling that failed, and the entry that its retry led to.
pub data Misspelling { spelling: Text, headword: Text }

// An attempt has just one verdict, however many searches it took.
pub type Verdict =
  | settled  // Nothing failed, or the word has since been written.
  | misspelled(List<Misspelling>)
  | unconfirmed(Word)  // It looks like something we have, but the visitor didn't open that.
  | missing(Word)

pub spec fn Verdict.misspellings(self) -> List<Misspelling> {
  if self is :misspelled(found) { found } else { [] }
}

pub fn judge(attempt: Attempt, dictionary: Dictionary, speller: Speller) -> Verdict {
  // A word is reported only if a search for it failed, we don't have it, and it wasn't half typed.
  claim if result is :missing(word) | :unconfirmed(word) {
    not dictionary.has(word.text) and any search in attempt.searches {
      search.word == word and not search.has_results and is_whole(search, attempt)
    }
  }

  // Only a search that failed, and wasn't half typed, is evidence for a cross-reference.
  claim if result is :misspelled(found) {
    every misspelling in found { failed_whole(misspelling.spelling, attempt) }
  }

  // No headword is taken for a misspelling, and only the very entry that was opened gets credit.
  claim if result is :misspelled(found) {
    every misspelling in found {
      not dictionary.has(misspelling.spelling)
        and dictionary.has(misspelling.headword)
        and attempt.opened.has(misspelling.headword)
    }
  }

  // An attempt at words to write counts for the last of them, and no other verdict names one.
  claim if last_to_write(attempt, dictionary) is some(word) { result == :missing(word) }
  claim if result is :unconfirmed(word) { not dictionary.is_to_write(word.text) }
  claim every misspelling in result.misspellings() {
    not dictionary.is_to_write(misspelling.spelling)
  }

  // In any other attempt, a successful retry is never overlooked.
  claim every search in attempt.searches {
    every headword in attempt.opened {
      if last_to_write(attempt, dictionary) is none
          and is_unanswered(search, attempt)
          and not dictionary.has(search.word.text)
          and dictionary.has(headword) {
        gives_credit(result.misspellings(), search.word, speller.word(headword), attempt, speller)
      }
    }
  }

  // An unlike entry gets credit only if a like search found it. No evidence is given twice.
  claim if result is :misspelled(found) {
    not found.is_empty()
      and found.all_distinct(misspelling => misspelling)
      and every misspelling in found {
        any search in attempt.searches {
          search.word.text == misspelling.spelling
            and is_unanswered(search, attempt)
            and (speller.are_alike(search.word, speller.word(misspelling.headword))
              or is_respelling(attempt.last_search(), search.word, attempt, speller))
        }
      }
  }

  // Any other attempt counts for its last miss, unless we have that word. It's missing unless it
  // resembles a headword, or a search that worked.
  claim last_to_write(attempt, dictionary) is not none or match result {
    :misspelled(_) => true
    :settled => if last_miss(attempt) is some(word) { dictionary.has(word.text) } else { true }
    :missing(word) => last_miss(attempt) == word
      and dictionary.matches(word).is_empty()
      and not is_respelling(attempt.last_typed(), word, attempt, speller)
    :unconfirmed(word) => last_miss(attempt) == word
      and (not dictionary.matches(word).is_empty()
        or is_respelling(attempt.last_typed(), word, attempt, speller))
  }

  last = attempt.last_typed()
  misses = find_misses(attempt, last)
  if misses.last_where(search => dictionary.is_to_write(search.word.text)) is some(wanted) {
    return :missing(wanted.word)
  }

  misspellings = find_misspellings(attempt, misses, dictionary, speller)
  if not misspellings.is_empty() { return :misspelled(misspellings) }

  // The last try is the likeliest to have had its slips mended.
  miss = misses.last() else return :settled
  if dictionary.has(miss.word.text) { return :settled }

  is_familiar = not dictionary.matches(miss.word).is_empty()
    or (worked(last, attempt) and speller.are_alike(miss.word, last.word))
  if is_familiar { :unconfirmed(miss.word) } else { :missing(miss.word) }
}

// No longer search in the attempt begins with the word, either as stored or as the rules spell it,
// it isn't midway through a change in place, and the attempt didn't begin by passing it. This calls
// none of the code's comparisons, so that it can't share their mistakes.
spec fn is_whole(search: Search, attempt: Attempt) -> Bool {
  word = search.word
  not search.is_midway
    and not (word.text == attempt.searches[0].word.text and is_passed(attempt.searches, 0))
    and every other in attempt.searches {
      not is_cut_short(word.text, other.word.text) and not is_cut_short(word.key, other.word.key)
    }
}

spec fn is_cut_short(text: Str, longer: Str) -> Bool { longer.starts_with(text) and longer != text }

spec fn failed_whole(spelling: Str, attempt: Attempt) -> Bool {
  any search in attempt.searches {
    search.word.text == spelling and not search.has_results and is_whole(search, attempt)
  }
}

// The search failed, it's no part of a longer one, and it didn't work when repeated.
spec fn is_unanswered(search: Search, attempt: Attempt) -> Bool {
  last = attempt.last_typed()
  not search.has_results
    and is_whole(search, attempt)
    and not (last.has_results and last.word.text == search.word.text)
}

spec fn last_miss(attempt: Attempt) -> Word? {
  index = try attempt.searches.find_last_where(search => is_unanswered(search, attempt))
  attempt.searches[index].word
}

spec fn last_to_write(attempt: Attempt, dictionary: Dictionary) -> Word? {
  index = try attempt.searches.find_last_where(search => {
    is_unanswered(search, attempt) and dictionary.is_to_write(search.word.text)
  })

  attempt.searches[index].word
}

spec fn is_whole_success(retry: Search, attempt: Attempt) -> Bool {
  retry.has_results
    and not retry.is_midway
    and every other in attempt.searches { not retry.word.is_beginning_of(other.word) }
}

// The retry had results for a like spelling, and isn't itself half typed.
spec fn is_respelling(retry: Search, word: Word, attempt: Attempt, speller: Speller) -> Bool {
  is_whole_success(retry, attempt) and speller.are_alike(word, retry.word)
}

// A spelling is evidence for a like entry. If a like search worked, it's evidence for some entry.
spec fn gives_credit(
  found: [Misspelling],
  word: Word,
  entry: Word,
  attempt: Attempt,
  speller: Speller,
) -> Bool {
  (not speller.are_alike(word, entry)
      or found.has(Misspelling { spelling: word.text, headword: entry.text }))
    and (not is_respelling(attempt.last_search(), word, attempt, speller)
      or any misspelling in found { misspelling.spelling == word.text })
}

// The misspelling goes from one of the misses to an opened headword that it's evidence for.
spec fn is_earned(
  misspelling: Misspelling,
  misses: [Search],
  attempt: Attempt,
  dictionary: Dictionary,
  speller: Speller,
) -> Bool {
  Misspelling { spelling, headword } = misspelling
  not dictionary.has(spelling)
    and dictionary.has(headword)
    and attempt.opened.has(headword)
    and any miss in misses {
      miss.word.text == spelling
        and (speller.are_alike(miss.word, speller.word(headword))
          or is_respelling(attempt.last_search(), miss.word, attempt, speller))
    }
}

// A search that worked when it was simply repeated wasn't at fault.
fn find_misses(attempt: Attempt, last: Search) -> List<Search> {
  proved require last == attempt.last_typed()
  claim identical(result, attempt.searches.filter(search => is_unanswered(search, attempt)))

  var misses = attempt.whole_failures()
  misses.retain(search => not (last.has_results and last.word.text == search.word.text))
  proof filter_twice(
    attempt.searches,
    search => not search.has_results and not attempt.is_half_typed(search),
    search => not (last.has_results and last.word.text == search.word.text),
    search => is_unanswered(search, attempt),
  )

  misses
}

proof fn filter_twice(
  searches: [Search],
  first: fn(Search) -> Bool,
  second: fn(Search) -> Bool,
  both: fn(Search) -> Bool,
) {
  require every search in searches { both(search) == (first(search) and second(search)) }
  claim identical(searches.filter(first).filter(second), searches.filter(both))

  if not searches.is_empty() {
    filter_twice(searches[..searches.size - 1], first, second, both)
  }
}

// Returns whether the retry had results, and wasn't half typed.
fn worked(retry: Search, attempt: Attempt) -> Bool {
  claim result == is_whole_success(retry, attempt)

  retry.has_results and not attempt.is_half_typed(retry)
}

fn find_misspellings(
  attempt: Attempt,
  misses: [Search],
  dictionary: Dictionary,
  speller: Speller,
) -> List<Misspelling> {
  // Trying the same spelling again adds no evidence.
  claim result.all_distinct(misspelling => misspelling)
  claim every misspelling in result { is_earned(misspelling, misses, attempt, dictionary, speller) }
  claim every search in misses {
    every headword in attempt.opened {
      if not dictionary.has(search.word.text) and dictionary.has(headword) {
        gives_credit(result, search.word, speller.word(headword), attempt, speller)
      }
    }
  }

  entries = attempt.opened.filter(text => dictionary.has(text)).map(text => speller.word(text))
  first_entry = entries.first() else return []
  found_by = attempt.last_search()
  is_found_whole = worked(found_by, attempt)

  var misspellings = Set<Misspelling>()
  prove every headword in attempt.opened {
    if dictionary.has(headword) { entries.has(speller.word(headword)) }
  }

  for done, search in misses {
    invariant every misspelling in misspellings {
      is_earned(misspelling, misses, attempt, dictionary, speller)
    }

    invariant every earlier in misses[..done] {
      every entry in entries {
        if not dictionary.has(earlier.word.text) {
          gives_credit(misspellings.keys(), earlier.word, entry, attempt, speller)
        }
      }
    }

    spelling = search.word.text
    if dictionary.has(spelling) { continue }

    // Someone who settles for an unrelated entry still lacks their word. But the site may list a
    // word under a headword that the rules don't connect it with, as "tīkina" is under "tiki".
    var meant = entries.filter(entry => speller.are_alike(search.word, entry))
    if meant.is_empty() and is_found_whole and speller.are_alike(search.word, found_by.word) {
      meant.push(first_entry)
    }

    prove if is_respelling(attempt.last_search(), search.word, attempt, speller) {
      not meant.is_empty()
    }

    prove every entry in meant {
      is_earned(
        Misspelling { spelling, headword: entry.text },
        misses,
        attempt,
        dictionary,
        speller,
      )
    }

    spec before = misspellings.keys()
    for count, entry in meant {
      invariant every misspelling in misspellings {
        is_earned(misspelling, misses, attempt, dictionary, speller)
      }

      invariant every misspelling in before { misspellings.keys().has(misspelling) }
      invariant every credited in meant[..count] {
        misspellings.keys().has(Misspelling { spelling, headword: credited.text })
      }

      spec so_far = misspellings
      _ = misspellings.add(Misspelling { spelling, headword: entry.text })
      prove misspellings.keys().has(Misspelling { spelling, headword: entry.text })
      prove every misspelling in so_far.keys() { misspellings.keys().has(misspelling) }
    }

    prove meant.is_empty()
      or misspellings.keys().has(Misspelling { spelling, headword: meant[0].text })
    prove every entry in entries {
      gives_credit(misspellings.keys(), search.word, entry, attempt, speller)
    }
  }

  misspellings.keys()
}
