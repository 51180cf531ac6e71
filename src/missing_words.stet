// The list of words that the dictionary probably lacks.
import ./cross_references
import ./dictionary { Dictionary }
import ./spelling { Word }
import ./survey { Miss, Survey }
import ./tally { Count }
import ./words_to_write { WordsToWrite, belongs_with }

pub data MissingWord {
  word: Text,  // the word to write, or else its commonest spelling
  to_write: Bool,
  visits: Int,
  attempts: Int,
  spellings: List<Count>,
  opened_instead: List<Count>,
}

pub fn ranked(survey: Survey) -> List<MissingWord> {
  // Every miss counts once, in a row for its own word, unless its spelling has a suggestion.
  claim result.sum(row => row.attempts) == listed_misses(survey).size
  claim every miss in listed_misses(survey) {
    any row in result {
      any group: List<Miss> { group.has(miss) and row.is_for(group, survey) }
    }
  }

  // Each row adds up some of those misses, all for spellings that match one another or its word to
  // write.
  claim every row in result {
    any group: List<Miss> { row.is_for(group, survey) }
  }

  claim every index in 1..result.size { result[index - 1].visits >= result[index].visits }

  suggested = cross_references.suggested_spellings(survey)
  misses = survey.missing.filter(miss => not suggested.has(miss.word.text))
  prove identical(misses, listed_misses(survey))
  groups = group_by_word(misses, survey.dictionary)
  var rows = groups.map((heading, group) => summarize(heading, group))
  prove rows.size == groups.size
  prove every index, entry in groups.entry_list() {
    rows[index].is_for(entry.value, survey) and rows[index].attempts == entry.value.size
  }

  prove rows.sum(row => row.attempts) == total_size(groups.entry_list())
  rows.sort_by(row => (-row.visits, -row.attempts, row.word[..]))
  rows
}

// What the misses in one row have in common.
type Heading = to_write(Text) | form(Text)

// Matching isn't transitive: "arahia" matches "ara" and "arahi", which don't match each other. So
// each spelling that joins no word to write goes under just one of its forms, the one that most of
// them share or else the longest, and all of those in a group match one another.
fn group_by_word(misses: [Miss], dictionary: Dictionary) -> Map<Heading, List<Miss>> {
  claim total_size(result.entry_list()) == misses.size
  claim every miss in misses {
    any entry in result.entry_list() { entry.value.has(miss) }
  }

  claim every heading, group in result {
    not group.is_empty() and every miss in group {
      misses.has(miss) and heading.suits(miss.word, misses, dictionary)
    }
  }

  to_write = WordsToWrite(misses, dictionary)
  var keys = Set<Text>(), sharers = Map<Text, Int>()
  for miss in misses {
    if keys.add(miss.word.key) and to_write.row_for(miss.word) is none {
      for form in miss.word.forms { sharers.increment(form) }
    }
  }

  groups = misses.group_by(miss => heading_for(miss.word, to_write, sharers))
  prove total_size(groups.entry_list()) == misses.size by {
    sum_by_groups(
      misses,
      miss => heading_for(miss.word, to_write, sharers),
      groups,
      miss => one(miss),
    )
    sizes_add_up(groups.entry_list())
  }

  prove every heading, group in groups {
    every miss in group {
      misses.has(miss) and heading.is_picked_by(to_write, miss.word)
    }
  }

  prove every miss in misses {
    every row: Text? {
      if to_write.picks(miss.word, row) { belongs_with(miss.word, row, misses, dictionary) }
    }
  } by {
    words_to_write.picks_rightly(to_write, miss, misses, dictionary)
  }

  groups
}

fn heading_for(word: Word, to_write: WordsToWrite, sharers: Map<Text, Int>) -> Heading {
  claim result.is_picked_by(to_write, word)

  if to_write.row_for(word) is some(name) {
    :to_write(name)
  } else {
    :form(best_form(word, sharers))
  }
}

fn best_form(word: Word, sharers: Map<Text, Int>) -> Text {
  claim word.forms.has(result)

  word.forms.max_by(form => (sharers[form], form.size))
    else panic("a word's key is one of its forms")
}

fn summarize(heading: Heading, misses: [Miss]) -> MissingWord {
  require not misses.is_empty()
  claim result.adds_up(misses) and result.is_named_for(heading, misses)

  spellings = tally.commonest(misses, miss => miss.word.text)
  MissingWord {
    word: if heading is :to_write(word) { word } else { spellings[0].text },
    to_write: heading is :to_write(_),
    visits: tally.count_visits(misses),
    attempts: misses.size,
    spellings,
    opened_instead: tally.commonest(misses, miss => miss.opened_instead),
  }
}

// The terms that the claims use.

spec fn listed_misses(survey: Survey) -> List<Miss> {
  survey.missing.filter(miss => not cross_references.is_suggested(survey, miss.word.text))
}

pub spec fn MissingWord.is_for(self, group: [Miss], survey: Survey) -> Bool {
  @adds_up(group)
    and (every miss in group { listed_misses(survey).has(miss) })
    and any heading: Heading {
      @is_named_for(heading, group) and every miss in group {
        heading.suits(miss.word, listed_misses(survey), survey.dictionary)
      }
    }
}

spec fn Heading.suits(self, word: Word, misses: [Miss], dictionary: Dictionary) -> Bool {
  match self {
    :to_write(name) => belongs_with(word, name, misses, dictionary)
    :form(form) => belongs_with(word, none, misses, dictionary) and word.forms.has(form)
  }
}

spec fn Heading.is_picked_by(self, to_write: WordsToWrite, word: Word) -> Bool {
  match self {
    :to_write(name) => to_write.picks(word, name)
    :form(form) => to_write.picks(word, none) and word.forms.has(form)
  }
}

spec fn MissingWord.is_named_for(self, heading: Heading, group: [Miss]) -> Bool {
  match heading {
    :to_write(name) => @to_write and @word == name
    :form(_) => not @to_write and has_spelling(group, @word)
  }
}

spec fn MissingWord.adds_up(self, group: [Miss]) -> Bool {
  opaque
  @attempts == group.size
    and @visits == Set.of(group.map(miss => miss.visit)).size
    and not group.is_empty()
    and every spelling in @spellings {
      spelling.attempts > 0
        and spelling.attempts == group.count(miss => miss.word.text == spelling.text)
    }
}

spec fn total_size(groups: [MapEntry<Heading, List<Miss>>]) -> Int {
  groups.sum(entry => entry.value.size)
}

proof fn sizes_add_up(groups: [MapEntry<Heading, List<Miss>>]) {
  claim total_size(groups) == groups.sum(entry => entry.value.sum(miss => one(miss)))
}

// The lemma about groups is for sums, so a size is taken as a sum of ones.
spec fn one(_miss: Miss) -> Int { 1 }

pub spec fn has_spelling(misses: [Miss], text: Text) -> Bool {
  any miss in misses { miss.word.text == text }
}

pub proof fn names_misses(row: MissingWord, survey: Survey) {
  require any group: List<Miss> { row.is_for(group, survey) }
  claim has_spelling(survey.missing, row.word)
  claim row.to_write == survey.dictionary.is_to_write(row.word)
  claim every spelling in row.spellings { has_spelling(survey.missing, spelling.text) }
}
