// The list of words that the dictionary probably lacks.
import ./cross_references
import ./survey { Miss, Survey }
import ./tally { Count }

pub data MissingWord {
  word: Text,  // its commonest spelling
  visits: Int,
  attempts: Int,
  spellings: List<Count>,
  opened_instead: List<Count>,
}

pub fn ranked(survey: Survey) -> List<MissingWord> {
  suggested = cross_references.suggested_spellings(survey)
  misses = survey.missing.filter(miss => not suggested.has(miss.word.text))
  var rows = group_by_word(misses).map((_, group) => summarize(group))
  rows.sort_by(row => (-row.visits, -row.attempts, row.word[..]))
  rows
}

// Matching isn't transitive: "arahia" matches "ara" and "arahi", which don't match each other. So
// each spelling goes under just one of its forms, the one that most spellings share or else the
// longest, and all of those in a group match one another.
fn group_by_word(misses: [Miss]) -> Map<Text, List<Miss>> {
  var keys = Set<Text>(), sharers = Map<Text, Int>()
  for miss in misses {
    if keys.add(miss.word.key) {
      for form in miss.word.forms { sharers.increment(form) }
    }
  }

  misses.group_by(miss => {
    best = miss.word.forms.max_by(form => (sharers[form], form.size))
    copy (best else panic("a word's key is one of its forms"))
  })
}

fn summarize(misses: [Miss]) -> MissingWord {
  require not misses.is_empty()

  spellings = tally.commonest(misses, miss => miss.word.text)
  MissingWord {
    word: spellings[0].text,
    visits: tally.count_visits(misses),
    attempts: misses.size,
    spellings,
    opened_instead: tally.commonest(misses, miss => miss.opened_instead),
  }
}
