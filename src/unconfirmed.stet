// The list of failed spellings that resemble something we have, but have too little evidence for a
// cross-reference. Some are misspellings, and some are words of their own, like "kēkē" and "keke".
import ./cross_references
import ./survey { Miss, Retry, Survey }
import ./tally { Count }

pub data Lead { headword: Text, visits: Int }

pub data Unconfirmed {
  spelling: Text,
  visits: Int,
  gave_up: Int,
  matches: List<Text>,
  led_to: List<Lead>,  // the successful retries so far
  opened_instead: List<Count>,
}

type Sightings { misses: List<Miss> = [], retries: List<Retry> = [] }

pub fn ranked(survey: Survey) -> List<Unconfirmed> {
  var by_spelling = Map<Text, Sightings>()
  for miss in survey.unconfirmed {
    by_spelling.get_or_insert(miss.word.text, Sightings {}).misses.push(miss)
  }

  for retry in survey.retries {
    by_spelling.get_or_insert(retry.correction.spelling, Sightings {}).retries.push(retry)
  }

  // A typo is judged missing for those who never mended it, but they still gave up on it.
  for miss in survey.missing {
    if edit by_spelling.get(miss.word.text) is some(sightings) { sightings.misses.push(miss) }
  }

  suggested = cross_references.suggested_spellings(survey)
  by_spelling.retain((spelling, _) => not suggested.has(spelling))
  var rows = by_spelling.map((spelling, sightings) => sightings.summarize(spelling, survey))
  rows.sort_by(row => (-row.visits, -row.gave_up, row.spelling[..]))
  rows
}

fn Sightings.summarize(self, spelling: Str, survey: Survey) -> Unconfirmed {
  var visits = Set.of(@misses.map(miss => copy miss.visit))
  var visits_by_headword = Map<Text, Set<Text>>()
  for retry in @retries {
    visits.add(retry.visit)
    visits_by_headword.get_or_insert(retry.correction.headword, Set()).add(retry.visit)
  }

  var led_to = visits_by_headword.map((headword, behind) => Lead { headword, visits: behind.size })
  led_to.sort_by(lead => (-lead.visits, lead.headword[..]))
  Unconfirmed {
    spelling,
    visits: visits.size,
    gave_up: @misses.size,
    matches: survey.dictionary.matches(survey.speller.word(spelling)),
    led_to,
    opened_instead: tally.commonest(@misses, miss => miss.opened_instead),
  }
}
