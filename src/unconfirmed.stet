// The list of failed spellings that resemble something we have, but have too little evidence for a
// cross-reference. Some are misspellings, and some are words of their own, like "kēkē" and "keke".
import ./cross_references
import ./survey { Miss, Retry, Survey }
import ./tally { Count }

pub data Lead { headword: Text, visits: Int }

pub data Unconfirmed {
  spelling: Text,
  visits: Int,
  gave_up: Int,
  matches: List<Text>,
  led_to: List<Lead>,  // the successful retries so far
  opened_instead: List<Count>,
}

type Sightings { misses: List<Miss> = [], retries: List<Retry> = [] }

pub fn ranked(survey: Survey) -> List<Unconfirmed> {
  // A spelling has one row if an attempt left it unconfirmed or mended it, until it's suggested.
  claim every text: Text {
    (any row in result { row.spelling == text })
      == (is_doubtful(survey, text) and not cross_references.is_suggested(survey, text))
  }

  claim result.all_distinct(row => row.spelling)

  // It only ever led to a headword that a retry arrived at.
  claim every row in result {
    every lead in row.led_to {
      any retry in survey.retries { retry.misspelling.headword == lead.headword }
    }
  }

  // Its totals cover every attempt at that very spelling, and no others.
  claim every row in result {
    row.adds_up(misses_of(survey, row.spelling), retries_of(survey, row.spelling))
  }

  claim every index in 1..result.size { result[index - 1].visits >= result[index].visits }

  var by_spelling = sightings_by_spelling(survey)
  suggested = cross_references.suggested_spellings(survey)
  by_spelling.retain((spelling, _) => not suggested.has(spelling))
  var rows = by_spelling.map((spelling, sightings) => sightings.summarize(spelling, survey))
  prove every index, entry in by_spelling.entry_list() {
    rows[index].spelling == entry.key
      and rows[index].adds_up(misses_of(survey, entry.key), retries_of(survey, entry.key))
  }

  prove rows.all_distinct(row => row.spelling)
  prove every row in rows {
    every lead in row.led_to {
      any retry in survey.retries { retry.misspelling.headword == lead.headword }
    }
  } by {
    leads_come_from_retries(row, survey)
  }

  rows.sort_by(row => (-row.visits, -row.gave_up, row.spelling[..]))
  rows
}

fn sightings_by_spelling(survey: Survey) -> Map<Text, Sightings> {
  claim every text: Text { result.has(text) == is_doubtful(survey, text) }
  claim every text, sightings in result {
    identical(sightings.misses, misses_of(survey, text))
      and identical(sightings.retries, retries_of(survey, text))
  }

  var by_spelling = Map<Text, Sightings>()
  for done, miss in survey.unconfirmed {
    invariant every text: Text { holds(by_spelling, text, survey.unconfirmed[..done], [], []) }

    by_spelling.get_or_insert(miss.word.text, Sightings {}).misses.push(miss)
  }

  for done, retry in survey.retries {
    invariant every text: Text {
      holds(by_spelling, text, survey.unconfirmed, survey.retries[..done], [])
    }

    by_spelling.get_or_insert(retry.misspelling.spelling, Sightings {}).retries.push(retry)
  }

  // A typo is judged missing for those who never mended it, but they still gave up on it.
  for done, miss in survey.missing {
    invariant every text: Text {
      holds(by_spelling, text, survey.unconfirmed, survey.retries, survey.missing[..done])
    }

    if edit by_spelling.get(miss.word.text) is some(sightings) { sightings.misses.push(miss) }
  }

  by_spelling
}

fn Sightings.summarize(self, spelling: Str, survey: Survey) -> Unconfirmed {
  claim result.spelling == spelling and result.adds_up(@misses, @retries)

  visits = Set.of(@misses.map(miss => copy miss.visit) + @retries.map(retry => copy retry.visit))
  Unconfirmed {
    spelling,
    visits: visits.size,
    gave_up: @misses.size,
    matches: survey.dictionary.matches(survey.speller.word(spelling)),
    led_to: leads(@retries),
    opened_instead: tally.commonest(@misses, miss => miss.opened_instead),
  }
}

fn leads(retries: [Retry]) -> List<Lead> {
  claim every lead in result { lead.adds_up(retries) }

  var found = retries.group_by(retry => copy retry.misspelling.headword).map((headword, behind) => {
    Lead { headword, visits: Set.of(behind.map(retry => copy retry.visit)).size }
  })

  found.sort_by(lead => (-lead.visits, lead.headword[..]))
  found
}

// The terms that the claims use.

spec fn is_doubtful(survey: Survey, text: Text) -> Bool {
  not spelled(survey.unconfirmed, text).is_empty() or not retries_of(survey, text).is_empty()
}

spec fn spelled(misses: [Miss], text: Text) -> List<Miss> {
  misses.filter(miss => miss.word.text == text)
}

spec fn misses_of(survey: Survey, text: Text) -> List<Miss> {
  spelled(survey.unconfirmed, text) + spelled(survey.missing, text)
}

spec fn retries_of(survey: Survey, text: Text) -> List<Retry> {
  survey.retries.filter(retry => retry.misspelling.spelling == text)
}

spec fn Unconfirmed.adds_up(self, misses: [Miss], retries: [Retry]) -> Bool {
  opaque
  @gave_up == misses.size
    and misses.size + retries.size <= Size.max_items()
    and @visits == Set.of(misses.map(miss => miss.visit) + retries.map(retry => retry.visit)).size
    and every lead in @led_to { lead.adds_up(retries) }
}

spec fn Lead.adds_up(self, retries: [Retry]) -> Bool {
  behind = retries.filter(retry => retry.misspelling.headword == @headword)
  not behind.is_empty() and @visits == Set.of(behind.map(retry => retry.visit)).size
}

// The map has just the sightings of `text` that are in these lists.
spec fn holds(
  by_spelling: Map<Text, Sightings>,
  text: Text,
  unconfirmed: [Miss],
  retries: [Retry],
  missing: [Miss],
) -> Bool {
  mended = retries.filter(retry => retry.misspelling.spelling == text)
  is_seen = not spelled(unconfirmed, text).is_empty() or not mended.is_empty()
  sightings = by_spelling.get(text) else return not is_seen
  is_seen
    and identical(sightings.misses, spelled(unconfirmed, text) + spelled(missing, text))
    and identical(sightings.retries, mended)
}

proof fn leads_come_from_retries(row: Unconfirmed, survey: Survey) {
  require row.adds_up(misses_of(survey, row.spelling), retries_of(survey, row.spelling))
  claim every lead in row.led_to {
    any retry in survey.retries { retry.misspelling.headword == lead.headword }
  }
}
