// The list of spellings that should lead to entries that we already have.
import ./survey { Retry, Survey }
import ./verdict { Misspelling }

const max_evidence = 5

// A successful retry. It leaves out the visit, so that nobody's searches can be pieced together.
pub data Evidence { at: Moment, found_by: Text, searches: Int }

pub data CrossReference {
  spelling: Text,
  headword: Text,
  visits: Int,
  attempts: Int,
  gave_up: Int,  // attempts at the spelling that found nothing, which may mean it's a word too
  other_matches: List<Text>,
  evidence: List<Evidence>,
}

pub fn ranked(survey: Survey) -> List<CrossReference> {
  // Each one is backed by enough visits that went from that very spelling to that very headword.
  claim every row in result {
    row.visits
        == visits_behind(survey, Misspelling { spelling: row.spelling, headword: row.headword })
      and row.visits >= survey.policy.min_visits
  }

  // No setting lets one or two people's searches make a suggestion.
  claim every row in result {
    visits_behind(survey, Misspelling { spelling: row.spelling, headword: row.headword }) > 2
  }

  // Enough visits always make a suggestion, and just one.
  claim every retry in survey.retries {
    if is_supported(survey, retry.misspelling) {
      any row in result { row.misspelling() == retry.misspelling }
    }
  }

  claim result.all_distinct(row => row.misspelling())

  // A row's other totals and its evidence are for that very spelling too.
  claim every row in result { row.has_totals_of(survey) }
  claim every index in 1..result.size { result[index - 1].visits >= result[index].visits }

  misses = misses_by_spelling(survey)
  groups = survey.retries.group_by(retry => copy retry.misspelling)
  var rows = List<CrossReference>()
  for misspelling, retries in groups {
    invariant every row in rows {
      row.has_totals_of(survey) and is_supported(survey, row.misspelling())
    }

    invariant every row in rows {
      groups.has(row.misspelling()) and not _rest.has(row.misspelling())
    }

    invariant rows.all_distinct(row => row.misspelling())
    invariant every done, _ in groups {
      if not _rest.has(done) and is_supported(survey, done) {
        any row in rows { row.misspelling() == done }
      }
    }

    prove identical(retries, retries_for(survey, misspelling))
    visits = Set.of(retries.map(retry => copy retry.visit)).size
    prove visits == visits_behind(survey, misspelling)
    if visits < survey.policy.min_visits { continue }

    Misspelling { spelling, headword } = misspelling
    matches = survey.dictionary.matches(survey.speller.word(spelling))
    row = CrossReference {
      spelling,
      headword,
      visits,
      attempts: retries.size,
      gave_up: misses.get(spelling) else 0,
      other_matches: matches.filter(other => other != headword),
      evidence: latest_evidence(retries),
    }

    prove identical(row.misspelling(), misspelling)
    prove row.has_totals_of(survey)
    rows.push(row)
  }

  rows.sort_by(row => (-row.visits, -row.attempts, row.spelling[..], row.headword[..]))
  rows
}

fn misses_by_spelling(survey: Survey) -> Map<Text, Int> {
  claim every text: Text { (result.get(text) else 0) == survey.count_misses(text) }

  var misses = Map<Text, Int>()
  for miss in survey.missing { misses.increment(miss.word.text) }
  for miss in survey.unconfirmed { misses.increment(miss.word.text) }
  misses
}

// A spelling that has a suggestion is left off the other lists.
pub fn suggested_spellings(survey: Survey) -> Set<Text> {
  claim every text: Text { result.has(text) == is_suggested(survey, text) }

  Set.of(ranked(survey).map(row => copy row.spelling))
}

// Returns the newest retries, each from a different visit.
fn latest_evidence(retries: [Retry]) -> List<Evidence> {
  claim retries.is_empty() or are_drawn_from(result, retries)

  var evidence = List<Evidence>(), visits = Set<Text>()
  for retry in reverse retries.sorted_by(retry => retry.at) {
    if evidence.size == max_evidence { break }
    if visits.add(retry.visit) {
      evidence.push(Evidence { at: retry.at, found_by: retry.found_by, searches: retry.searches })
    }
  }

  evidence
}

// The terms that the claims use.

pub spec fn is_suggested(survey: Survey, spelling: Text) -> Bool {
  opaque
  any retry in survey.retries {
    retry.misspelling.spelling == spelling and is_supported(survey, retry.misspelling)
  }
}

spec fn is_supported(survey: Survey, misspelling: Misspelling) -> Bool {
  visits_behind(survey, misspelling) >= survey.policy.min_visits
}

pub spec fn CrossReference.misspelling(self) -> Misspelling {
  Misspelling { spelling: @spelling, headword: @headword }
}

spec fn CrossReference.has_totals_of(self, survey: Survey) -> Bool {
  opaque
  retries = retries_for(survey, @misspelling())
  not retries.is_empty()
    and @visits == visits_behind(survey, @misspelling())
    and @attempts == retries.size
    and @gave_up == survey.count_misses(@spelling)
    and are_drawn_from(@evidence, retries)
}

spec fn are_drawn_from(evidence: [Evidence], retries: [Retry]) -> Bool {
  not evidence.is_empty() and every shown in evidence {
    any retry in retries {
      shown == Evidence { at: retry.at, found_by: retry.found_by, searches: retry.searches }
    }
  }
}

pub spec fn visits_behind(survey: Survey, misspelling: Misspelling) -> Int {
  SpecSet.of(retries_for(survey, misspelling).map(retry => retry.visit)).size()
}

pub spec fn retries_for(survey: Survey, misspelling: Misspelling) -> List<Retry> {
  survey.retries.filter(retry => retry.misspelling == misspelling)
}
