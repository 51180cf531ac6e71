// The list of spellings that should lead to entries that we already have.
import ./survey { Retry, Survey }
import ./verdict { Correction }

const max_evidence = 5

// A successful retry. It leaves out the visit, so that nobody's searches can be pieced together.
pub data Evidence { at: Moment, found_by: Text, searches: Int }

pub data CrossReference {
  spelling: Text,
  headword: Text,
  visits: Int,
  attempts: Int,
  gave_up: Int,  // attempts at the spelling that found nothing, which may mean it's a word too
  other_matches: List<Text>,
  evidence: List<Evidence>,
}

pub fn ranked(survey: Survey) -> List<CrossReference> {
  // Each one is backed by enough visits that went from that very spelling to that very headword.
  claim every row in result {
    row.visits
        == visits_behind(survey, Correction { spelling: row.spelling, headword: row.headword })
      and row.visits >= survey.policy.min_visits
  }

  // No setting lets one or two people's searches make a suggestion.
  claim every row in result {
    visits_behind(survey, Correction { spelling: row.spelling, headword: row.headword }) > 2
  }

  var misses = Map<Text, Int>()
  for miss in survey.missing { misses.increment(miss.word.text) }
  for miss in survey.unconfirmed { misses.increment(miss.word.text) }

  var rows = List<CrossReference>()
  for correction, retries in survey.retries.group_by(retry => copy retry.correction) {
    visits = Set.of(retries.map(retry => copy retry.visit)).size
    if visits < survey.policy.min_visits { continue }

    Correction { spelling, headword } = correction
    matches = survey.dictionary.matches(survey.speller.word(spelling))
    rows.push(CrossReference {
      spelling,
      headword,
      visits,
      attempts: retries.size,
      gave_up: misses.get(spelling) else 0,
      other_matches: matches.filter(other => other != headword),
      evidence: latest_evidence(retries),
    })
  }

  rows.sort_by(row => (-row.visits, -row.attempts, row.spelling[..], row.headword[..]))
  rows
}

// A spelling that has a suggestion is left off the other lists.
pub fn suggested_spellings(survey: Survey) -> Set<Text> {
  Set.of(ranked(survey).map(row => copy row.spelling))
}

spec fn visits_behind(survey: Survey, correction: Correction) -> Int {
  retries = survey.retries.filter(retry => retry.correction == correction)
  Set.of(retries.map(retry => retry.visit)).size
}

// Returns the newest retries, each from a different visit.
fn latest_evidence(retries: [Retry]) -> List<Evidence> {
  var evidence = List<Evidence>(), visits = Set<Text>()
  for retry in reverse retries.sorted_by(retry => retry.at) {
    if evidence.size == max_evidence { break }
    if visits.add(retry.visit) {
      evidence.push(Evidence { at: retry.at, found_by: retry.found_by, searches: retry.searches })
    }
  }

  evidence
}
