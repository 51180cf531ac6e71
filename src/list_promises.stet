// Proves what each list says of the stored data. Nothing calls this code, which makes the lists
// just as the routes do.
part of list_routes

// Each row's visits are different ones, that each failed to find its spelling and opened its
// headword. The spelling isn't on the editors' list of headwords, and the headword is. Nor has the
// spelling been referred or ignored, or marked as a word to write.
pub fn suggestions_have_stored_evidence(state: State, period: Period) -> ProofOnly<Bool> {
  claim result

  gathered = Survey(state, period)
  rows = cross_references.ranked(gathered)
  prove every row in rows { has_evidence(state, row) } by { name_visits(state, gathered, row) }
  proof_only(
    every row in rows {
      row.visits >= max(3, state.policy.min_visits) and has_evidence(state, row)
    }
  )
}

spec fn has_evidence(state: State, row: cross_references.CrossReference) -> Bool {
  any visits: List<Text> {
    visits.size == row.visits
      and visits.all_distinct(visit => visit)
      and every visit in visits { survey.is_stored_retry(state, visit, row.misspelling()) }
  }
}

proof fn name_visits(state: State, gathered: Survey, row: cross_references.CrossReference) {
  require gathered.is_backed_by(state),
    row.visits == cross_references.visits_behind(gathered, row.misspelling())
  claim has_evidence(state, row)

  spec retries = cross_references.retries_for(gathered, row.misspelling())
  spec visits = SpecSet.of(retries.map(retry => retry.visit)).keys()
  prove visits.size == row.visits and visits.all_distinct(visit => visit)
  prove every retry in retries {
    survey.is_stored_retry(state, retry.visit, row.misspelling())
  }
}

// Someone failed to find each missing word and each of its spellings, and none is a headword, or
// has been referred or ignored. A row is `to_write` just if the editors decided so of its word.
pub fn missing_words_are_missing(state: State, period: Period) -> ProofOnly<Bool> {
  claim result

  gathered = Survey(state, period)
  rows = missing_words.ranked(gathered)
  prove every row in rows {
    row.to_write == gathered.dictionary.is_to_write(row.word)
      and missing_words.has_spelling(gathered.missing, row.word)
      and every spelling in row.spellings {
        missing_words.has_spelling(gathered.missing, spelling.text)
      }
  } by {
    missing_words.names_misses(row, gathered)
  }

  proof_only(
    every row in rows {
      is_lacked(state, row.word)
        and row.to_write == state.is_to_write(row.word)
        and every spelling in row.spellings { is_lacked(state, spelling.text) }
    }
  )
}

// The same is true of each unconfirmed spelling. It's no word to write, and it only ever led to a
// headword.
pub fn unconfirmed_spellings_are_not_headwords(state: State, period: Period) -> ProofOnly<Bool> {
  claim result

  rows = unconfirmed.ranked(Survey(state, period))
  proof_only(
    every row in rows {
      is_lacked(state, row.spelling)
        and not state.is_to_write(row.spelling)
        and every lead in row.led_to { state.has_headword(lead.headword) }
    }
  )
}

spec fn is_lacked(state: State, text: Text) -> Bool {
  opaque
  any visit: Text { survey.is_stored_miss(state, visit, text) }
}
