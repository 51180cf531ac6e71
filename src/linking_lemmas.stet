// Steps in the proof of linking. No claim's meaning depends on these.
part of linking

// A new search doesn't change what was true of the ones before it.
pub proof fn another_search(visit: Visit, searches: [Search], search: Search, to: Int) {
  claim every index in 0..searches.size {
    is_typed_out(searches + [search], index) == is_typed_out(searches, index)
  }

  claim if visit.completes_retyping(searches, to) {
    visit.completes_retyping(searches + [search], to)
  }

  claim if visit.is_chain(searches) and visit.may_follow(searches, search) {
    visit.is_chain(searches + [search])
  }
}

// Looking ahead stops at just the pauses and entries that end an attempt.
pub proof fn retyping_keeps_open(visit: Visit, attempt: Attempt, at: Int, to: Int) {
  require visit.is_search(at), at <= to, visit.search_before(at) == attempt.last_search().position
  require visit.has_run(attempt.searches), visit.has_entries(attempt, at)
  require visit.completes_retyping(attempt.searches, to)
  claim attempt.opened.is_empty() and visit.events[at].at - attempt.last_search().at <= visit.window
}

pub proof fn run_is_drawn_from(visit: Visit, attempt: Attempt) {
  require visit.words.size == visit.events.size
  require every index, event in visit.events { visit.words[index].text == event.action.spelling() }
  require visit.has_run(attempt.searches), visit.has_entries(attempt, visit.events.size)
  claim attempts.is_drawn_from(attempt, visit.events)
}
