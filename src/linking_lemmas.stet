// Steps in the proof of linking. No claim's meaning depends on these.
part of linking

pub proof fn another_search(visit: Visit, searches: [Search], search: Search, to: Int) {
  claim every index in 0..searches.size {
    is_typed_out(searches + [search], index) == is_typed_out(searches, index)
  }

  claim if visit.completes_retyping(searches, to) {
    visit.completes_retyping(searches + [search], to)
  }

  claim if visit.is_chain(searches) and visit.may_follow(searches, search) {
    visit.is_chain(searches + [search])
  }
}

pub proof fn another_retyping(visit: Visit, searches: [Search], until: Int, later: Int) {
  require searches.size > 0, until <= later
  require searches.size == 1 or visit.retypings_end_by(searches[..searches.size - 1], until)
  require every to in 0..visit.events.size {
    if is_typed_out(searches, searches.size - 1)
        and visit.is_plain_retyping(searches[searches.size - 1].position, to) {
      to <= later
    }
  }

  claim visit.retypings_end_by(searches, later)

  spec earlier = searches[..searches.size - 1]
  another_search(visit, earlier, searches[searches.size - 1], until)
  prove identical(earlier + [searches[searches.size - 1]], searches)
}

// Looking ahead stops at just the pauses and entries that end an attempt.
pub proof fn retyping_keeps_open(visit: Visit, attempt: Attempt, at: Int, to: Int) {
  require visit.is_search(at), at <= to, visit.search_before(at) == attempt.last_search().position
  require visit.has_run(attempt.searches), visit.has_entries(attempt, at)
  require visit.completes_retyping(attempt.searches, to)
  claim attempt.opened.is_empty() and visit.events[at].at - attempt.last_search().at <= visit.window

  spec last = attempt.last_search()
  in_order(visit, attempt.searches)
  prove every search in attempt.searches { search.position <= last.position }
  prove visit.is_quick(at)
  prove every between in last.position + 1..at { not visit.ends_attempt(between) }
  if attempt.opened.first() is some(headword) {
    prove any between in last.position + 1..at { visit.opens(between, last, headword) }
  }
}

proof fn in_order(visit: Visit, searches: [Search]) {
  require visit.has_run(searches)
  claim every search in searches { search.position <= searches[searches.size - 1].position }

  if searches.size > 1 { in_order(visit, searches[..searches.size - 1]) }
}

pub proof fn run_is_drawn_from(visit: Visit, attempt: Attempt) {
  require visit.words.size == visit.events.size
  require every index, event in visit.events { visit.words[index].text == event.action.spelling() }
  require visit.has_run(attempt.searches), visit.has_entries(attempt, visit.events.size)
  claim attempts.is_drawn_from(attempt, visit.events)

  prove every search in attempt.searches {
    search.has_results or visit.events[search.position].is_failure_of(search.word.text)
  }
}
