// Steps in the proof of `link`. What it promises doesn't depend on these.
part of attempts

// `retyped_until` reaches as far as any plain retyping, and only as far as some retyping.
spec fn has_looked_ahead(visit: Visit, linked: [Attempt], at: Int, retyped_until: Int) -> Bool {
  latest = linked.last() else return retyped_until == 0
  visit.retypings_end_by(latest.searches, retyped_until)
    and (retyped_until < at or visit.completes_retyping(latest.searches, retyped_until))
}

// A search joins the latest attempt only if it may, and otherwise that attempt may end.
proof fn joins_rightly(visit: Visit, latest: Attempt, search: Search, retyped_until: Int) {
  spec at = search.position

  require visit.has_run([search]), visit.search_before(at) == latest.last_search().position
  require visit.has_run(latest.searches), visit.has_entries(latest, at)
  require visit.is_chain(latest.searches)
  require visit.retypings_end_by(latest.searches, retyped_until)
  require retyped_until < at or visit.completes_retyping(latest.searches, retyped_until)

  claim visit.has_entries(latest, at + 1)
  claim if latest.is_joined_by(search, at <= retyped_until, visit.speller, visit.window) {
    visit.is_chain(latest.searches + [search])
  } else {
    visit.may_end(latest, search) and not visit.cuts_short(latest, search) and retyped_until < at
  }

  if at <= retyped_until { retyping_keeps_open(visit, latest, at, retyped_until) }
  another_search(visit, latest.searches, search, retyped_until)
  last = latest.last_search()
  prove if not latest.opened.is_empty() { last.has_results }

  // Anything that came after a search with results would have ended the attempt.
  prove if last.has_results and last.position + 1 < at {
    not visit.is_search(last.position + 1) and not latest.opened.is_empty()
  }
}

// A new search doesn't change what was true of the ones before it.
proof fn another_search(visit: Visit, searches: [Search], search: Search, to: Int) {
  claim every index in 0..searches.size {
    linking.is_typed_out(searches + [search], index) == linking.is_typed_out(searches, index)
  }

  claim if visit.completes_retyping(searches, to) {
    visit.completes_retyping(searches + [search], to)
  }

  claim if visit.is_chain(searches) and visit.may_follow(searches, search) {
    visit.is_chain(searches + [search])
  }
}

// Looking ahead stops at just the pauses and entries that end an attempt.
proof fn retyping_keeps_open(visit: Visit, attempt: Attempt, at: Int, to: Int) {
  require visit.is_search(at), at <= to, visit.search_before(at) == attempt.last_search().position
  require visit.has_run(attempt.searches), visit.has_entries(attempt, at)
  require visit.completes_retyping(attempt.searches, to)
  claim attempt.opened.is_empty() and visit.events[at].at - attempt.last_search().at <= visit.window
}

// `after` is `before` with one more search, as `add_search` leaves it.
spec fn has_added(
  before: [Attempt],
  after: [Attempt],
  search: Search,
  is_retyping: Bool,
  speller: Speller,
  window: Duration,
) -> Bool {
  added = after.last() else return false
  (every index in 0..min(before.size, after.size - 1) { identical(after[index], before[index]) })
    and added.opened.is_empty()
    and if before.last() is some(latest)
        and latest.is_joined_by(search, is_retyping, speller, window) {
          after.size == before.size and identical(added.searches, latest.searches + [search])
        } else {
          after.size == before.size + 1
            and added.searches.size == 1
            and identical(added.searches[0], search)
        }
}

// Each event keeps the visit rightly linked. `until` is `retyped_until` from before that event.
proof fn search_is_linked(visit: Visit, before: [Attempt], after: [Attempt], until: Int) {
  require not after.is_empty()

  spec search = after[after.size - 1].last_search()
  spec at = search.position

  require visit.has_run([search]),
    visit.is_linked_until(before, at),
    has_looked_ahead(visit, before, at, until)
  require has_added(before, after, search, at <= until, visit.speller, visit.window)

  claim visit.is_linked_until(after, at + 1)

  if before.last() is some(latest) { joins_rightly(visit, latest, search, until) }
  prove visit.is_covered_by(after, at + 1)
  prove every attempt in after { visit.has_run(attempt.searches) }
  prove every attempt in after { visit.has_entries(attempt, at + 1) }
}

// `further` is `retyped_until` after looking ahead from the new search, if it may be retyped.
proof fn looks_far_enough(
  visit: Visit,
  before: [Attempt],
  after: [Attempt],
  until: Int,
  further: Int,
) {
  require not after.is_empty()

  spec search = after[after.size - 1].last_search()
  spec at = search.position

  require visit.has_run([search]),
    visit.is_linked_until(before, at),
    has_looked_ahead(visit, before, at, until)
  require has_added(before, after, search, at <= until, visit.speller, visit.window)

  spec added = after[after.size - 1]

  require if added.may_be_retyped() {
    further >= until
      and (further == until or further == at or visit.is_retyping(at, further))
      and every to in at..visit.events.size {
        if visit.is_plain_retyping(at, to) { to <= further }
      }
  } else {
    further == until
  }

  claim has_looked_ahead(visit, after, at + 1, further)

  if before.last() is some(latest) {
    joins_rightly(visit, latest, search, until)
    another_search(visit, latest.searches, search, until)
  }

  prove added.may_be_retyped() == visit.may_be_retyped(added.searches, added.searches.size - 1)
}

proof fn entry_is_linked(visit: Visit, before: [Attempt], after: [Attempt], at: Int) {
  require visit.is_linked_until(before, at), after.size == before.size
  require every index in 0..after.size - 1 { identical(after[index], before[index]) }
  require visit.events.get(at)?.action is some(:opened(headword))
    and if before.last() is some(was) and after.last() is some(now) {
      is_added = was.last_search().has_results
        and was.opened.size < max_opened
        and not was.opened.has(headword)
      identical(now.searches, was.searches)
        and now.opened == if is_added { was.opened + [headword] } else { was.opened }
    }

  claim visit.is_linked_until(after, at + 1)

  prove visit.is_covered_by(after, at + 1)
  prove every index in 0..after.size - 1 { visit.has_entries(after[index], at + 1) }
  prove if after.last() is some(latest) { visit.has_entries(latest, at + 1) }
  prove every i in 1..after.size { visit.may_end(after[i - 1], after[i].searches[0]) }
  prove every i in 1..after.size { not visit.cuts_short(after[i - 1], after[i].searches[0]) }
}

proof fn run_is_drawn_from(visit: Visit, attempt: Attempt) {
  require visit.words.size == visit.events.size
  require every index, event in visit.events { visit.words[index].text == event.action.spelling() }
  require visit.has_run(attempt.searches), visit.has_entries(attempt, visit.events.size)
  claim is_drawn_from(attempt, visit.events)
}
