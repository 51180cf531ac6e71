// Gathers the verdicts on a period's attempts, which all of the editors' lists are made from.
import ./attempts { Attempt, is_drawn_from }
import ./dictionary { Dictionary }
import ./event { Event }
import ./period { Period }
import ./policy { Policy }
import ./spelling { Speller, Word }
import ./state { State }
import ./verdict { Correction, judge }

// An attempt that didn't find its word.
pub data Miss { visit: Text, at: Moment, word: Word, opened_instead: Text? }

// An attempt that found its word under another spelling.
pub data Retry { visit: Text, at: Moment, correction: Correction, found_by: Text, searches: Int }

pub data Survey {
  period: Period,
  policy: Policy,
  speller: Speller,
  dictionary: Dictionary,
  missing: List<Miss> = [],
  unconfirmed: List<Miss> = [],
  retries: List<Retry> = [],
}

pub fn Survey.new(state: State, period: Period) -> Survey {
  claim result.period == period
    and result.policy == state.policy
    and result.speller == Speller(state.policy)
  claim every text: Text { result.dictionary.has(text) == state.has_headword(text) }

  // Each miss and each retry happened in the visit that it names, and agrees with the headwords.
  claim result.is_backed_by(state)

  speller = Speller(state.policy)
  dictionary = Dictionary(state.headwords.all().keys(), speller)
  var survey = Survey { period, policy: state.policy, speller, dictionary }
  for visit in state.visits_with_failures(period) {
    invariant survey.is_backed_by(state)

    survey.add_visit(visit, state.events_of(visit))
  }

  survey
}

// The whole visit is linked, so that the edge of the period never cuts an attempt in two. An
// attempt belongs to the day of its first failed search.
fn Survey.add_visit(edit self, visit: Str, events: [Event]) {
  claim @only_gained(old self, visit, events)

  window = Duration.from_seconds(@policy.retry_seconds)
  linked = attempts.link(events, @speller, window)
  for index, attempt in linked {
    invariant @only_gained(old self, visit, events)

    prove is_drawn_from(attempt, events)
    failure = attempt.searches.first_where(search => not search.has_results) else continue
    if @period.has(failure.at) {
      @add_attempt(visit, failure.at, attempt, next_opened(linked, index, window))
    }
  }
}

fn Survey.add_attempt(edit self, visit: Str, at: Moment, attempt: Attempt, opened_instead: Text?) {
  // However many retries it had, an attempt is at most one miss.
  claim @missing.size + @unconfirmed.size <= old @missing.size + old @unconfirmed.size + 1
  claim every events: List<Event> {
    if is_drawn_from(attempt, events) and @period.has(at) { @only_gained(old self, visit, events) }
  }

  match judge(attempt, @dictionary, @speller) {
    :settled => {}
    :missing(word) => @missing.push(Miss { visit, at, word, opened_instead })
    :unconfirmed(word) => @unconfirmed.push(Miss { visit, at, word, opened_instead })
    :corrected(corrections) => for correction in corrections {
      found_by = attempt.last_search().word.text
      @retries.push(Retry { visit, at, correction, found_by, searches: attempt.searches.size })
    }
  }
}

// Returns the first entry that was opened in an attempt, or else in one that quickly followed it.
fn next_opened(linked: [Attempt], index: Int, window: Duration) -> Text? {
  if linked[index].opened.first() is some(headword) { return headword }
  next = try linked.get(index + 1)
  if linked[index].is_open_at(next.searches[0].at, window) { next.opened.first() } else { none }
}

// The terms that the claims use.

pub spec fn Survey.is_backed_by(self, state: State) -> Bool {
  (every miss in @missing {
    is_stored_miss(state, miss.visit, miss.word.text) and @period.has(miss.at)
  })
    and (every miss in @unconfirmed {
      is_stored_miss(state, miss.visit, miss.word.text) and @period.has(miss.at)
    })
    and every retry in @retries {
      is_stored_retry(state, retry.visit, retry.correction) and @period.has(retry.at)
    }
}

// The visit searched for just this text and got no results, and it isn't a headword.
pub spec fn is_stored_miss(state: State, visit: Text, text: Text) -> Bool {
  not state.has_headword(text)
    and any event: Event { state.has_event(visit, event) and event.is_failure_of(text) }
}

// The visit also opened just that entry, which is a headword.
pub spec fn is_stored_retry(state: State, visit: Text, correction: Correction) -> Bool {
  is_stored_miss(state, visit, correction.spelling)
    and state.has_headword(correction.headword)
    and any event: Event {
      state.has_event(visit, event) and event.action == :opened(correction.headword)
    }
}

// Whatever is new since `earlier` comes from these events of this visit.
spec fn Survey.only_gained(self, earlier: Survey, visit: Text, events: [Event]) -> Bool {
  (every miss in @missing {
    earlier.missing.has(miss) or @is_miss_in(miss, visit, events)
  })
    and (every miss in @unconfirmed {
      earlier.unconfirmed.has(miss) or @is_miss_in(miss, visit, events)
    })
    and every retry in @retries {
      earlier.retries.has(retry) or @is_retry_in(retry, visit, events)
    }
}

spec fn Survey.is_miss_in(self, miss: Miss, visit: Text, events: [Event]) -> Bool {
  miss.visit == visit
    and @period.has(miss.at)
    and not @dictionary.has(miss.word.text)
    and any event in events { event.is_failure_of(miss.word.text) }
}

spec fn Survey.is_retry_in(self, retry: Retry, visit: Text, events: [Event]) -> Bool {
  Correction { spelling, headword } = retry.correction
  retry.visit == visit
    and @period.has(retry.at)
    and not @dictionary.has(spelling)
    and @dictionary.has(headword)
    and (any event in events { event.is_failure_of(spelling) })
    and any event in events { event.action == :opened(headword) }
}
