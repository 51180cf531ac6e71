// The terms that the claims on a survey use. None of this runs.
part of survey

pub spec fn agrees_with(dictionary: Dictionary, state: State) -> Bool {
  every text: Text {
    dictionary.has(text) == state.has_headword(text)
      and dictionary.dismisses(text) == state.dismisses(text)
      and dictionary.is_to_write(text) == state.is_to_write(text)
  }
}

pub spec fn Survey.is_backed_by(self, state: State) -> Bool {
  (every miss in @missing {
    is_stored_miss(state, miss.visit, miss.word.text) and @period.has(miss.at)
  })
    and (every miss in @unconfirmed {
      is_stored_miss(state, miss.visit, miss.word.text)
        and not state.is_to_write(miss.word.text)
        and @period.has(miss.at)
    })
    and every retry in @retries {
      is_stored_retry(state, retry.visit, retry.misspelling) and @period.has(retry.at)
    }
}

// The visit searched for just this text and got no results, and it isn't a headword or dismissed.
pub spec fn is_stored_miss(state: State, visit: Text, text: Text) -> Bool {
  not state.has_headword(text)
    and not state.dismisses(text)
    and any event: Event { state.has_event(visit, event) and event.is_failure_of(text) }
}

// The visit also opened just that entry, under the spelling that it had then. It's a headword, and
// the failed spelling isn't to be written.
pub spec fn is_stored_retry(state: State, visit: Text, misspelling: Misspelling) -> Bool {
  is_stored_miss(state, visit, misspelling.spelling)
    and not state.is_to_write(misspelling.spelling)
    and state.has_headword(misspelling.headword)
    and any event: Event {
      state.has_event(visit, event)
        and event.action is :opened(spelling)
        and state.entry_opened(spelling, event.at) == misspelling.headword
    }
}

// Whatever is new since `earlier` comes from these events of this visit.
spec fn Survey.only_gained(self, earlier: Survey, visit: Text, events: [Event]) -> Bool {
  (every miss in @missing {
    earlier.missing.has(miss) or @is_miss_in(miss, visit, events)
  })
    and (every miss in @unconfirmed {
      earlier.unconfirmed.has(miss)
        or (@is_miss_in(miss, visit, events) and not @dictionary.is_to_write(miss.word.text))
    })
    and every retry in @retries {
      earlier.retries.has(retry) or @is_retry_in(retry, visit, events)
    }
}

spec fn Survey.is_miss_in(self, miss: Miss, visit: Text, events: [Event]) -> Bool {
  miss.visit == visit
    and @period.has(miss.at)
    and not @dictionary.has(miss.word.text)
    and not @dictionary.dismisses(miss.word.text)
    and any event in events { event.is_failure_of(miss.word.text) }
}

spec fn Survey.is_retry_in(self, retry: Retry, visit: Text, events: [Event]) -> Bool {
  Misspelling { spelling, headword } = retry.misspelling
  retry.visit == visit
    and @period.has(retry.at)
    and not @dictionary.has(spelling)
    and not @dictionary.dismisses(spelling)
    and not @dictionary.is_to_write(spelling)
    and @dictionary.has(headword)
    and (any event in events { event.is_failure_of(spelling) })
    and any event in events { event.action == :opened(headword) }
}

// What an attempt can be counted as.
type Finding = missing(Text) | unconfirmed(Text) | misspelled(Misspelling)

spec fn Survey.count(self, visit: Text, finding: Finding) -> Int {
  match finding {
    :missing(text) => @missing.count(miss => miss.visit == visit and miss.word.text == text)
    :unconfirmed(text) => @unconfirmed.count(miss => miss.visit == visit and miss.word.text == text)
    :misspelled(misspelling) =>
      @retries.count(retry => retry.visit == visit and retry.misspelling == misspelling)
  }
}

// The attempt's verdict has this finding, and the editors haven't dismissed its spelling.
spec fn counts_for(
  attempt: Attempt,
  finding: Finding,
  dictionary: Dictionary,
  speller: Speller,
) -> Bool {
  has_finding(verdict_on(attempt, dictionary, speller), finding) and match finding {
    :missing(text) | :unconfirmed(text) => not dictionary.dismisses(text)
    :misspelled(misspelling) => not dictionary.dismisses(misspelling.spelling)
  }
}

spec fn has_finding(verdict: Verdict?, finding: Finding) -> Bool {
  match finding {
    :missing(text) => verdict is some(:missing(word)) and word.text == text
    :unconfirmed(text) => verdict is some(:unconfirmed(word)) and word.text == text
    :misspelled(misspelling) => verdict is some(:misspelled(found)) and found.has(misspelling)
  }
}

// A claim can only count with code whose result is optional. It's none if the call doesn't return.
fn verdict_on(attempt: Attempt, dictionary: Dictionary, speller: Speller) -> Verdict? {
  judge(attempt, dictionary, speller)
}

// How many of the attempts first failed in the period, and have this finding.
spec fn count_due(
  linked: [Attempt],
  finding: Finding,
  period: Period,
  dictionary: Dictionary,
  speller: Speller,
) -> Int {
  linked.count(
    attempt => is_in(period, attempt) and counts_for(attempt, finding, dictionary, speller)
  )
}

spec fn is_in(period: Period, attempt: Attempt) -> Bool {
  attempt.searches.find_where(search => not search.has_results) is some(index)
    and period.has(attempt.searches[index].at)
}

fn attempts_in(events: [Event], policy: Policy, speller: Speller) -> List<Attempt>? {
  attempts.link(events, speller, Duration.from_seconds(policy.retry_seconds))
}

// The survey counts each of the visit's attempts once, by its verdict.
spec fn Survey.has_counted(self, visit: Text, events: [Event]) -> Bool {
  attempts_in(events, @policy, @speller) is some(linked) and every finding: Finding {
    @count(visit, finding) == count_due(linked, finding, @period, @dictionary, @speller)
  }
}

spec fn are_events_of(state: State, visit: Text, events: [Event]) -> Bool {
  every event: Event { events.has(event) == state.shows_event(visit, event) }
}

spec fn Survey.has_counted_stored(self, visit: Text, state: State) -> Bool {
  opaque
  any events: List<Event> {
    are_events_of(state, visit, events) and @has_counted(visit, events)
  }
}

spec fn Survey.has_counted_just(self, visits: [Text], state: State) -> Bool {
  opaque
  (every visit in visits { @has_counted_stored(visit, state) })
    and every visit: Text { visits.has(visit) or @has_none_of(visit) }
}

spec fn Survey.has_none_of(self, visit: Text) -> Bool {
  every finding: Finding { @count(visit, finding) == 0 }
}

spec fn Survey.differs_only_in(self, visit: Text, earlier: Survey) -> Bool {
  every other: Text {
    every finding: Finding {
      other == visit or @count(other, finding) == earlier.count(other, finding)
    }
  }
}

// How many attempts gave up on just this spelling.
pub spec fn Survey.count_misses(self, text: Text) -> Int {
  @missing.count(miss => miss.word.text == text)
    + @unconfirmed.count(miss => miss.word.text == text)
}
