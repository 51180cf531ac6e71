// Gathers the verdicts on a period's attempts, which all of the editors' lists are made from.
part survey_terms

import ./attempts { Attempt, is_drawn_from }
import ./dictionary { Dictionary }
import ./event { Event }
import ./period { Period }
import ./policy { Policy }
import ./spelling { Speller, Word }
import ./state { State }
import ./verdict { Misspelling, Verdict, judge }

// An attempt that didn't find its word.
pub data Miss { visit: Text, at: Moment, word: Word, opened_instead: Text? }

// An attempt that found its word under another spelling.
pub data Retry { visit: Text, at: Moment, misspelling: Misspelling, found_by: Text, searches: Int }

pub data Survey {
  period: Period,
  policy: Policy,
  speller: Speller,
  dictionary: Dictionary,
  missing: List<Miss> = [],
  unconfirmed: List<Miss> = [],
  retries: List<Retry> = [],
}

pub fn Survey.new(state: State, period: Period) -> Survey {
  claim result.period == period
    and result.policy == state.policy
    and result.speller == Speller(state.policy)
  claim agrees_with(result.dictionary, state)

  // Each miss and each retry happened in the visit that it names, and agrees with the headwords
  // and the decisions.
  claim result.is_backed_by(state)

  // Each attempt of each visit that the index finds is counted once, by its verdict.
  claim any State.visits_with_failures(_, asked) returned visits {
    asked == period and result.has_counted_just(visits, state)
  }

  speller = Speller(state.policy)
  dictionary = Dictionary(state.headwords.all().keys(), speller, state.decisions)
  var survey = Survey { period, policy: state.policy, speller, dictionary }
  visits = state.visits_with_failures(period)
  survey.add_visits(visits, state)
  survey
}

fn Survey.add_visits(edit self, visits: [Text], state: State) {
  proved require visits.all_distinct(visit => visit)
  proved require @missing.is_empty() and @unconfirmed.is_empty() and @retries.is_empty()
  proved require agrees_with(@dictionary, state)
  claim @is_backed_by(state)
  claim @has_counted_just(visits, state)

  for done, visit in visits {
    // The prover finds this one by itself, but it's what ties the lists to the stored data.
    invariant @is_backed_by(state)
    invariant every earlier in visits[..done] { @has_counted_stored(earlier, state) }
    invariant every other: Text { visits[..done].has(other) or @has_none_of(other) }

    events = state.events_of(visit)
    @add_visit(visit, events)
  }
}

// The whole visit is linked, so that the edge of the period never cuts an attempt in two. An
// attempt belongs to the day of its first failed search.
fn Survey.add_visit(edit self, visit: Str, events: [Event]) {
  claim @only_gained(old self, visit, events)
  claim @differs_only_in(visit, old self)
  claim if (old self).has_none_of(visit) { @has_counted(visit, events) }

  window = Duration.from_seconds(@policy.retry_seconds)
  linked = attempts.link(events, @speller, window)
  for index, attempt in linked {
    invariant @only_gained(old self, visit, events)
    invariant every finding: Finding {
      @count(visit, finding)
        == (old self).count(visit, finding)
          + count_due(linked[..index], finding, @period, @dictionary, @speller)
    }

    failure = attempt.searches.first_where(search => not search.has_results) else continue
    if @period.has(failure.at) {
      @add_attempt(visit, failure.at, attempt, next_opened(linked, index, window))
    }
  }
}

fn Survey.add_attempt(edit self, visit: Str, at: Moment, attempt: Attempt, opened_instead: Text?) {
  // However many retries it had, an attempt is at most one miss.
  claim @missing.size + @unconfirmed.size <= old @missing.size + old @unconfirmed.size + 1
  claim @differs_only_in(visit, old self)
  claim every finding: Finding {
    @count(visit, finding)
      == (old self).count(visit, finding)
        + if counts_for(attempt, finding, @dictionary, @speller) { 1 } else { 0 }
  }

  claim every events: List<Event> {
    if is_drawn_from(attempt, events) and @period.has(at) { @only_gained(old self, visit, events) }
  }

  // A spelling is dismissed only once it's been judged, so that no other takes its place.
  match judge(attempt, @dictionary, @speller) {
    :settled => {}
    :missing(word) | :unconfirmed(word) if @dictionary.dismisses(word.text) => {}
    :missing(word) => @missing.push(Miss { visit, at, word, opened_instead })
    :unconfirmed(word) => @unconfirmed.push(Miss { visit, at, word, opened_instead })
    :misspelled(misspellings) => for misspelling in misspellings {
      if @dictionary.dismisses(misspelling.spelling) { continue }
      found_by = attempt.last_search().word.text
      @retries.push(Retry { visit, at, misspelling, found_by, searches: attempt.searches.size })
    }
  }
}

// Returns the first entry that was opened in an attempt, or else in one that quickly followed it.
fn next_opened(linked: [Attempt], index: Int, window: Duration) -> Text? {
  if linked[index].opened.first() is some(headword) { return headword }
  next = try linked.get(index + 1)
  if linked[index].is_open_at(next.searches[0].at, window) { next.opened.first() } else { none }
}
