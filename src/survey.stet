// Gathers the verdicts on a period's attempts, which all of the editors' lists are made from.
import ./attempts { Attempt }
import ./dictionary { Dictionary }
import ./event { Event }
import ./period { Period }
import ./policy { Policy }
import ./spelling { Speller, Word }
import ./state { State }
import ./verdict { Correction, judge }

// An attempt that didn't find its word.
pub data Miss { visit: Text, at: Moment, word: Word, opened_instead: Text? }

// An attempt that found its word under another spelling.
pub data Retry { visit: Text, at: Moment, correction: Correction, found_by: Text, searches: Int }

pub data Survey {
  period: Period,
  policy: Policy,
  speller: Speller,
  dictionary: Dictionary,
  missing: List<Miss> = [],
  unconfirmed: List<Miss> = [],
  retries: List<Retry> = [],
}

pub fn Survey.new(state: State, period: Period) -> Survey {
  speller = Speller(state.policy)
  dictionary = Dictionary(state.headwords.all().keys(), speller)
  var survey = Survey { period, policy: state.policy, speller, dictionary }
  for visit in state.visits_with_failures(period) {
    survey.add_visit(visit, state.events_of(visit))
  }

  survey
}

// The whole visit is linked, so that the edge of the period never cuts an attempt in two. An
// attempt belongs to the day of its first failed search.
fn Survey.add_visit(edit self, visit: Str, events: [Event]) {
  window = Duration.from_seconds(@policy.retry_seconds)
  linked = attempts.link(events, @speller, window)
  for index, attempt in linked {
    failure = attempt.searches.first_where(search => not search.has_results) else continue
    if @period.has(failure.at) {
      @add_attempt(visit, failure.at, attempt, next_opened(linked, index, window))
    }
  }
}

fn Survey.add_attempt(edit self, visit: Str, at: Moment, attempt: Attempt, opened_instead: Text?) {
  // However many retries it had, an attempt is at most one miss.
  claim @missing.size + @unconfirmed.size <= old @missing.size + old @unconfirmed.size + 1

  match judge(attempt, @dictionary, @speller) {
    :settled => {}
    :missing(word) => @missing.push(Miss { visit, at, word, opened_instead })
    :unconfirmed(word) => @unconfirmed.push(Miss { visit, at, word, opened_instead })
    :corrected(corrections) => for correction in corrections {
      found_by = attempt.last_search().word.text
      @retries.push(Retry { visit, at, correction, found_by, searches: attempt.searches.size })
    }
  }
}

// Returns the first entry that was opened in an attempt, or else in one that quickly followed it.
fn next_opened(linked: [Attempt], index: Int, window: Duration) -> Text? {
  if linked[index].opened.first() is some(headword) { return headword }
  next = try linked.get(index + 1)
  if linked[index].is_open_at(next.searches[0].at, window) { next.opened.first() } else { none }
}
