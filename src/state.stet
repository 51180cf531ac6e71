// The stored data. Only what happened is stored, and the lists are worked out when they're read, so
// a new headword, a changed rule or a late event applies to the whole history at once.
import server/saved_state { Tx }
import server/store
import ./event { Action, Event }
import ./period { Period }
import ./policy { Policy }

pub data Headword { added_at: Moment }

// An event's visit, its time, and how many of that visit's events arrived before it, which orders
// those with the same time.
type EventKey = (Text, Moment, Int)

data EventIndexes { failed_at: store.Index<Moment> }

EventIndexes is store.Indexes<EventKey, Action> {
  fn add_keys(edit self, key: EventKey, action: Action) {
    if action is :searched(_, 0) { @failed_at.add(key.1) }
  }
}

pub type State {
  // The key is the normalized spelling, which keeps its macrons.
  pub headwords: store.Table<Text, Headword> = store.Table(),
  pub policy: Policy = Policy {},
  events: store.Table<EventKey, Action, store.OnDisk, EventIndexes> = store.Table(),
}

pub State is store.Tables

pub fn State.new() -> State { State {} }

pub const database = saved_state.Database<State>.new()

pub State is saved_state.Stored {
  fn rules(before: State, after: State, edit tx: Tx) {
    State { events, headwords: _, policy: _ } = after

    only_added = events.all_old_rows(before.events, _ => false)
    kept_events = tx.keeps_rule("a stored event is never changed or removed", only_added)
    proved require kept_events
  }
}

const max_events_per_visit = 5000

pub data VisitIsFull { event_index: Int }

// Stores each event under its visit, unless it's there already, and returns how many were new.
pub fn State.record(edit self, batch: [(Text, Event)]) -> Int {
  claim @keeps_events_of(old self)

  // This saves reading the same rows for each event, if a visit has many at one time.
  var known = Map<(Text, Moment), Set<Action>>()
  var recorded = 0
  for event_index, (visit, event) in batch {
    invariant @keeps_events_of(old self)

    instant: (Text, Moment) = (visit, event.at)
    edit actions =
      known.get_or_insert_by(instant, () => Set.of(@events.all().under(instant).values()))
    if not actions.add(event.action) { continue }

    arrival = @events.count_under(visit)
    if arrival >= max_events_per_visit { fail VisitIsFull { event_index } }
    @events.insert((visit, event.at, arrival), event.action)
    recorded += 1
  }

  recorded
}

spec fn State.keeps_events_of(self, earlier: State) -> Bool {
  every key: EventKey {
    if earlier.events.row(key) is some(action) { @events.row(key) == action }
  }
}

// Returns a visit's events in the order that they happened.
pub fn State.events_of(self, visit: Str) -> List<Event> {
  @events.all().under(visit).map(row => Event { at: row.key().1, action: row.value() })
}

pub fn State.visits_with_failures(self, period: Period) -> List<Text> {
  var visits = Set<Text>()
  for row in @events.all_by(it => it.failed_at).from(period.start()).before(period.end()) {
    visits.add(row.key().0)
  }

  visits.keys().sorted()
}
