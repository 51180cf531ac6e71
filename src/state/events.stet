// Stores what visitors did, and reads it back.
part of state

// An event's visit, its time, and how many of that visit's events arrived before it, which orders
// those with the same time.
type EventKey = (Text, Moment, Int)

data EventIndexes { failed_at: store.Index<Moment> }

EventIndexes is store.Indexes<EventKey, Action> {
  fn add_keys(edit self, key: EventKey, action: Action) {
    if action is :searched(_, 0) { @failed_at.add(key.1) }
  }
}

const max_events_per_visit = 5000

pub data VisitIsFull { event_index: Int }

// Stores each event under its visit, unless it's there already, and returns how many were new.
pub fn State.record(edit self, batch: [(Text, Event)]) -> Int {
  claim @keeps_events_of(old self)

  // Searches change nothing that the redirects are made from.
  claim identical(self, State { ..old self, events: @events })

  // Every event of an accepted batch is stored, none twice, and nothing else is.
  claim if succeeds { @holds_just(batch, old self) }
  claim if (old self).has_no_repeats() { @has_no_repeats() }

  // The count is of those that weren't stored before, or sent earlier in the batch.
  claim if succeeds { result == (old self).count_new(batch) }

  // A batch is refused just if an event would overfill its visit, and the first of those is named.
  claim if succeeds { (old self).has_room_for(batch, batch.size) }
  claim if fails VisitIsFull { event_index } {
    (old self).has_room_for(batch, event_index) and (old self).overfills(batch, event_index)
  }

  // This saves reading the same rows for each event, if a visit has many at one time.
  var known = Map<(Text, Moment), Set<Action>>()
  var recorded = 0
  for event_index, (visit, event) in batch {
    invariant @keeps_events_of(old self)
    invariant @holds_just(batch[..event_index], old self)
    invariant if (old self).has_no_repeats() { @has_no_repeats() }
    invariant recorded == range_list(0, event_index).count(i => (old self).is_new(batch, i))
    invariant (old self).has_room_for(batch, event_index)
    invariant every id: Text {
      @visit_size(id) == (old self).size_after(id, batch, event_index)
    }

    invariant every instant, actions in known { @has_actions(instant, actions) }

    instant: (Text, Moment) = (visit, event.at)
    edit actions = known.get_or_insert_by(instant, () => @actions_at(instant))
    prove actions.has(event.action) == @has_event(visit, event)
    prove actions.has(event.action) != (old self).is_new(batch, event_index)
    if not actions.add(event.action) { continue }

    arrival = @events.count_under(visit)
    if arrival >= max_events_per_visit { fail VisitIsFull { event_index } }
    @add_event(visit, event, arrival)
    recorded += 1
  }

  recorded
}

fn State.actions_at(self, instant: (Text, Moment)) -> Set<Action> {
  claim @has_actions(instant, result)

  actions = @events.all().under(instant).values()
  prove every action in actions {
    any key: EventKey {
      key.0 == instant.0 and key.1 == instant.1 and @events.row(key) == action
    }
  }

  prove every key: EventKey {
    if key.0 == instant.0 and key.1 == instant.1 and @events.row(key) is some(action) {
      actions.has(action) and @has_event(instant.0, Event { at: instant.1, action })
    }
  }

  Set.of(actions)
}

fn State.add_event(edit self, visit: Text, event: Event, arrival: Int) {
  claim @keeps_events_of(old self)
  claim every other_visit: Text {
    every other: Event {
      @has_event(other_visit, other)
        == ((old self).has_event(other_visit, other) or (other_visit == visit and other == event))
    }
  }

  claim every id: Text {
    @visit_size(id) == (old self).visit_size(id) + if id == visit { 1 } else { 0 }
  }

  claim if (old self).has_no_repeats() and not (old self).has_event(visit, event) {
    @has_no_repeats()
  }

  @events.insert((visit, event.at, arrival), event.action)
}

// Returns a visit's events in the order that they happened, with each opened entry as it's spelled
// now.
pub fn State.events_of(self, visit: Str) -> List<Event> {
  claim every event: Event { result.has(event) == @shows_event(visit, event) }

  rows = @events.all().under(visit).to_list()
  events = rows.map(((key, action)) => @as_spelled_now(Event { at: key.1, action }))
  prove every (key, action) in rows { key.0 == visit and @events.row(key) == action }

  events
}

fn State.as_spelled_now(self, take event: Event) -> Event {
  claim result == @shown(old event)

  :opened(spelling) = event.action else return event
  former = @former_spellings.get(spelling) else return event
  Event { at: event.at, action: :opened(former.headword_at(event.at)) }
}

pub fn State.visits_with_failures(self, period: Period) -> List<Text> {
  claim result.all_distinct(visit => visit)

  var visits = Set<Text>()
  for row in @events.all_by(it => it.failed_at).from(period.start()).before(period.end()) {
    visits.add(row.key().0)
  }

  visits.keys().sorted()
}
