// The terms that the claims on stored events use. None of this runs.
part of state

pub spec fn State.has_event(self, visit: Text, event: Event) -> Bool {
  opaque
  any arrival: Int { @events.row((visit, event.at, arrival)) == event.action }
}

// What the lists take an event for. A search stays as it was typed.
spec fn State.shown(self, event: Event) -> Event {
  match event.action {
    :searched(_, _) => event
    :opened(spelling) => Event { at: event.at, action: :opened(@entry_opened(spelling, event.at)) }
  }
}

pub spec fn State.shows_event(self, visit: Text, event: Event) -> Bool {
  any stored: Event { @has_event(visit, stored) and @shown(stored) == event }
}

// No two rows have the same visit, time and action.
spec fn State.has_no_repeats(self) -> Bool {
  opaque
  every key: EventKey {
    every arrival: Int {
      if @events.row(key) is some(action) and @events.row((key.0, key.1, arrival)) == action {
        arrival == key.2
      }
    }
  }
}

pub proof fn new_state_has_no_repeats() { claim State {}.has_no_repeats() }

spec fn State.keeps_events_of(self, earlier: State) -> Bool {
  every key: EventKey {
    if earlier.events.row(key) is some(action) { @events.row(key) == action }
  }
}

spec fn State.holds_just(self, batch: [(Text, Event)], earlier: State) -> Bool {
  every visit: Text {
    every event: Event {
      @has_event(visit, event) == (earlier.has_event(visit, event) or batch.has((visit, event)))
    }
  }
}

spec fn State.has_actions(self, instant: (Text, Moment), actions: Set<Action>) -> Bool {
  every event: Event {
    if event.at == instant.1 { actions.has(event.action) == @has_event(instant.0, event) }
  }
}

// The event at `index` isn't stored, and doesn't come earlier in its batch.
pub spec fn State.is_new(self, batch: [(Text, Event)], index: Int) -> Bool {
  batch.get(index) is some(sent) and not @has_event(sent.0, sent.1) and not batch[..index].has(sent)
}

pub spec fn State.count_new(self, batch: [(Text, Event)]) -> Int {
  range_list(0, batch.size).count(index => @is_new(batch, index))
}

pub spec fn State.visit_size(self, visit: Text) -> Int { @events.count_in(:under(visit)) }

// How many events a visit has, once the new ones among a batch's first `count` are stored.
pub spec fn State.size_after(self, visit: Text, batch: [(Text, Event)], count: Int) -> Int {
  @visit_size(visit)
    + range_list(0, count).count(index => @is_new(batch, index) and batch.get(index)?.0 == visit)
}

pub spec fn State.overfills(self, batch: [(Text, Event)], index: Int) -> Bool {
  @is_new(batch, index) and @size_after(batch[index].0, batch, index) >= 5000
}

spec fn State.has_room_for(self, batch: [(Text, Event)], count: Int) -> Bool {
  every index in 0..count { not @overfills(batch, index) }
}
