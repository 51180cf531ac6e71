import ./shorthand { day }

fn miss(second: Int, query: Str) -> Event {
  Event { at: Moment.from_seconds(second), action: :searched(query, 0) }
}

test "a visit's events are in order of time, and then of arrival" {
  var state = State {}
  for event in [miss(9, "toru"), miss(1, "tahi"), miss(1, "rua")] {
    expect state.record([("v1", event), ("v1", event)]) == 1
  }

  expect state.record([("v10", miss(1, "tahi"))]) == 1
  expect state.events_of("v1") == [miss(1, "tahi"), miss(1, "rua"), miss(9, "toru")]
}

// One id begins the other, and the times are at the edges of a day and a microsecond apart.
table Visit | id: Str {
  short     | "v1"
  long      | "v10"
}

table Time       | offset: Duration {
  day_before     | 0s - 1us
  midnight       | 0s
  after_midnight | 1us
  end_of_day     | 24h - 1us
  day_after      | 24h
}

type Deed = failed_search | same_with_results | other_failed_search | opened_entry

table action_of(deed: Deed) -> Action {
  :failed_search       => :searched("kaka", 0)
  :same_with_results   => :searched("kaka", 1)
  :other_failed_search => :searched("kākā", 0)
  :opened_entry        => :opened("kaka")
}

// No proof covers the order of a visit's events, or the index that finds a period's visits.
test "the stored events agree with a plain list" (batches: List<List<(Visit, Time, Deed)>>) {
  var state = State {}, model = List<(Text, Event)>()
  for sent in batches {
    batch = sent.map(((visit, time, deed)) => {
      (copy visit.id, Event { at: Moment.epoch() + time.offset, action: action_of(deed) })
    })

    size_before = model.size
    for pair in batch { model.push_unique(pair) }
    expect state.record(batch) == model.size - size_before
  }

  var with_failures = List<Text>()
  for visit in Visit.all {
    events = model.filter(pair => pair.0 == visit.id).map(pair => copy pair.1)
    expect state.events_of(visit.id) == events.sorted_by(event => event.at)
    failures = events.filter(event => event.action is :searched(_, 0))
    if failures.any(event => 0s <= event.at - Moment.epoch() < 24h) { with_failures.push(visit.id) }
  }

  expect state.visits_with_failures(day(0)) == with_failures
}

test "a full visit refuses new events, and still recognizes repeats" {
  var state = State {}
  expect state.record(List.filled_by(5000, second => (copy "v1", miss(second, "kai")))) == 5000
  expect state.record([("v1", miss(0, "kai")), ("v1", miss(5000, "kai"))]) fails VisitIsFull {
    event_index: 1,
  }

  expect state.record([("v2", miss(5000, "kai"))]) == 1
}

test "the rules refuse a change that loses an event" {
  var before = State {}, tx = saved_state.fake_tx("", Moment.epoch())
  _ = before.record([("v1", miss(0, "kai"))])
  var after = copy before
  after.events.remove(("v1", Moment.epoch(), 0))
  saved_state.run_rules(before, after, edit tx)
  expect tx.broken_rule is not none
}

test "the rules refuse a change to the dictionary that isn't an editor's" {
  var after = State {}, tx = saved_state.fake_tx("site", Moment.epoch())
  match each(0..3) {
    0 => after.policy.typos = false
    1 => after.headwords.insert("kai", Headword { added_at: Moment.epoch() })
    else => correct_openings(edit after.former_spellings, Correction {
      from: "ropu",
      to: "rōpū",
      is_first: true,
    })
  }

  saved_state.run_rules(State {}, after, edit tx)
  expect tx.broken_rule is not none
}

test "the rules refuse a decision that isn't an editor's own" {
  var before = State {}
  before.decide([("kai", :write)], "hine", Moment.epoch())
  (who, role, change) =
    each(("site", 0, some(Decision.ignore)), ("site", 0, none), ("tama", 1, some(Decision.ignore)))
  var after = copy before, tx = saved_state.fake_tx(who, Moment.epoch(), role)
  after.decide([("kai", change)], if role == 0 { who } else { "hine" }, Moment.epoch())
  saved_state.run_rules(before, after, edit tx)
  expect tx.broken_rule is not none
}
