fn miss(second: Int, query: Str) -> Event {
  Event { at: Moment.from_seconds(second), action: :searched(query, 0) }
}

test "a visit's events are in order of time, and then of arrival" {
  var state = State {}
  for event in [miss(9, "toru"), miss(1, "tahi"), miss(1, "rua")] {
    expect state.record([("v1", event), ("v1", event)]) == 1
  }

  expect state.record([("v10", miss(1, "tahi"))]) == 1
  expect state.events_of("v1") == [miss(1, "tahi"), miss(1, "rua"), miss(9, "toru")]
}

test "a full visit refuses new events, and still recognizes repeats" {
  var state = State {}
  expect state.record(List.filled_by(5000, second => (copy "v1", miss(second, "kai")))) == 5000
  expect state.record([("v1", miss(0, "kai")), ("v1", miss(5000, "kai"))]) fails VisitIsFull {
    event_index: 1,
  }

  expect state.record([("v2", miss(5000, "kai"))]) == 1
}

test "the rules refuse a change that loses an event" {
  var before = State {}, tx = saved_state.fake_tx("", Moment.epoch())
  _ = before.record([("v1", miss(0, "kai"))])
  var after = copy before
  after.events.remove(("v1", Moment.epoch(), 0))
  saved_state.run_rules(before, after, edit tx)
  expect tx.broken_rule is not none
}
