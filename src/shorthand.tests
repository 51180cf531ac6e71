// A short way to write a visit in a test.
import ./event { Event }

// In "kaka? kākā >kākā +90 kea?", a search fails, one has results, an entry is opened, 90 seconds
// pass and another search fails.
pub fn visit(steps: Str) -> List<Event> {
  var events = List<Event>(), at = Moment.epoch()
  for step in steps.words() {
    if step.strip_prefix("+") is some(seconds) {
      at += Duration.from_seconds(seconds.to_int() else panic("a pause is a number of seconds"))
    } else if step.strip_prefix(">") is some(headword) {
      events.push(Event { at, action: :opened(headword) })
    } else if step.strip_suffix("?") is some(query) {
      events.push(Event { at, action: :searched(query, 0) })
    } else {
      events.push(Event { at, action: :searched(step, 1) })
    }
  }

  events
}
