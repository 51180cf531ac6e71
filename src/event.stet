// What a visitor did. Its text is normalized.

pub type Action = searched(query: Text, results: Int) | opened(headword: Text)

pub fn Action.spelling(self) -> Str {
  match self {
    :searched(text, _) | :opened(text) => text
  }
}

pub data Event { at: Moment, action: Action }

pub spec fn is_search(events: [Event], at: Int) -> Bool {
  0 <= at < events.size and events[at].action is :searched(_, _)
}

// The position of the latest search before `at`, or -1 if there's none.
pub spec fn search_before(events: [Event], at: Int) -> Int {
  claim result == -1 or (result < at and is_search(events, result))
  claim every between in result + 1..at { not is_search(events, between) }

  if at <= 0 {
    -1
  } else if is_search(events, at - 1) {
    at - 1
  } else {
    search_before(events, at - 1)
  }
}
