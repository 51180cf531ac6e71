// What a visitor did. Its text is normalized.

pub type Action = searched(query: Text, results: Int) | opened(headword: Text)

pub fn Action.spelling(self) -> Str {
  match self {
    :searched(text, _) | :opened(text) => text
  }
}

pub data Event { at: Moment, action: Action }

pub fn Event.is_search(self) -> Bool { @action is :searched(_, _) }

pub fn Event.has_results(self) -> Bool { @action is :searched(_, results) and results > 0 }

pub spec fn Event.is_failure_of(self, text: Text) -> Bool {
  @action is :searched(query, results) and query == text and results <= 0
}
