// What a visitor did. Its text is normalized.

pub type Action = searched(query: Text, results: Int) | opened(headword: Text)

pub fn Action.spelling(self) -> Str {
  match self {
    :searched(text, _) | :opened(text) => text
  }
}

pub data Event { at: Moment, action: Action }
