// What a visitor did. Its text is normalized.

pub type Action = searched(query: Text, results: Int) | opened(headword: Text)

pub data Event { at: Moment, action: Action }
