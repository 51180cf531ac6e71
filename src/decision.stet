// What an editor decided about one spelling. Its text is normalized.
import server/store

pub type Decision =
  | refer(headwords: List<Text>)  // It should lead to these entries.
  | write                         // It's a word of its own, which we lack.
  | ignore                        // It's junk.

pub data Decided {
  decision: Decision,
  editor: Text,
  at: Moment,
  inherited: List<Text> = [],  // its headwords that have that mark (state/corrections.stet)
}

// The key is the spelling.
pub type Decisions = store.Table<Text, Decided>

pub fn Decision.headwords(self) -> List<Text> {
  if self is :refer(headwords) { headwords } else { [] }
}

// The headwords may have changed since it was made, and may change back.
pub fn Decision.is_in_force(self, spelling: Str, is_headword: fn(Str) -> Bool) -> Bool {
  not is_headword(spelling) and match self {
    :refer(headwords) => headwords.any(headword => is_headword(headword))
    :write | :ignore => true
  }
}
