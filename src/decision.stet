// What an editor decided about one spelling. Its text is normalized.
import server/store

pub type Decision =
  | refer(headwords: List<Text>)  // It should lead to these entries.
  | write                         // It's a word of its own, which we lack.
  | ignore                        // It's junk.

pub data Decided { decision: Decision, editor: Text, at: Moment }

// The key is the spelling.
pub type Decisions = store.Table<Text, Decided>

pub fn Decision.headwords(self) -> List<Text> {
  if self is :refer(headwords) { headwords } else { [] }
}

// The headwords may have changed since it was made, and may change back.
pub fn Decision.is_in_force(self, spelling: Str, is_headword: fn(Str) -> Bool) -> Bool {
  not is_headword(spelling) and match self {
    :refer(headwords) => headwords.any(headword => is_headword(headword))
    :write | :ignore => true
  }
}

// Puts `to` in the place of `from`, in each `refer` that names it.
pub fn correct_refers(edit decisions: Decisions, from: Text, to: Text, editor: Str, now: Moment) {
  claim every text: Text {
    is_corrected(decisions.row(text), (old decisions).row(text), from, to, editor, now)
  }

  before = copy decisions
  for row in before.all() {
    invariant every text: Text {
      if _rest.rows_left().has(text) {
        decisions.row(text) == before.row(text)
      } else {
        is_corrected(decisions.row(text), before.row(text), from, to, editor, now)
      }
    }

    :refer(headwords) = row.value().decision else continue
    if not headwords.has(from) { continue }

    // It may also name a deleted headword that was spelled `to`.
    corrected =
      headwords.filter(text => text != to).map(text => copy if text == from { to } else { text })
    decisions.put(row.key(), Decided { decision: :refer(corrected), editor, at: now })
  }
}

// The terms that the claims use.

pub spec fn respelled(text: Text, from: Text, to: Text) -> Text {
  if text == from { to } else { text }
}

// A `refer` that named `from` has `to` in its place, and the correction's editor and time. Any
// other decision is as it was.
pub spec fn is_corrected(
  after: Decided?,
  before: Decided?,
  from: Text,
  to: Text,
  editor: Text,
  at: Moment,
) -> Bool {
  if before?.decision is some(:refer(named)) and named.has(from) {
    after is some(decided)
      and decided.editor == editor
      and decided.at == at
      and decided.decision is :refer(headwords)
      and headwords == named.filter(text => text != to).map(text => respelled(text, from, to))
  } else {
    after == before
  }
}
