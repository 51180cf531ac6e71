// What an editor decided about one spelling. Its text is normalized.
import server/store
import ./move { Move }

pub type Decision =
  | refer(headwords: List<Text>)  // It should lead to these entries.
  | write                         // It's a word of its own, which we lack.
  | ignore                        // It's junk.

pub data Decided {
  decision: Decision,
  editor: Text,
  at: Moment,
  inherited: List<Text> = [],  // its headwords that have that mark (move.stet)
}

// The key is the spelling.
pub type Decisions = store.Table<Text, Decided>

pub fn Decision.headwords(self) -> List<Text> {
  if self is :refer(headwords) { headwords } else { [] }
}

// The headwords may have changed since it was made, and may change back.
pub fn Decision.is_in_force(self, spelling: Str, is_headword: fn(Str) -> Bool) -> Bool {
  not is_headword(spelling) and match self {
    :refer(headwords) => headwords.any(headword => is_headword(headword))
    :write | :ignore => true
  }
}

// Puts the entry's new spelling in place of the old in each of its own refers, and marks the others
// that name the new one.
pub fn correct_refers(edit decisions: Decisions, move: Move, editor: Str, now: Moment) {
  claim every text: Text {
    is_carried_over(decisions.row(text), (old decisions).row(text), move, editor, now)
  }

  Move { from, to, .. } = move
  before = copy decisions
  for row in before.all() {
    invariant every text: Text {
      if _rest.rows_left().has(text) {
        decisions.row(text) == before.row(text)
      } else {
        is_carried_over(decisions.row(text), before.row(text), move, editor, now)
      }
    }

    decided = row.value()
    :refer(headwords) = decided.decision else continue
    if headwords.any(text => move.takes(text, decided.inherited.has(text))) {
      // It may also name a deleted headword that was spelled `to`.
      corrected =
        headwords.filter(text => text != to).map(text => copy if text == from { to } else { text })
      inherited = decided.inherited.filter(text => text != from and text != to)
      decisions.put(row.key(), Decided { decision: :refer(corrected), editor, at: now, inherited })
    } else if headwords.has(to) and not decided.inherited.has(to) {
      decisions.put(row.key(), Decided { ..decided, inherited: decided.inherited + [to] })
    }
  }
}

// The terms that the claims use.

pub spec fn respelled(text: Text, from: Text, to: Text) -> Text {
  if text == from { to } else { text }
}

// A `refer` of the entry's own has `to` in place of `from`, and the correction's editor and time.
// Any other decision reads as it did, and is marked if it names `to`.
pub spec fn is_carried_over(
  after: Decided?,
  before: Decided?,
  move: Move,
  editor: Text,
  at: Moment,
) -> Bool {
  Move { from, to, is_first } = move
  was = before else return after is none
  now = after else return false
  :refer(named) = was.decision else return now == was
  if named.has(from) and (is_first or not was.inherited.has(from)) {
    now.editor == editor
      and now.at == at
      and now.decision is :refer(headwords)
      and headwords == named.filter(text => text != to).map(text => respelled(text, from, to))
      and every text: Text {
        now.inherited.has(text) == (was.inherited.has(text) and text != from and text != to)
      }
  } else {
    now == Decided { ..was, inherited: now.inherited } and every text: Text {
      now.inherited.has(text) == (was.inherited.has(text) or (text == to and named.has(to)))
    }
  }
}
