// The spellings that entries had before they were corrected. Stored events never change, so an
// opened headword is looked up here whenever it's read.
import server/store
import ./decision { respelled }

// The spelling became a headword again, perhaps of another entry.
pub data Reuse { since: Moment, headword: Text }

// Each `headword` is how an entry that had this spelling is spelled now.
pub data FormerSpelling { headword: Text, reuses: List<Reuse> = [] }

// The key is the former spelling.
pub type FormerSpellings = store.Table<Text, FormerSpelling>

// Returns the entry that someone who opened this spelling at that time was reading.
pub fn FormerSpelling.headword_at(self, at: Moment) -> Text {
  claim result == @holder(at)

  @reuses.last_where(reuse => reuse.since <= at)?.headword else @headword
}

fn FormerSpelling.has_stood_for(self, headword: Text) -> Bool {
  @headword == headword or @reuses.any(reuse => reuse.headword == headword)
}

fn FormerSpelling.replace_headword(edit self, from: Text, to: Text) {
  claim every at: Moment { @holder(at) == respelled((old self).holder(at), from, to) }

  if @headword == from { @headword = to }
  for edit reuse in @reuses {
    if reuse.headword == from { reuse.headword = to }
  }
}

// Has `from`, and every other spelling, stand for `to` whenever it stood for `from`.
pub fn hand_over(edit former: FormerSpellings, from: Text, to: Text) {
  claim every text: Text {
    every at: Moment {
      stands_for(former, text, at) == respelled(stands_for(old former, text, at), from, to)
    }
  }

  if not former.has(from) { former.insert(from, FormerSpelling { headword: from }) }
  before = copy former
  for row in before.all() {
    invariant every text: Text {
      if _rest.rows_left().has(text) { former.row(text) == before.row(text) }
    }

    invariant every text: Text {
      every at: Moment {
        _rest.rows_left().has(text)
          or not before.contents().has(text)
          or stands_for(former, text, at) == respelled(stands_for(before, text, at), from, to)
      }
    }

    invariant every text: Text { former.contents().has(text) == before.contents().has(text) }

    if row.value().has_stood_for(from) {
      _ = former.update(row.key(), spelling => spelling.replace_headword(from, to))
    }
  }
}

// Has a spelling that's become a headword stand for itself from now on, whatever it did before.
pub fn reclaim(edit former: FormerSpellings, headword: Text, now: Moment) {
  claim every text: Text {
    every at: Moment {
      stands_for(former, text, at)
        == if text == headword and at >= now { headword } else { stands_for(old former, text, at) }
    }
  }

  _ = former.update(headword, spelling => spelling.reuses.push(Reuse { since: now, headword }))
}

// The terms that the claims use.

pub spec fn stands_for(former: FormerSpellings, text: Text, at: Moment) -> Text {
  if former.row(text) is some(spelling) { spelling.holder(at) } else { text }
}

pub spec fn FormerSpelling.holder(self, at: Moment) -> Text {
  index = @reuses.find_last_where(reuse => reuse.since <= at) else return @headword
  @reuses[index].headword
}
