// The spellings that entries had before they were corrected. Stored events never change, so an
// opened headword is looked up here whenever it's read.
import server/store

// The spelling became a headword again, perhaps of another entry.
pub data Reuse { since: Moment, headword: Text }

// Each `headword` is how an entry that had this spelling is spelled now.
pub data FormerSpelling { headword: Text, reuses: List<Reuse> = [] }

// The key is the former spelling.
pub type FormerSpellings = store.Table<Text, FormerSpelling>

// Returns the entry that someone who opened this spelling at that time was reading.
pub fn FormerSpelling.headword_at(self, at: Moment) -> Text {
  @reuses.last_where(reuse => reuse.since <= at)?.headword else @headword
}

fn FormerSpelling.has_stood_for(self, headword: Text) -> Bool {
  @headword == headword or @reuses.any(reuse => reuse.headword == headword)
}

fn FormerSpelling.replace_headword(edit self, from: Text, to: Text) {
  if @headword == from { @headword = to }
  for edit reuse in @reuses {
    if reuse.headword == from { reuse.headword = to }
  }
}

// Has `from`, and every other spelling, stand for `to` whenever it stood for `from`.
pub fn hand_over(edit former: FormerSpellings, from: Text, to: Text) {
  if not former.has(from) { former.insert(from, FormerSpelling { headword: from }) }
  for row in (copy former).all() {
    if row.value().has_stood_for(from) {
      _ = former.update(row.key(), spelling => spelling.replace_headword(from, to))
    }
  }
}

// Has a spelling that's become a headword stand for itself from now on, whatever it did before.
pub fn reclaim(edit former: FormerSpellings, headword: Text, now: Moment) {
  _ = former.update(headword, spelling => spelling.reuses.push(Reuse { since: now, headword }))
}
