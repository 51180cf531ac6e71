// The spellings that entries had before they were corrected. Stored events never change, so an
// opened headword is looked up here whenever it's read.
import server/store

// `headword` is how the entry is spelled now.
pub data FormerSpelling { headword: Text }

// The key is the former spelling.
pub type FormerSpellings = store.Table<Text, FormerSpelling>

// Has `from`, and every spelling that stood for it, stand for `to`.
pub fn hand_over(edit former: FormerSpellings, from: Text, to: Text) {
  if not former.has(from) { former.insert(from, FormerSpelling { headword: from }) }
  for row in (copy former).all() {
    if row.value().headword == from { former.put(row.key(), FormerSpelling { headword: to }) }
  }
}
