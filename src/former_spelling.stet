// The spellings that entries had before they were corrected. Stored events never change, so an
// opened headword is looked up here whenever it's read.
import server/store

// The spelling became a headword again, perhaps of another entry.
pub data Reuse { since: Moment, headword: Text, is_inherited: Bool = false }

// Each `headword` is how an entry that had this spelling is spelled now, and `is_inherited` is the
// mark (state/corrections.stet) on the openings that count for it.
pub data FormerSpelling { headword: Text, reuses: List<Reuse> = [], is_inherited: Bool = false }

// The key is a spelling that an entry has been corrected from or to.
pub type FormerSpellings = store.Table<Text, FormerSpelling>

// Returns the entry that someone who opened this spelling at that time was reading.
pub fn FormerSpelling.headword_at(self, at: Moment) -> Text {
  claim result == @target(at).headword

  @reuses.last_where(reuse => reuse.since <= at)?.headword else @headword
}

pub fn FormerSpelling.has_stood_for(self, headword: Text) -> Bool {
  @headword == headword or @reuses.any(reuse => reuse.headword == headword)
}

// Has a spelling that's become a headword stand for itself from now on, whatever it did before.
pub fn reclaim(edit former: FormerSpellings, headword: Text, now: Moment) {
  claim every text: Text {
    every at: Moment {
      target_of(former, text, at)
        == if text == headword and at >= now {
          Target { headword, is_inherited: false }
        } else {
          target_of(old former, text, at)
        }
    }
  }

  _ = former.update(headword, spelling => spelling.reuses.push(Reuse { since: now, headword }))
}

// The terms that the claims use.

// The headword that an opening counts for, and its mark.
pub spec data Target { headword: Text, is_inherited: Bool }

pub spec fn target_of(former: FormerSpellings, text: Text, at: Moment) -> Target {
  spelling = former.row(text) else return Target { headword: text, is_inherited: false }
  spelling.target(at)
}

pub spec fn FormerSpelling.target(self, at: Moment) -> Target {
  index = @reuses.find_last_where(reuse => reuse.since <= at)
    else return Target { headword: @headword, is_inherited: @is_inherited }
  @reuses[index].target()
}

pub spec fn Reuse.target(self) -> Target {
  Target { headword: @headword, is_inherited: @is_inherited }
}
