// The spellings that entries had before they were corrected. Stored events never change, so an
// opened headword is looked up here whenever it's read.
import server/store
import ./move { Move }

// The spelling became a headword again, perhaps of another entry.
pub data Reuse { since: Moment, headword: Text, is_inherited: Bool = false }

// Each `headword` is how an entry that had this spelling is spelled now, and `is_inherited` is the
// mark (move.stet) on the openings that count for it.
pub data FormerSpelling { headword: Text, reuses: List<Reuse> = [], is_inherited: Bool = false }

// The key is a spelling that an entry has been corrected from or to.
pub type FormerSpellings = store.Table<Text, FormerSpelling>

// Returns the entry that someone who opened this spelling at that time was reading.
pub fn FormerSpelling.headword_at(self, at: Moment) -> Text {
  claim result == @target(at).headword

  @reuses.last_where(reuse => reuse.since <= at)?.headword else @headword
}

fn FormerSpelling.has_stood_for(self, headword: Text) -> Bool {
  @headword == headword or @reuses.any(reuse => reuse.headword == headword)
}

fn FormerSpelling.follow(edit self, move: Move) {
  claim every at: Moment { @target(at) == (old self).target(at).after(move) }

  follow(edit @headword, edit @is_inherited, move)
  for edit reuse in @reuses { follow(edit reuse.headword, edit reuse.is_inherited, move) }
  prove @reuses.size == (old @reuses).size and every index, reuse in @reuses {
    reuse.since == (old @reuses)[index].since
      and reuse.target() == (old @reuses)[index].target().after(move)
  }
}

fn follow(edit headword: Text, edit is_inherited: Bool, move: Move) {
  if move.takes(headword, is_inherited) {
    headword = move.to
    is_inherited = false
  } else if headword == move.to {
    is_inherited = true
  }
}

// Has the entry's own openings count for its new spelling, and marks those that already did.
pub fn hand_over(edit former: FormerSpellings, move: Move) {
  claim every text: Text {
    every at: Moment {
      target_of(former, text, at) == target_of(old former, text, at).after(move)
    }
  }

  claim former.row(move.to) is not none

  Move { from, to, .. } = move
  if not former.has(from) { former.insert(from, FormerSpelling { headword: from }) }
  if not former.has(to) { former.insert(to, FormerSpelling { headword: to }) }
  before = copy former
  for row in before.all() {
    invariant every text: Text {
      if _rest.rows_left().has(text) { former.row(text) == before.row(text) }
    }

    invariant every text: Text {
      every at: Moment {
        _rest.rows_left().has(text)
          or not before.contents().has(text)
          or target_of(former, text, at) == target_of(before, text, at).after(move)
      }
    }

    invariant every text: Text { former.contents().has(text) == before.contents().has(text) }

    if row.value().has_stood_for(from) or row.value().has_stood_for(to) {
      _ = former.update(row.key(), spelling => spelling.follow(move))
    }
  }
}

// Has a spelling that's become a headword stand for itself from now on, whatever it did before.
pub fn reclaim(edit former: FormerSpellings, headword: Text, now: Moment) {
  claim every text: Text {
    every at: Moment {
      target_of(former, text, at)
        == if text == headword and at >= now {
          Target { headword, is_inherited: false }
        } else {
          target_of(old former, text, at)
        }
    }
  }

  _ = former.update(headword, spelling => spelling.reuses.push(Reuse { since: now, headword }))
}

// The terms that the claims use.

// The headword that an opening counts for, and its mark.
pub spec data Target { headword: Text, is_inherited: Bool }

pub spec fn target_of(former: FormerSpellings, text: Text, at: Moment) -> Target {
  spelling = former.row(text) else return Target { headword: text, is_inherited: false }
  spelling.target(at)
}

spec fn FormerSpelling.target(self, at: Moment) -> Target {
  index = @reuses.find_last_where(reuse => reuse.since <= at)
    else return Target { headword: @headword, is_inherited: @is_inherited }
  @reuses[index].target()
}

spec fn Reuse.target(self) -> Target { Target { headword: @headword, is_inherited: @is_inherited } }

spec fn Target.after(self, move: Move) -> Target {
  if @headword == move.from and (move.is_first or not @is_inherited) {
    Target { headword: move.to, is_inherited: false }
  } else {
    Target { headword: @headword, is_inherited: @is_inherited or @headword == move.to }
  }
}
