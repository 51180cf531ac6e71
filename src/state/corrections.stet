// Corrects a headword.
part of state

pub type Uncorrectable = no_such_headword | spelling_taken

// Gives the entry that's spelled `from` the spelling `to`.
pub fn State.correct_headword(edit self, from: Text, to: Text, editor: Str, now: Moment) {
  // It's refused just if there's no such entry, or it would be merged with another.
  claim succeeds
    == ((old self).has_headword(from) and (to == from or not (old self).has_headword(to)))
  claim if fails or to == from { identical(self, old self) }
  claim identical(@events, old @events) and @policy == old @policy

  claim if succeeds {
    every text: Text {
      @has_headword(text) == (text == to or ((old self).has_headword(text) and text != from))
    }
  }

  claim if succeeds and to != from {
    every text: Text {
      @is_corrected(text) == (text == to or ((old self).is_corrected(text) and text != from))
    }
  }

  spec expected = Move { from, to, is_first: not (old self).is_corrected(from) }

  claim if succeeds and to != from {
    every text: Text {
      if text == from and expected.is_first {
        @decisions.row(text) is none
      } else {
        is_carried_over(@decisions.row(text), (old @decisions).row(text), expected, editor, now)
      }
    }
  }

  // Adding an entry finished with any decision about its spelling, so none comes back into force.
  claim if succeeds and not (old self).is_corrected(from) {
    not @is_to_write(from) and not @dismisses(from)
  }

  // No entry loses a redirect of its own, except one from the new spelling itself.
  claim if succeeds {
    every spelling: Text {
      every headword: Text {
        if (old self).owns_redirect(spelling, headword) and spelling != to {
          @owns_redirect(spelling, respelled(headword, from, to))
        }
      }
    }
  }

  // Nor does it come to own any other `refer`.
  claim if succeeds {
    every spelling: Text {
      if @owns_refer(spelling, to) { (old self).owns_refer(spelling, from) }
    }
  }

  // The entry keeps its own openings, and gets those of its new spelling from now on. Any other
  // counts for the same spelling as before, and doesn't become the entry's own.
  claim if succeeds and to != from {
    every text: Text {
      every at: Moment {
        is_own = (text == to and at >= now) or (old self).owns_opening(text, at, from)
        @owns_opening(text, at, to) == is_own
          and @entry_opened(text, at) == if is_own { to } else { (old self).entry_opened(text, at) }
      }
    }
  }

  // No other entry gains or loses anything, but for a cleared decision and the new spelling's
  // openings from now on.
  claim every other: Text {
    other == from or other == to or every text: Text {
      (@owns_refer(text, other) == (old self).owns_refer(text, other)
          or (text == from and expected.is_first))
        and every at: Moment {
          @owns_opening(text, at, other) == (old self).owns_opening(text, at, other)
            or (text == to and at >= now)
        }
    }
  }

  entry = @headwords.get(from) else fail Uncorrectable.no_such_headword
  if to == from { return }
  if @headwords.has(to) { fail Uncorrectable.spelling_taken }

  move = Move { from, to, is_first: not entry.is_corrected }
  @headwords.remove(from)
  @headwords.insert(to, Headword { ..entry, is_corrected: true })
  if move.is_first { @decisions.remove(from) }
  correct_refers(edit @decisions, move, editor, now)
  former_spelling.hand_over(edit @former_spellings, move)
  former_spelling.reclaim(edit @former_spellings, to, now)
}
