// Adds and removes headwords.
part of state

// An entry that was saved before there was `is_corrected` counts as added under its present
// spelling.
pub data Headword { added_at: Moment, is_corrected: Bool = false }

// Returns how many of them were new.
pub fn State.add_headwords(edit self, spellings: [Text], now: Moment) -> Int {
  // Each is stored exactly as it's spelled, however like another it is.
  claim every text: Text {
    @has_headword(text) == ((old self).has_headword(text) or spellings.has(text))
  }

  // A new headword gets the openings of its spelling from now on, and takes no other entry's.
  claim every text: Text {
    every at: Moment {
      is_taken = spellings.has(text) and not (old self).has_headword(text) and at >= now
      @entry_opened(text, at) == if is_taken { text } else { (old self).entry_opened(text, at) }
    }
  }

  // All that leads to a new headword is its own.
  claim every text: Text { @is_corrected(text) == (old self).is_corrected(text) }

  size_before = @headwords.size()
  for spelling in spellings {
    if @headwords.has(spelling) { continue }
    @headwords.insert(spelling, Headword { added_at: now })
    former_spelling.reclaim(edit @former_spellings, spelling, now)
  }

  @headwords.size() - size_before
}

// Returns false if there's no such headword.
pub fn State.remove_headword(edit self, spelling: Str) -> Bool {
  // Only that very spelling is removed.
  claim identical(self, State { ..old self, headwords: @headwords })
  claim result == (old self).has_headword(spelling)
  claim every text: Text {
    @has_headword(text) == ((old self).has_headword(text) and text != spelling)
  }

  if not @headwords.has(spelling) { return false }
  @headwords.remove(spelling)
  true
}

// The terms that the claims use.

pub spec fn State.has_headword(self, text: Text) -> Bool { @headwords.row(text) is not none }
