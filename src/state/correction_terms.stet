// The terms that the claims on a correction use. None of this runs.
part of state

// What a correction does

// The new spelling is a corrected headword, the old one is no headword, and the rest are unchanged.
spec fn Correction.changes_headwords(self, before: State, after: State) -> Bool {
  every text: Text {
    after.has_headword(text) == (text == @to or (before.has_headword(text) and text != @from))
      and after.is_corrected(text) == (text == @to or (before.is_corrected(text) and text != @from))
  }
}

// An entry's first correction clears the decision about its old spelling, and no other is lost.
spec fn Correction.changes_decisions(
  self,
  before: State,
  after: State,
  editor: Text,
  now: Moment,
) -> Bool {
  every text: Text {
    if text == @from and @is_first {
      after.decisions.row(text) is none
    } else {
      is_carried_over(after.decisions.row(text), before.decisions.row(text), self, editor, now)
    }
  }
}

// A `refer` of the entry's own has `to` in place of `from`, and the correction's editor and time.
// Any other decision reads as it did, and is marked if it names `to`.
spec fn is_carried_over(
  after: Decided?,
  before: Decided?,
  correction: Correction,
  editor: Text,
  at: Moment,
) -> Bool {
  Correction { from, to, is_first } = correction
  was = before else return after is none
  now = after else return false
  :refer(named) = was.decision else return now == was
  if named.has(from) and (is_first or not was.inherited.has(from)) {
    now.editor == editor
      and now.at == at
      and now.decision is :refer(headwords)
      and headwords == named.filter(text => text != to).map(text => respelled(text, from, to))
      and every text: Text {
        now.inherited.has(text) == (was.inherited.has(text) and text != from and text != to)
      }
  } else {
    now == Decided { ..was, inherited: now.inherited } and every text: Text {
      now.inherited.has(text) == (was.inherited.has(text) or (text == to and named.has(to)))
    }
  }
}

spec fn respelled(text: Text, from: Text, to: Text) -> Text {
  if text == from { to } else { text }
}

// The entry keeps its own openings, and gets those of its new spelling from now on. Any other
// counts for the same spelling as before, and doesn't become the entry's own.
spec fn Correction.changes_openings(self, before: State, after: State, now: Moment) -> Bool {
  every text: Text {
    every at: Moment {
      is_own = (text == @to and at >= now) or before.owns_opening(text, at, @from)
      after.owns_opening(text, at, @to) == is_own
        and after.entry_opened(text, at) == if is_own { @to } else { before.entry_opened(text, at) }
    }
  }
}

// The entry's own target moves to its new spelling. Any other that names that is marked.
spec fn Correction.target_after(self, target: Target) -> Target {
  Target { headword, is_inherited } = target
  if headword == @from and (@is_first or not is_inherited) {
    Target { headword: @to, is_inherited: false }
  } else {
    Target { headword, is_inherited: is_inherited or headword == @to }
  }
}

// What it never does

// No entry loses a redirect of its own, except one from the new spelling itself.
spec fn Correction.loses_no_redirect(self, before: State, after: State) -> Bool {
  every spelling: Text {
    every headword: Text {
      if before.owns_redirect(spelling, headword) and spelling != @to {
        after.owns_redirect(spelling, respelled(headword, @from, @to))
      }
    }
  }
}

// The entry doesn't come to own any other `refer`.
spec fn Correction.gains_no_refer(self, before: State, after: State) -> Bool {
  every spelling: Text {
    if after.owns_refer(spelling, @to) { before.owns_refer(spelling, @from) }
  }
}

// No other entry gains or loses anything, but for a cleared decision and the new spelling's
// openings from now on.
spec fn Correction.spares_other_entries(self, before: State, after: State, now: Moment) -> Bool {
  every other: Text {
    other == @from or other == @to or every text: Text {
      (after.owns_refer(text, other) == before.owns_refer(text, other)
          or (text == @from and @is_first))
        and every at: Moment {
          after.owns_opening(text, at, other) == before.owns_opening(text, at, other)
            or (text == @to and at >= now)
        }
    }
  }
}

// What belongs to an entry

// How the entry that had this spelling at that time is spelled now.
pub spec fn State.entry_opened(self, spelling: Text, at: Moment) -> Text {
  target_of(@former_spellings, spelling, at).headword
}

// The entry has been corrected since it was added.
spec fn State.is_corrected(self, headword: Text) -> Bool {
  @headwords.row(headword)?.is_corrected == true
}

// The spelling has a `refer` that names the entry, and that it didn't inherit with its spelling.
spec fn State.owns_refer(self, spelling: Text, headword: Text) -> Bool {
  @decisions.row(spelling) is some(decided)
    and decided.decision is :refer(named)
    and named.has(headword)
    and not (@is_corrected(headword) and decided.inherited.has(headword))
}

spec fn State.owns_redirect(self, spelling: Text, headword: Text) -> Bool {
  @redirects(spelling, headword) and @owns_refer(spelling, headword)
}

// An opening of that spelling at that time counts for the entry, which didn't inherit it.
spec fn State.owns_opening(self, spelling: Text, at: Moment, headword: Text) -> Bool {
  target = target_of(@former_spellings, spelling, at)
  target.headword == headword and not (@is_corrected(headword) and target.is_inherited)
}
