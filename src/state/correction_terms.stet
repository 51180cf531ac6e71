// The terms that the claims on a correction use. None of this runs.
part of state

// How the entry that had this spelling at that time is spelled now.
pub spec fn State.entry_opened(self, spelling: Text, at: Moment) -> Text {
  former_spelling.target_of(@former_spellings, spelling, at).headword
}

// The entry has been corrected since it was added.
spec fn State.is_corrected(self, headword: Text) -> Bool {
  @headwords.row(headword)?.is_corrected == true
}

// The spelling has a `refer` that names the entry, and that it didn't inherit with its spelling.
spec fn State.owns_refer(self, spelling: Text, headword: Text) -> Bool {
  @decisions.row(spelling) is some(decided)
    and decided.decision is :refer(named)
    and named.has(headword)
    and not (@is_corrected(headword) and decided.inherited.has(headword))
}

spec fn State.owns_redirect(self, spelling: Text, headword: Text) -> Bool {
  @redirects(spelling, headword) and @owns_refer(spelling, headword)
}

// An opening of that spelling at that time counts for the entry, which didn't inherit it.
spec fn State.owns_opening(self, spelling: Text, at: Moment, headword: Text) -> Bool {
  target = former_spelling.target_of(@former_spellings, spelling, at)
  target.headword == headword and not (@is_corrected(headword) and target.is_inherited)
}
