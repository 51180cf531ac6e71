// All that happens when an editor corrects the spelling of a headword.
//
// Openings and refers name an entry by its spelling, so the entry takes its own with it. Those that
// already name the new spelling are marked as inherited, so that they stay behind if it's corrected
// again. An entry that's added owns all that names it, so its first correction ignores any marks.
part of state

data Correction { from: Text, to: Text, is_first: Bool }

pub type Uncorrectable = no_such_headword | spelling_taken

// Gives the entry that's spelled `from` the spelling `to`.
pub fn State.correct_headword(edit self, from: Text, to: Text, editor: Str, now: Moment) {
  // It's refused just if there's no such entry, or it would be merged with another.
  claim succeeds
    == ((old self).has_headword(from) and (to == from or not (old self).has_headword(to)))

  // A refusal changes nothing, and nor does the same spelling. No event or rule ever changes.
  claim if fails or to == from { identical(self, old self) }
  claim identical(@events, old @events) and @policy == old @policy

  // The new spelling takes the place of the old in the headwords, the decisions and the openings.
  spec expected = Correction { from, to, is_first: not (old self).is_corrected(from) }
  claim if succeeds and to != from {
    expected.changes_headwords(old self, self)
      and expected.changes_decisions(old self, self, editor, now)
      and expected.changes_openings(old self, self, now)
  }

  // Adding an entry finished with any decision about its spelling, so none comes back into force.
  claim if succeeds and expected.is_first { not @is_to_write(from) and not @dismisses(from) }

  // Every entry keeps what's its own, and none comes to own what was another's.
  claim if succeeds { expected.loses_no_redirect(old self, self) }
  claim if succeeds { expected.gains_no_refer(old self, self) }
  claim expected.spares_other_entries(old self, self, now)

  entry = @headwords.get(from) else fail Uncorrectable.no_such_headword
  if to == from { return }
  if @headwords.has(to) { fail Uncorrectable.spelling_taken }

  correction = Correction { from, to, is_first: not entry.is_corrected }
  @headwords.remove(from)
  @headwords.insert(to, Headword { ..entry, is_corrected: true })
  if correction.is_first { @decisions.remove(from) }
  correct_refers(edit @decisions, correction, editor, now)
  correct_openings(edit @former_spellings, correction)
  former_spelling.reclaim(edit @former_spellings, to, now)
}

// Returns whether something that names `headword` is the entry's own.
fn Correction.takes(self, headword: Str, is_inherited: Bool) -> Bool {
  headword == @from and (@is_first or not is_inherited)
}

// Puts the entry's new spelling in place of the old in each of its own refers, and marks the others
// that name the new one.
fn correct_refers(edit decisions: Decisions, correction: Correction, editor: Str, now: Moment) {
  claim every text: Text {
    is_carried_over(decisions.row(text), (old decisions).row(text), correction, editor, now)
  }

  Correction { from, to, .. } = correction
  before = copy decisions
  for row in before.all() {
    invariant every text: Text {
      if _rest.rows_left().has(text) {
        decisions.row(text) == before.row(text)
      } else {
        is_carried_over(decisions.row(text), before.row(text), correction, editor, now)
      }
    }

    decided = row.value()
    :refer(headwords) = decided.decision else continue
    if headwords.any(text => correction.takes(text, decided.inherited.has(text))) {
      // It may also name a deleted headword that was spelled `to`.
      corrected =
        headwords.filter(text => text != to).map(text => copy if text == from { to } else { text })
      inherited = decided.inherited.filter(text => text != from and text != to)
      decisions.put(row.key(), Decided { decision: :refer(corrected), editor, at: now, inherited })
    } else if headwords.has(to) and not decided.inherited.has(to) {
      decisions.put(row.key(), Decided { ..decided, inherited: decided.inherited + [to] })
    }
  }
}

// Has the entry's own openings count for its new spelling, and marks those that already did.
fn correct_openings(edit former: FormerSpellings, correction: Correction) {
  claim every text: Text {
    every at: Moment {
      target_of(former, text, at) == correction.target_after(target_of(old former, text, at))
    }
  }

  claim former.row(correction.to) is not none

  Correction { from, to, .. } = correction
  if not former.has(from) { former.insert(from, FormerSpelling { headword: from }) }
  if not former.has(to) { former.insert(to, FormerSpelling { headword: to }) }
  before = copy former
  for row in before.all() {
    invariant every text: Text {
      if _rest.rows_left().has(text) { former.row(text) == before.row(text) }
    }

    invariant every text: Text {
      every at: Moment {
        _rest.rows_left().has(text)
          or not before.contents().has(text)
          or target_of(former, text, at) == correction.target_after(target_of(before, text, at))
      }
    }

    invariant every text: Text { former.contents().has(text) == before.contents().has(text) }

    if row.value().has_stood_for(from) or row.value().has_stood_for(to) {
      _ = former.update(row.key(), spelling => correct_targets(edit spelling, correction))
    }
  }
}

fn correct_targets(edit spelling: FormerSpelling, correction: Correction) {
  claim every at: Moment {
    spelling.target(at) == correction.target_after((old spelling).target(at))
  }

  correction.retarget(edit spelling.headword, edit spelling.is_inherited)
  for edit reuse in spelling.reuses {
    correction.retarget(edit reuse.headword, edit reuse.is_inherited)
  }

  prove spelling.reuses.size == (old spelling).reuses.size
    and every index, reuse in spelling.reuses {
      reuse.since == (old spelling).reuses[index].since
        and reuse.target() == correction.target_after((old spelling).reuses[index].target())
    }
}

fn Correction.retarget(self, edit headword: Text, edit is_inherited: Bool) {
  if @takes(headword, is_inherited) {
    headword = @to
    is_inherited = false
  } else if headword == @to {
    is_inherited = true
  }
}
