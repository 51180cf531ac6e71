// Saves and clears the editors' decisions.
part of state

// Why the change at `index` of a batch can't be made. `place` is among its headwords.
pub type Clash = is_headword(index: Int) | unknown_headword(index: Int, place: Int)

// Gives each spelling its decision, or forgets the one that it has if that's none.
pub fn State.decide(edit self, changes: [(Text, Decision?)], editor: Str, now: Moment) {
  claim identical(self, State { ..old self, decisions: @decisions })

  // A batch is refused just if one of its decisions doesn't fit the headwords, and nothing changes.
  claim succeeds == every (spelling, decision) in changes { (old self).allows(spelling, decision) }
  claim if fails { identical(self, old self) }

  // A decision replaces that very spelling's, and clearing leaves no trace of it.
  claim if succeeds {
    every text: Text {
      @decisions.row(text) == (old self).decided_after(changes, text, editor, now)
    }
  }

  for index, (spelling, change) in changes {
    decision = change else continue
    if @headwords.has(spelling) { fail Clash.is_headword(index) }
    if decision.headwords().find_where(headword => not @headwords.has(headword)) is some(place) {
      fail Clash.unknown_headword(index, place)
    }
  }

  for (spelling, change) in changes {
    if change is some(decision) {
      @decisions.put(spelling, Decided { decision, editor, at: now })
    } else {
      @decisions.remove(spelling)
    }
  }
}

// The terms that the claims use.

// The spelling has a `refer` or an `ignore` that's in force.
pub spec fn State.dismisses(self, text: Text) -> Bool {
  not @has_headword(text) and match @decisions.row(text)?.decision {
    some(:ignore) => true
    some(:refer(headwords)) => any headword in headwords { @has_headword(headword) }
    some(:write) | none => false
  }
}

pub spec fn State.is_to_write(self, text: Text) -> Bool {
  not @has_headword(text) and @decisions.row(text)?.decision is some(:write)
}

pub spec fn State.redirects(self, spelling: Text, headword: Text) -> Bool {
  @decisions.row(spelling)?.decision is some(:refer(chosen))
    and chosen.has(headword)
    and not @has_headword(spelling)
    and @has_headword(headword)
}

spec fn State.allows(self, spelling: Text, change: Decision?) -> Bool {
  match change {
    none => true
    some(:write | :ignore) => not @has_headword(spelling)
    some(:refer(headwords)) => not @has_headword(spelling)
      and every headword in headwords { @has_headword(headword) }
  }
}

spec fn State.decided_after(
  self,
  changes: [(Text, Decision?)],
  text: Text,
  editor: Text,
  at: Moment,
) -> Decided? {
  last = changes.last() else return @decisions.row(text)
  if last.0 != text {
    return @decided_after(changes[..changes.size - 1], text, editor, at)
  }

  Decided { decision: try last.1, editor, at }
}
