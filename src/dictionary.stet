// The headwords, ready to be looked up under the editors' rules, and what the editors have decided
// about other spellings.
import server/store
import ./decision { Decision, Decisions }
import ./spelling { Speller, Word }

pub type Dictionary {
  headwords: Set<Text>,
  by_form: Map<Text, List<Text>>,

  // This snapshot shares the stored rows, so a list only pays for the decisions that it looks up.
  decisions: Decisions,
}

pub fn Dictionary.new(
  headwords: [Text],
  speller: Speller,
  decisions: Decisions = store.Table(),
) -> Dictionary {
  // No rule makes one headword stand in for another.
  claim every text: Text { result.has(text) == headwords.has(text) }

  var by_form = Map<Text, List<Text>>()
  for headword in headwords {
    for form in speller.word(headword).forms { by_form.get_or_insert(form, []).push(headword) }
  }

  Dictionary { headwords: Set.of(headwords), by_form, decisions: copy decisions }
}

// Returns whether a headword has exactly this spelling, macrons and all.
pub fn Dictionary.has(self, text: Str) -> Bool { @headwords.has(text) }

// Returns whether the editors have referred or ignored exactly this spelling.
pub fn Dictionary.dismisses(self, text: Str) -> Bool {
  @decision_in_force(text) is some(:refer(_) | :ignore)
}

// Returns whether the editors mean to write an entry with exactly this spelling.
pub fn Dictionary.is_to_write(self, text: Str) -> Bool { @decision_in_force(text) is some(:write) }

fn Dictionary.decision_in_force(self, text: Str) -> Decision? {
  decision = (try @decisions.get(text)).decision
  if decision.is_in_force(text, spelling => @has(spelling)) { decision } else { none }
}

// Returns every headword that the rules match with `word`. Choosing among them is up to an editor.
pub fn Dictionary.matches(self, word: Word) -> List<Text> {
  var found = List<Text>()
  for form in word.forms {
    if @by_form.get(form) is some(headwords) { found.extend(headwords) }
  }

  found.sort()
  found.dedup()
  found
}
