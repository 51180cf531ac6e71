// The headwords, ready to be looked up under the editors' rules.
import ./spelling { Speller, Word }

pub type Dictionary { headwords: Set<Text>, by_form: Map<Text, List<Text>> }

pub fn Dictionary.new(headwords: [Text], speller: Speller) -> Dictionary {
  // No rule makes one headword stand in for another.
  claim every text: Text { result.has(text) == headwords.has(text) }

  var by_form = Map<Text, List<Text>>()
  for headword in headwords {
    for form in speller.word(headword).forms { by_form.get_or_insert(form, []).push(headword) }
  }

  Dictionary { headwords: Set.of(headwords), by_form }
}

// Returns whether a headword has exactly this spelling, macrons and all.
pub fn Dictionary.has(self, text: Str) -> Bool { @headwords.has(text) }

// Returns every headword that the rules match with `word`. Choosing among them is up to an editor.
pub fn Dictionary.matches(self, word: Word) -> List<Text> {
  var found = List<Text>()
  for form in word.forms {
    if @by_form.get(form) is some(headwords) { found.extend(headwords) }
  }

  found.sort()
  found.dedup()
  found
}
