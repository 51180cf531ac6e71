// Finds the word to write whose row a missing spelling belongs in, if there is one.
import ./dictionary { Dictionary }
import ./spelling { Word }
import ./survey { Miss }

// Thousands of them may match one spelling, so just the first is kept under each of their forms.
pub type WordsToWrite { words: Set<Text> = Set(), first_by_form: Map<Text, Text> = Map() }

// Only those that some attempt missed are included.
pub fn WordsToWrite.new(misses: [Miss], dictionary: Dictionary) -> WordsToWrite {
  claim result.are_from(misses, dictionary)

  var found = WordsToWrite {}
  for done, miss in misses {
    invariant found.are_from(misses[..done], dictionary)

    if dictionary.is_to_write(miss.word.text) { found.add(miss.word) }
  }

  found
}

fn WordsToWrite.add(edit self, word: Word) {
  claim every text: Text {
    @words.has(text) == ((old @words).has(text) or text == word.text)
  }

  claim @has_filed(word.text, word.forms, old self)

  _ = @words.add(word.text)
  for done, form in word.forms {
    invariant @has_filed(word.text, word.forms[..done], old self)

    if @first_by_form.get(form) is some(first) and first <= word.text { continue }
    @first_by_form[form] = word.text
  }
}

pub fn WordsToWrite.row_for(self, word: Word) -> Text? {
  claim @picks(word, result)

  if @words.has(word.text) { return word.text }
  word.forms.filter_map(form => @first_by_form.get(form).map(first => copy first)).min()
}

// The terms that the claims use.

// A word to write has its own row. Another spelling joins the first that it matches, if any does.
pub spec fn belongs_with(word: Word, row: Text?, misses: [Miss], dictionary: Dictionary) -> Bool {
  opaque
  if dictionary.is_to_write(word.text) { return row == word.text }
  (row is none or any miss in misses { may_join(word, miss, dictionary) and row == miss.word.text })
    and every miss in misses {
      if may_join(word, miss, dictionary) { row is some(name) and name <= miss.word.text }
    }
}

spec fn may_join(word: Word, miss: Miss, dictionary: Dictionary) -> Bool {
  dictionary.is_to_write(miss.word.text) and any form in word.forms { miss.word.forms.has(form) }
}

spec fn WordsToWrite.has_filed(self, text: Text, forms: [Text], earlier: WordsToWrite) -> Bool {
  every form: Text {
    before = earlier.first_by_form.get(form)
    is_first = forms.has(form) and not (before is some(first) and first <= text)
    if is_first { @first_by_form.get(form) == text } else { @first_by_form.get(form) == before }
  }
}

pub spec fn WordsToWrite.picks(self, word: Word, row: Text?) -> Bool {
  opaque
  if @words.has(word.text) { return row == word.text }
  (row is none or any form in word.forms { @first_by_form.get(form) == row })
    and every form in word.forms {
      if @first_by_form.get(form) is some(first) { row is some(name) and name <= first }
    }
}

pub proof fn picks_rightly(
  to_write: WordsToWrite,
  miss: Miss,
  misses: [Miss],
  dictionary: Dictionary,
) {
  require to_write.are_from(misses, dictionary), misses.has(miss)
  claim every row: Text? {
    if to_write.picks(miss.word, row) { belongs_with(miss.word, row, misses, dictionary) }
  }
}

pub spec fn WordsToWrite.are_from(self, misses: [Miss], dictionary: Dictionary) -> Bool {
  (every text in @words { dictionary.is_to_write(text) })
    and (every form, first in @first_by_form {
      dictionary.is_to_write(first)
        and any miss in misses { miss.word.text == first and miss.word.forms.has(form) }
    })
    and every miss in misses {
      if dictionary.is_to_write(miss.word.text) {
        @words.has(miss.word.text) and every form in miss.word.forms {
          @first_by_form.get(form) is some(first) and first <= miss.word.text
        }
      }
    }
}
