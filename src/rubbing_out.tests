// A visitor rubs out a search that they've finished with. If they then type it again, see
// retyping.tests, and if they type a different word, given_up.tests.
import server/scenarios
import ./missing_words
import ./scene { listed, with_visits }
import ./shorthand { headwords, rows_of, thrice, typing }
import ./spelling { Speller }
import ./typist { Miskey, Pause, Rules, Syllables, beginning, written }

test "a word that's typed and rubbed out is listed whole" {
  steps = "ker? kere? kerer? kereru? kereruu? kereru? kerer? kere?"
  expect rows_of(steps) == ["missing kereruu 3/3"]
  expect missing_words.ranked(thrice(steps))[0].spellings.size == 1
  expect rows_of("keekee? keeke? keek?") == ["unconfirmed keekee 3"]
}

test "rubbing out a search after a pause or an entry lists none of its beginnings" {
  expect rows_of("whakapapa >whakapapa whakapap? whakapa? wh? t? tiki >tiki").is_empty()
  expect rows_of("rorohiko? +61 rorohik? rorohi? roro r") == ["missing rorohiko 3/3"]
  expect rows_of("kaakaa? +61 kaaka? kaak? k kā kākā >kākā") == ["unconfirmed kaakaa 3"]
}

test "a retry that worked still counts once it's rubbed out" {
  expect rows_of("marai? marae mara m t tiki >tiki") == ["unconfirmed marai 3"]
  expect rows_of("family? family famil f").is_empty()
}

test "a beginning of the search before still counts if the visitor stops at it" {
  before = each("rorohiko >roro", "rorohiko +61")
  steps = each("rorohi?", "rorohi? +61 ror? r", "r ror? rorohi? ror? r", "ror? rorohi? r")
  expect rows_of("{before} {steps}") == ["missing rorohi 3/3"]
}

test "a beginning of the search before still counts if it's respelled, and that's rubbed out" {
  rubbing = each("", "whāna whā wh w")
  expect rows_of("whanaunga +61 whanau? whānau {rubbing}") == ["unconfirmed whanau 3"]
}

test "a remnant that's sent again after a pause or an entry was stopped at, and so isn't passed" {
  expect rows_of("rorohiko rorohi? +61 rorohi? ror? r") == ["missing rorohi 3/3"]
  expect rows_of("rorohiko rorohi >roro rorohi? ror? r") == ["missing rorohi 3/3"]
  expect rows_of("rorohiko +61 rorohi? >roro rorohi? ror? r").is_empty()
}

test "a missing word that ends in a doubled vowel is still missing once it's rubbed out"
    with scenarios {
  with_visits(["pounamu"], [(5, "p po poo? po p"), (2, "p pō? p")], () => {
    expect listed() == ["missing poo 7"]
  })
}

test "a search that's reached by rubbing out is a respelling if the visitor stops at it"
    with scenarios {
  (steps, row) = each(
    ("p po poo? po", "unconfirmed poo 3"),
    ("p po poo? po p po", "unconfirmed poo 3"),
    ("p po poo? po >pounamu p", "poo>pounamu 3"),
  )
  with_visits(["pounamu"], [(3, steps)], () => { expect listed() == [row] })
}

test "a search that worked when it was repeated makes no row once it's rubbed out" with scenarios {
  with_visits(["kākā"], [(3, "kaakaa? kaakaa kaaka kaak kaa ka k")], () => {
    expect listed().is_empty()
  })
}

// How someone's search for a word went, what that left in the box, and the row that it's due.
table Finished | steps: Str               | left: Str   | row: Str {
  missing      | "rorohiko?"              | "rorohiko"  | "missing rorohiko 3/3"
  doubled_end  | "kereruu?"               | "kereruu"   | "missing kereruu 3/3"
  unconfirmed  | "kaakaa?"                | "kaakaa"    | "unconfirmed kaakaa 3"
  mended       | "whanau? whānau >whānau" | "whānau"    | "whanau>whānau 3/3"
  settled_for  | "tikitiki? tiki >tiki"   | "tiki"      | "missing tikitiki 3/3"
  respelled    | "marai? marae"           | "marae"     | "unconfirmed marai 3"
  translated   | "cofee? coffee"          | "coffee"    | "unconfirmed cofee 3"
  shortened    | "tīkinaa? tīkina"        | "tīkina"    | "unconfirmed tīkinaa 3"
  repeated     | "family? family"         | "family"    | ""
  lost_again   | "marai? marae marai?"    | "marai"     | "missing marai 3/3"
  seen         | "whakapapa"              | "whakapapa" | ""
  opened       | "whakapapa >whakapapa"   | "whakapapa" | ""
}

// A site may find the headwords that begin with a search, or only the very word.
table Site  | mark: Str {
  by_prefix | ""
  exact     | "?"
}

fn Site.search(self, query: Str) -> Text {
  if headwords.has(query) { return query }
  if headwords.any(word => word.starts_with(query)) { "{query}{@mark}" } else { "{query}?" }
}

// A site may skip keys, and may send the same search twice.
test "however and whenever a finished search is rubbed out, the lists stay the same" (
  site: Site,
  wait: u8,
  keys: List<(u8, Pause)>,
  first_key: u8,
) {
  for finished in Finished.all {
    // The visitor is seen to rub out at least twice, and goes on down to the first letter.
    first = beginning(finished.left, 1 + first_key % u8(finished.left.char_count() - 2))
    rest = keys
      .map(((letters, pause)) => (beginning(finished.left, letters), pause))
      .filter(((query, _)) => first.starts_with(query))
      .sorted_by(((query, _)) => -query.size)

    var steps = "{finished.steps} +{wait} {site.search(first)}"
    for (query, pause) in rest { steps.add(" +{pause} {site.search(query)}") }
    steps.add(" {site.search(beginning(finished.left, 0))}")
    expect rows_of(steps).join(", ") == finished.row
  }
}

// Writes out what each of the visit's attempts counts for.
fn Rules.findings(self, steps: [Text]) -> List<Text> {
  survey = @survey(steps)
  survey.missing.map(miss => "missing {miss.word.text}")
    + survey.unconfirmed.map(miss => "unconfirmed {miss.word.text}")
}

// How the visitor gets to the search that they finish on, from a failed one.
type Approach = stays | repeats | jumps | retypes | respells_piece

// The site may have results for any text, and may skip keys or send one twice.
type Times = Int where 0 <= it <= 2
data Rubbing { has_results: Bool, times: Times }

test "rubbing any finished search right out changes no finding" (
  rules: Rules,
  word: Syllables,
  miskey: Miskey,
  has_results: Bool,
  keys: [Rubbing; 4],
) {
  speller = Speller(rules.policy())
  last = written(word)
  finish = if has_results { last } else { "{last}?" }
  pieces = typing(last).reversed()[1..].map(text => copy text)

  // To be seen to rub it right out, they have to get as far as a different word.
  first_letter = pieces.last() else return
  if speller.word(first_letter).key == speller.word(last).key { return }

  var rubbing = List<Text>()
  for index, piece in pieces {
    key = keys[index % keys.size]
    times = if piece == first_letter { 1 } else { key.times }
    rubbing.grow_by(times, if key.has_results { copy piece } else { "{piece}?" })
  }

  for at in 0..last.char_count() {
    tried = miskey.made_in(last, at)
    for approach in Approach.all {
      if approach is :respells_piece and tried == last { continue }  // That's no respelling.
      steps: List<Text> = match approach {
        :stays => [finish]
        :repeats => ["{last}?", finish]
        :jumps => ["{tried}?", finish]
        :retypes => ["{tried}?"] + pieces.reversed().map(text => "{text}?") + [finish]
        :respells_piece => ["{tried}nga", "+61", "{tried}?", finish]
      }

      // A search that was itself reached by rubbing out is then only passed, as in "poo? po p".
      is_passed = approach is :jumps and tried != last and tried.starts_with(last)
      expect rules.findings(steps + rubbing)
        == rules.findings(if is_passed { steps[..1] } else { steps })
    }
  }
}
