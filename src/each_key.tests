// What reaches the lists from a site that searches at each key.
import ./cross_references
import ./missing_words
import ./policy { Policy }
import ./shorthand { day, failing_keys, headwords, state_with }
import ./spelling { Speller }
import ./survey { Survey }
import ./typed { normalize }
import ./unconfirmed

// Three visits take these steps, a second apart unless a pause is given.
fn thrice(steps: Str, policy: Policy = Policy {}) -> Survey {
  var state = state_with([steps, steps, steps], pace: 1s)
  state.policy = policy
  Survey(state, day(0))
}

// Writes out every row of the three lists.
fn rows_of(steps: Str, policy: Policy = Policy {}) -> List<Text> {
  survey = thrice(steps, policy)
  suggested = cross_references.ranked(survey)
  suggested.map(row => "{row.spelling}>{row.headword} {row.visits}/{row.attempts}")
    + missing_words.ranked(survey).map(row => "missing {row.word} {row.visits}/{row.attempts}")
    + unconfirmed.ranked(survey).map(row => "unconfirmed {row.spelling} {row.visits}")
}

test "a spelling that lacks only its last doubled letter isn't suggested" {
  steps =
    each("k ka kaa? kaak? kaaka? kaakaa? kākā >kākā", "kaakaa? kaaka? kaak? k kā kāk kākā >kākā")
  expect rows_of(steps) == ["kaakaa>kākā 3/3"]
  expect cross_references.ranked(thrice(steps))[0].other_matches == ["kaka"]
}

test "a word that's typed and rubbed out is listed whole" {
  steps = "ker? kere? kerer? kereru? kereruu? kereru? kerer? kere?"
  expect rows_of(steps) == ["missing kereruu 3/3"]
  expect missing_words.ranked(thrice(steps))[0].spellings.size == 1
  expect rows_of("keekee? keeke? keek?") == ["unconfirmed keekee 3"]
}

test "a beginning without its macrons is half typed too" {
  expect rows_of("pah? pāho? pah?") == ["missing pāho 3/3"]
}

test "a typo that's rubbed out and retyped is evidence, and isn't missing" {
  (steps, found_by, searches) = each(
    ("whskapapa? whskap? whs? wh wha whak whakap whakapapa >whakapapa", "whakapapa", 8),
    ("whskapapa? wh wha whakap >whakapapa", "whakap", 4),
  )
  expect rows_of(steps) == ["whskapapa>whakapapa 3/3"]
  row = cross_references.ranked(thrice(steps))[0]
  expect row.gave_up == 0 and row.evidence.size == 3
  expect row.evidence.all(retry => retry.found_by == found_by and retry.searches == searches)
}

test "a missing word that's retyped counts once, if the rules make that a quick retry" {
  rubbed_out = "rirohiko? riroh? ri? r"
  retyped = "ro roro roroh? rorohiko?"
  both: List<Text> = ["missing rirohiko 3/3", "missing rorohiko 3/3"]
  expect rows_of("{rubbed_out} {retyped}") == ["missing rorohiko 3/3"]
  expect rows_of("{rubbed_out} {retyped}", Policy { typos: false }) == both
  expect rows_of("{rubbed_out} +60 {retyped}") == ["missing rorohiko 3/3"]
  expect rows_of("{rubbed_out} +61 {retyped}") == both
}

test "a word that's rubbed out for a different one is still missing" {
  expect rows_of("rorohiko? roro r ru? run? runga?")
    == ["missing rorohiko 3/3", "missing runga 3/3"]
}

test "rubbing out a search after a pause or an entry lists none of its beginnings" {
  expect rows_of("whakapapa >whakapapa whakapap? whakapa? wh? t? tiki >tiki").is_empty()
  expect rows_of("rorohiko? +61 rorohik? rorohi? roro r") == ["missing rorohiko 3/3"]
  expect rows_of("kaakaa? +61 kaaka? kaak? k kā kākā >kākā") == ["unconfirmed kaakaa 3"]
}

test "a retry that worked still counts once it's rubbed out" {
  expect rows_of("marai? marae mara m t tiki >tiki") == ["unconfirmed marai 3"]
  expect rows_of("family? family famil f").is_empty()
}

test "a typo that leaves a letter doubled is mended like any other" {
  expect rows_of("whaapapa? whakapapa >whakapapa") == ["whaapapa>whakapapa 3/3"]
  expect rows_of("roohiko? rooh? ro ror rorohiko?") == ["missing rorohiko 3/3"]
  expect rows_of("keeruu? keeru? ke ker? kereruu?") == ["missing kereruu 3/3"]
}

test "rubbing out a retyped word's doubled vowel neither parts nor joins its attempts" {
  expect rows_of("keeruu? ke ker? kereruu? kereru? kerer? k") == ["missing kereruu 3/3"]
  expect rows_of("rorohiko? r roohikoo? roohiko? rooh? r")
    == ["missing roohikoo 3/3", "missing rorohiko 3/3"]
}

test "a retyping is compared with the whole word, and not with it less its doubled vowel" {
  expect rows_of("poopoo? poopo? poop? poo? poom? poomoo? poomoopoo?")
    == ["missing poomoopoo 3/3", "missing poopoo 3/3"]
}

test "an ending comes off a word that ends in its first letter" {
  policy = each(Policy { endings: ["ina"] }, Policy { macrons: false })
  expect rows_of("tikiina? tiki >tiki", policy) == ["tikiina>tiki 3/3"]
}

// README.md gives this as a limit.
test "a word isn't counted if the first search that leaves it is like it, or like what's left" {
  expect rows_of(each("marai? maram? maramataka?", "marai? mara maram? maramataka?"))
    == ["missing maramataka 3/3"]
  expect rows_of("rorohiko? roroh? rorot? rorotu?") == ["missing rorotu 3/3"]
  expect rows_of("māka? m mā māa? māak? māaka? māakaa?", Policy { macrons: false })
    == ["missing māakaa 3/3"]
  expect rows_of("marai? mara maramataka?") == ["missing marai 3/3", "missing maramataka 3/3"]
}

// README.md gives this as a limit too.
test "where macrons matter, skipped keys can part a retyping" {
  policy = Policy { macrons: false }
  expect rows_of("karer? kōr ko? koorer?", policy) == ["missing karer 3/3", "missing koorer 3/3"]
  expect rows_of("kāutē? ka? kaautee?", policy) == ["missing kaautee 3/6"]
  expect rows_of("kāutē? ka? kaautee? kaaute? k", policy) == ["missing kaautee 3/3"]
}

// What someone typed first, and the word that they were after.
table Slip       | first: Str  | meant: Str  | is_headword: Bool {
  changed_letter | "whskapapa" | "whakapapa" | true
  dropped_letter | "wakapapa"  | "whakapapa" | true
  added_letter   | "mwarae"    | "marae"     | true
  swapped        | "hwānau"    | "whānau"    | true
  wrong_vowel    | "kirero"    | "kōrero"    | true
  missing_word   | "rirohiko"  | "rorohiko"  | false
  doubled_letter | "kireruu"   | "kereruu"   | false
  other_ending   | "pāhotanga" | "pāhowhina" | false
}

// A search for a beginning of either one, and the pause before it.
type Pause = Int where 1 <= it <= 60
data Keystroke { is_of_first: Bool, letters: u8, pause: Pause }

fn beginning(word: Str, letters: u8) -> Text {
  chars = word.char_list()
  chars[..1 + letters % (chars.size - 1)].map(c => "{c}").join("")
}

test "however a word is rubbed out and retyped, that's one attempt" (
  keys: List<Keystroke>,
  last_pause: Pause,
  opens_after: u8?,
) {
  for slip in Slip.all {
    mark = if slip.is_headword { "" } else { "?" }
    var steps = "{slip.first}?"
    for key in keys {
      steps.add(" +{key.pause} ")
      if key.is_of_first {
        steps.add("{beginning(slip.first, key.letters)}?")
      } else {
        steps.add("{beginning(slip.meant, key.letters)}{mark}")
      }
    }

    steps.add(" +{last_pause}")
    if slip.is_headword {
      found_by = opens_after.map(letters => beginning(slip.meant, letters)) else slip.meant
      expect rows_of("{steps} {found_by} >{slip.meant}") == ["{slip.first}>{slip.meant} 3/3"]
    } else {
      expect rows_of("{steps} {slip.meant}?") == ["missing {slip.meant} 3/3"]
    }
  }
}

test "every word that's given up for a different one is missing, even if they begin alike" {
  words: List<Text> = ["kaute", "kouteka", "rorohiko", "rorohita", "rorotu", "runga"]
  for first in words {
    for second in words.filter(word => word != first) {
      steps = failing_keys(first) + failing_keys(first).reversed() + failing_keys(second)
      expect rows_of(steps.join(" ")) == ["missing {first} 3/3", "missing {second} 3/3"].sorted()
    }
  }
}

// How someone's search for a word went, what that left in the box, and the row that it's due.
table Finished | steps: Str               | left: Str   | row: Str {
  missing      | "rorohiko?"              | "rorohiko"  | "missing rorohiko 3/3"
  doubled_end  | "kereruu?"               | "kereruu"   | "missing kereruu 3/3"
  unconfirmed  | "kaakaa?"                | "kaakaa"    | "unconfirmed kaakaa 3"
  corrected    | "whanau? whānau >whānau" | "whānau"    | "whanau>whānau 3/3"
  settled_for  | "tikitiki? tiki >tiki"   | "tiki"      | "missing tikitiki 3/3"
  respelled    | "marai? marae"           | "marae"     | "unconfirmed marai 3"
  translated   | "cofee? coffee"          | "coffee"    | "unconfirmed cofee 3"
  shortened    | "tīkinaa? tīkina"        | "tīkina"    | "unconfirmed tīkinaa 3"
  repeated     | "family? family"         | "family"    | ""
  lost_again   | "marai? marae marai?"    | "marai"     | "missing marai 3/3"
  seen         | "whakapapa"              | "whakapapa" | ""
  opened       | "whakapapa >whakapapa"   | "whakapapa" | ""
}

// A site may find the headwords that begin with a search, or only the very word.
table Site  | mark: Str {
  by_prefix | ""
  exact     | "?"
}

fn Site.search(self, query: Str) -> Text {
  if headwords.has(query) { return query }
  if headwords.any(word => word.starts_with(query)) { "{query}{@mark}" } else { "{query}?" }
}

// A site may skip keys, and may send the same search twice.
test "however and whenever a finished search is rubbed out, the lists stay the same" (
  site: Site,
  wait: u8,
  keys: List<(u8, Pause)>,
  first_key: u8,
) {
  for finished in Finished.all {
    // The visitor is seen to rub out at least twice, and goes on down to the first letter.
    first = beginning(finished.left, 1 + first_key % u8(finished.left.char_count() - 2))
    rest = keys
      .map(((letters, pause)) => (beginning(finished.left, letters), pause))
      .filter(((query, _)) => first.starts_with(query))
      .sorted_by(((query, _)) => -query.size)

    var steps = "{finished.steps} +{wait} {site.search(first)}"
    for (query, pause) in rest { steps.add(" +{pause} {site.search(query)}") }
    steps.add(" {site.search(beginning(finished.left, 0))}")
    expect rows_of(steps).join(", ") == finished.row
  }
}

test "a beginning of the search before still counts if the visitor stops at it" {
  before = each("rorohiko >roro", "rorohiko +61")
  steps = each("rorohi?", "rorohi? +61 ror? r", "r ror? rorohi? ror? r", "ror? rorohi? r")
  expect rows_of("{before} {steps}") == ["missing rorohi 3/3"]
}

test "a beginning of the search before still counts if it's respelled, and that's rubbed out" {
  rubbing = each("", "whāna whā wh w")
  expect rows_of("whanaunga +61 whanau? whānau {rubbing}") == ["unconfirmed whanau 3"]
}

test "a macron that's added in place is a retry, and what's in the box in between isn't listed" {
  (steps, row) = each(
    ("tane? tne? tāne >tāne", "tane>tāne 3/3"),
    ("whanau? whnau? whānau >whānau", "whanau>whānau 3/3"),
    ("paua? pua pāua >pāua", "paua>pāua 3/3"),
  )
  expect rows_of(steps) == [row]
  suggested = cross_references.ranked(thrice(steps))[0]
  expect suggested.gave_up == 0 and suggested.evidence.map(retry => retry.searches) == [3, 3, 3]
}

test "a missing word whose macron is added in place counts once" {
  expect rows_of("paho? pho? pāho?") == ["missing pāho 3/3"]
  spellings = missing_words.ranked(thrice("paho? pho? pāho?"))[0].spellings
  expect spellings.map(spelling => copy spelling.text) == ["pāho"]
}

test "letters can be changed in place one after another" {
  expect rows_of("ropu? rpu? rōpu? rōp rōpū >rōpū") == ["ropu>rōpū 3/3", "rōpu>rōpū 3/3"]
}

test "a change in place is no retry if it's unlike, unfinished, slow or parted by an entry" {
  expect rows_of("mara? mra? mira?") == ["missing mara 3/3", "missing mira 3/3", "missing mra 3/3"]
  steps = each("tane? tne?", "tane? tne? +61 tāne >tāne", "tane? +61 tne? tāne >tāne")
  expect rows_of(steps) == ["missing tne 3/3", "unconfirmed tane 3"]
  expect rows_of("paua? pua >pua pāua >pāua") == ["unconfirmed paua 3"]
  expect unconfirmed.ranked(thrice("paua? pua >pua pāua >pāua"))[0].gave_up == 3
}

test "an entry that no search found also parts a change in place" {
  expect rows_of(each("tane? >pua tne? tāne >tāne", "tane? tne? >pua tāne >tāne"))
    == ["missing tne 3/3", "unconfirmed tane 3"]
}

test "a search that was passed in changing a letter still counts where it was meant" {
  expect rows_of("whnau? whanau? whnau? whānau >whānau")
    == ["whanau>whānau 3/3", "whnau>whānau 3/3"]
}

// The last letter that's rubbed out and the first that's typed look like a change in place.
test "however far a word is rubbed out for a different one, it's still missing" {
  (first, second) = ("whakapono", "whakatika")
  for kept in 1..=5 {
    steps = failing_keys(first)
      + failing_keys(first)[kept - 1..first.size - 1].reversed()
      + failing_keys(second)[kept..]
    expect rows_of(steps.join(" ")) == ["missing {first} 3/3", "missing {second} 3/3"]
  }

  expect rows_of("kautere? kaut? kut? kāut? kāutu?") == ["missing kautere 3/3", "missing kāutu 3/3"]
}

// Some are headwords, and some have a word of one letter, whose space is tidied away without it.
const meant_words: List<Text> = headwords + ["pāho", "rorohiko", "kereruu", "ā ara", "mō ā mua"]

table Key  | text: Str {
  a        | "a"
  long_a   | "ā"
  o        | "o"
  long_o   | "ō"
  dotted_u | "ü"
  k        | "k"
}

data Step { has_results: Bool, pause: Pause }

fn Step.search(self, query: Str) -> Text {
  "+{@pause} {normalize(query).replace(" ", "_")}{if @has_results { "" } else { "?" }}"
}

test "changing any letter in place for a like spelling counts as going straight there" (
  rules: (Bool, Bool, Bool),
  which: u8,
  wrong: Key,
  steps: [Step; 3],
  opens: Bool,
) {
  policy = Policy { macrons: rules.0, doubled_letters: rules.1, typos: rules.2 }
  speller = Speller(policy)
  meant = meant_words[which % meant_words.size]
  ending = if opens { ">{meant.replace(" ", "_")}" } else { "" }
  letters = meant.char_list().map(c => "{c}")
  for at in 0..letters.size {
    (before, after) = (letters[..at].join(""), letters[at + 1..].join(""))
    slip = before + wrong.text + after
    if not speller.are_alike(speller.word(slip), speller.word(meant)) { continue }

    (first, third) = (steps[0].search(slip), steps[2].search(meant))
    expect rows_of("{first} {steps[1].search(before + after)} {third} {ending}", policy)
      == rows_of("{first} {third} {ending}", policy)
  }
}
