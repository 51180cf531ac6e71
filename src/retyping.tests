// A visitor rubs a word out and types it again in a like spelling. That's one attempt.
import server/scenarios
import ./cross_references
import ./policy { Policy }
import ./scene { listed, with_visits }
import ./shorthand { rows_of, thrice, visit }
import ./typist { Pause, beginning }

test "a typo that's rubbed out and retyped is evidence, and isn't missing" {
  (steps, found_by, searches) = each(
    ("whskapapa? whskap? whs? wh wha whak whakap whakapapa >whakapapa", "whakapapa", 8),
    ("whskapapa? wh wha whakap >whakapapa", "whakap", 4),
  )
  expect rows_of(steps) == ["whskapapa>whakapapa 3/3"]
  row = cross_references.ranked(thrice(steps))[0]
  expect row.gave_up == 0 and row.evidence.size == 3
  expect row.evidence.all(retry => retry.found_by == found_by and retry.searches == searches)
}

test "a missing word that's retyped counts once, if the rules make that a quick retry" {
  rubbed_out = "rirohiko? riroh? ri? r"
  retyped = "ro roro roroh? rorohiko?"
  both: List<Text> = ["missing rirohiko 3/3", "missing rorohiko 3/3"]
  expect rows_of("{rubbed_out} {retyped}") == ["missing rorohiko 3/3"]
  expect rows_of("{rubbed_out} {retyped}", Policy { typos: false }) == both
  expect rows_of("{rubbed_out} +60 {retyped}") == ["missing rorohiko 3/3"]
  expect rows_of("{rubbed_out} +61 {retyped}") == both
}

test "a typo that leaves a letter doubled is mended like any other" {
  expect rows_of("whaapapa? whakapapa >whakapapa") == ["whaapapa>whakapapa 3/3"]
  expect rows_of("roohiko? rooh? ro ror rorohiko?") == ["missing rorohiko 3/3"]
  expect rows_of("keeruu? keeru? ke ker? kereruu?") == ["missing kereruu 3/3"]
}

test "rubbing out a retyped word's doubled vowel neither parts nor joins its attempts" {
  expect rows_of("keeruu? ke ker? kereruu? kereru? kerer? k") == ["missing kereruu 3/3"]
  expect rows_of("rorohiko? r roohikoo? roohiko? rooh? r")
    == ["missing roohikoo 3/3", "missing rorohiko 3/3"]
}

test "a retyping is compared with the whole word, and not with it less its doubled vowel" {
  expect rows_of("poopoo? poopo? poop? poo? poom? poomoo? poomoopoo?")
    == ["missing poomoopoo 3/3", "missing poopoo 3/3"]
}

test "typing past a like spelling is a retry if its entry is then opened" with scenarios {
  with_visits(["koute"], [(3, "kaute? ko koute kouteka? koute >koute")], () => {
    expect listed() == ["kaute>koute 3"]
  })
}

// README.md gives this as a limit too.
test "where macrons matter, skipped keys can part a retyping" {
  policy = Policy { macrons: false }
  expect rows_of("karer? kōr ko? koorer?", policy) == ["missing karer 3/3", "missing koorer 3/3"]
  expect rows_of("kāutē? ka? kaautee?", policy) == ["missing kaautee 3/6"]
  expect rows_of("kāutē? ka? kaautee? kaaute? k", policy) == ["missing kaautee 3/3"]
}

// What someone typed first, and the word that they were after.
table Slip       | first: Str  | meant: Str  | is_headword: Bool {
  changed_letter | "whskapapa" | "whakapapa" | true
  dropped_letter | "wakapapa"  | "whakapapa" | true
  added_letter   | "mwarae"    | "marae"     | true
  swapped        | "hwānau"    | "whānau"    | true
  wrong_vowel    | "kirero"    | "kōrero"    | true
  missing_word   | "rirohiko"  | "rorohiko"  | false
  doubled_letter | "kireruu"   | "kereruu"   | false
  other_ending   | "pāhotanga" | "pāhowhina" | false
}

// A search for a beginning of either one, and the pause before it.
data Keystroke { is_of_first: Bool, letters: u8, pause: Pause }

test "however a word is rubbed out and retyped, that's one attempt" (
  keys: List<Keystroke>,
  last_pause: Pause,
  opens_after: u8?,
) {
  for slip in Slip.all {
    mark = if slip.is_headword { "" } else { "?" }
    var steps = "{slip.first}?"
    for key in keys {
      steps.add(" +{key.pause} ")
      if key.is_of_first {
        steps.add("{beginning(slip.first, key.letters)}?")
      } else {
        steps.add("{beginning(slip.meant, key.letters)}{mark}")
      }
    }

    steps.add(" +{last_pause}")
    if slip.is_headword {
      found_by = opens_after.map(letters => beginning(slip.meant, letters)) else slip.meant
      expect rows_of("{steps} {found_by} >{slip.meant}") == ["{slip.first}>{slip.meant} 3/3"]
    } else {
      expect rows_of("{steps} {slip.meant}?") == ["missing {slip.meant} 3/3"]
    }
  }
}

// Follows a retyping one event at a time, comparing the words themselves.
fn slow_end(events: [Event], words: [Word], from: Int, speller: Speller) -> Int {
  first = words[from]
  var latest = from, typed = List<Int>(), like_entry: Int? = none
  for index in from + 1..events.size {
    word = words[index]
    if events[index].at - events[latest].at > 60s { break }
    if events[index].action is :opened(_) {
      if events[latest].action is :searched(_, 0) { continue }
      if speller.are_alike(first, word) { like_entry = index }
      break
    }

    before = events[..index].last_where(event => {
      event.is_search() and event.action.spelling() != word.text
    })

    is_rubbing = before is some(other) and other.action.spelling().starts_with(word.text)
    if typed.is_empty() and word.starts_with(first) and not is_rubbing { return from }
    latest = index
    if first.starts_with(word) { continue }
    if typed.last() is some(longest) {
      if word.is_beginning_of(words[longest]) { continue }
      if not word.starts_with(words[longest]) { break }
      if word.key == words[longest].key {
        if is_rubbing { continue }
        _ = typed.pop()
      }
    }

    typed.push(index)
  }

  longest = typed.last() else return from
  if like_entry is none and speller.are_alike(first, words[longest]) { return longest }
  entry = like_entry else return from
  goal = words[entry]
  if goal.starts_with(words[longest]) { return entry }
  typed.last_where(at => [first, goal].all(end => speller.are_alike(end, words[at]))) else from
}

// Where macrons matter, "ka" begins "kaa" but not "kā", and "kka" begins neither.
table Spelling | text: Str {
  plain        | "kaute"
  doubled      | "kaaute"
  long         | "kāute"
  stuttered    | "kkaute"
  typo         | "koute"
  doubled_typo | "kooute"
  with_ending  | "koutetia"
  other_word   | "kouteka"
}

table Outcome | before: Str | after: Str {
  fails       | ""          | "?"
  has_results | ""          | ""
  is_opened   | ">"         | ""
  waits       | "+40 "      | "?"
  opens_later | "+40 >"     | ""
}

// The claims leave open where a retyping that goes back and forth ends.
test "passing over searches finds the same end as looking at each" (
  rules: (Bool, Bool),
  steps: List<(Spelling, u8, Outcome)>,
) {
  speller = Speller(Policy { macrons: rules.0, doubled_letters: rules.1 })
  written = steps.map(((spelling, size, outcome)) => {
    letters = spelling.text.char_list().first_items(1 + size % 8).map(c => "{c}")
    "{outcome.before}{letters.join("")}{outcome.after}"
  })

  // Without its entries, a visit is followed much further.
  for kept in [written, written.filter(step => not step.contains(">"))] {
    events = visit(kept.join(" "))
    words = events.map(event => speller.word(event.action.spelling()))
    lookahead = Lookahead(events, words, speller, 60s)
    for from, event in events {
      if not event.is_search() { continue }
      expect find_end(events, words, lookahead, from, speller, 60s)
        == slow_end(events, words, from, speller)
    }
  }
}
