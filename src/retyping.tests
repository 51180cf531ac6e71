import ./policy { Policy }
import ./shorthand { visit }

// Follows a retyping one event at a time, comparing the words themselves.
fn slow_end(events: [Event], words: [Word], from: Int, speller: Speller) -> Int {
  first = words[from]
  var latest = from, typed = List<Int>(), like_entry: Int? = none
  for index in from + 1..events.size {
    word = words[index]
    if events[index].at - events[latest].at > 60s { break }
    if events[index].action is :opened(_) {
      if events[latest].action is :searched(_, 0) { continue }
      if speller.are_alike(first, word) { like_entry = index }
      break
    }

    before = events[..index].last_where(event => {
      event.is_search() and event.action.spelling() != word.text
    })

    is_rubbing = before is some(other) and other.action.spelling().starts_with(word.text)
    if typed.is_empty() and word.starts_with(first) and not is_rubbing { return from }
    latest = index
    if first.starts_with(word) { continue }
    if typed.last() is some(longest) {
      if word.is_beginning_of(words[longest]) { continue }
      if not word.starts_with(words[longest]) { break }
      if word.key == words[longest].key {
        if is_rubbing { continue }
        _ = typed.pop()
      }
    }

    typed.push(index)
  }

  longest = typed.last() else return from
  if like_entry is none and speller.are_alike(first, words[longest]) { return longest }
  entry = like_entry else return from
  goal = words[entry]
  if goal.starts_with(words[longest]) { return entry }
  typed.last_where(at => [first, goal].all(end => speller.are_alike(end, words[at]))) else from
}

// Where macrons matter, "ka" begins "kaa" but not "kā", and "kka" begins neither.
table Spelling | text: Str {
  plain        | "kaute"
  doubled      | "kaaute"
  long         | "kāute"
  stuttered    | "kkaute"
  typo         | "koute"
  doubled_typo | "kooute"
  with_ending  | "koutetia"
  other_word   | "kouteka"
}

table Outcome | before: Str | after: Str {
  fails       | ""          | "?"
  has_results | ""          | ""
  is_opened   | ">"         | ""
  waits       | "+40 "      | "?"
  opens_later | "+40 >"     | ""
}

// The claims leave open where a retyping that goes back and forth ends.
test "passing over searches finds the same end as looking at each" (
  rules: (Bool, Bool),
  steps: List<(Spelling, u8, Outcome)>,
) {
  speller = Speller(Policy { macrons: rules.0, doubled_letters: rules.1 })
  written = steps.map(((spelling, size, outcome)) => {
    letters = spelling.text.char_list().first_items(1 + size % 8).map(c => "{c}")
    "{outcome.before}{letters.join("")}{outcome.after}"
  })

  // Without its entries, a visit is followed much further.
  for kept in [written, written.filter(step => not step.contains(">"))] {
    events = visit(kept.join(" "))
    words = events.map(event => speller.word(event.action.spelling()))
    lookahead = Lookahead(events, words, speller, 60s)
    for from, event in events {
      if not event.is_search() { continue }
      expect find_end(events, words, lookahead, from, speller, 60s)
        == slow_end(events, words, from, speller)
    }
  }
}
