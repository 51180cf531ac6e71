import ./typed { normalize }

table Key | text: Str {
  a       | "a"
  long_a  | "ā"
  long_e  | "ē"
  k       | "k"
  space   | " "
}

type Keys = List<Key> where it.size <= 6

// Puts `key` in place of a character. An empty one rubs it out.
fn changed(text: Str, at: Int, key: Str) -> Text {
  var letters = text.char_list().map(c => "{c}")
  letters[at] = key
  letters.join("")
}

// The proofs take `is_change` as given.
test "a change is just what rubbing out a character and typing one there can make" (keys: Keys) {
  first = normalize(keys.map(key => key.text).join(""))
  var changes = Set<(Text, Text)>()
  for at in 0..first.char_count() {
    for key in Key.all {
      third = changed(first, at, key.text)
      if third == normalize(third) { changes.add((normalize(changed(first, at, "")), third)) }
    }
  }

  seconds = Set.of(changes.map(pair => copy pair.0) + [first, "k"])
  thirds = Set.of(changes.keys().flat_map(pair => [pair.0, pair.1, "k{pair.1}", "{pair.1}a"]))
  for second in seconds {
    for third in thirds {
      expect is_change(first, second, third) == changes.has((second, third))
    }
  }
}
