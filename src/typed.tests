// No proof covers tidying, so these try every character, and each way of typing a Māori word.

const macron = "\u{304}"

// A letter as it's stored, as a capital, and with any macron typed after it.
table Letter | stored: Str | capital: Str | in_parts: Str {
  a          | "a"         | "A"          | "a"
  e          | "e"         | "E"          | "e"
  i          | "i"         | "I"          | "i"
  o          | "o"         | "O"          | "o"
  u          | "u"         | "U"          | "u"
  long_a     | "ā"         | "Ā"          | "a\u{304}"
  long_e     | "ē"         | "Ē"          | "E\u{304}"
  long_i     | "ī"         | "Ī"          | "I\u{304}"
  long_o     | "ō"         | "Ō"          | "o\u{200b}\u{304}"
  long_u     | "ū"         | "Ū"          | "u\u{304}"
  two_dots   | "ä"         | "Ä"          | "a\u{308}"
  k          | "k"         | "K"          | "k"
  hyphen     | "-"         | "-"          | "-"
  new_word   | " wh"       | "\u{a0}WH"   | " \t\nwh"
}

type Typing = plain | capital | in_parts | then_invisible

fn Letter.typed(self, typing: Typing) -> Text {
  match typing {
    :plain => @stored
    :capital => @capital
    :in_parts => @in_parts
    :then_invisible => "{@stored}\u{ad}"
  }
}

test "however a word is typed, it's stored with just its own letters and macrons" (
  keys: List<(Letter, Typing)>,
) {
  typed = keys.map(((letter, typing)) => letter.typed(typing)).join("")
  stored = keys.map(((letter, _)) => copy letter.stored).join("")
  expect normalize(" {typed} ") == stored.trim()
}

fn count_macrons(text: Str) -> Int { unicode.nfd(text).count(macron) }

test "no character adds a macron or takes one away" {
  set_time_limit(120s)
  for number in 0..0x110000 {
    c = Char.of(u32(number)) else continue
    if unicode.category(c) is :unassigned | :private_use { continue }
    text = "ā{c}a{c}{macron}"
    expect count_macrons(normalize(text)) == count_macrons(text)
  }
}
