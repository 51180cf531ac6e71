import ./policy { Policy }

test "a spelling matches each of the headwords that differ by a macron" {
  speller = Speller(Policy {})
  dictionary = Dictionary(["kākā", "kaka", "kakā", "kea"], speller)
  expect dictionary.matches(speller.word(each("kaakaa", "kakatia"))) == ["kaka", "kakā", "kākā"]
  expect dictionary.matches(speller.word("kākāpō")).is_empty()
  expect dictionary.has("kākā") and not dictionary.has("kāka")
}
