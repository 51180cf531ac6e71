// A visitor gives up on a missing word and types a different one. The first should still count.
import server/scenarios
import ./policy { Policy }
import ./scene { field, listed, with_visits }
import ./shorthand { failing_keys, rows_of, typing }
import ./spelling { Speller }
import ./typist { Miskey, Rules, Syllables, written }

test "a word that's rubbed out for a different one is still missing" {
  expect rows_of("rorohiko? roro r ru? run? runga?")
    == ["missing rorohiko 3/3", "missing runga 3/3"]
}

test "every word that's given up for a different one is missing, even if they begin alike" {
  words: List<Text> = ["kaute", "kouteka", "rorohiko", "rorohita", "rorotu", "runga"]
  for first in words {
    for second in words.filter(word => word != first) {
      steps = failing_keys(first) + failing_keys(first).reversed() + failing_keys(second)
      expect rows_of(steps.join(" ")) == ["missing {first} 3/3", "missing {second} 3/3"].sorted()
    }
  }
}

// The last letter that's rubbed out and the first that's typed look like a change in place.
test "however far a word is rubbed out for a different one, it's still missing" {
  (first, second) = ("whakapono", "whakatika")
  for kept in 1..=5 {
    steps = failing_keys(first)
      + failing_keys(first)[kept - 1..first.size - 1].reversed()
      + failing_keys(second)[kept..]
    expect rows_of(steps.join(" ")) == ["missing {first} 3/3", "missing {second} 3/3"]
  }

  expect rows_of("kautere? kaut? kut? kāut? kāutu?") == ["missing kautere 3/3", "missing kāutu 3/3"]
}

// README.md gives this as a limit.
test "a word isn't counted if the first search that leaves it is like it, or like what's left" {
  expect rows_of(each("marai? maram? maramataka?", "marai? mara maram? maramataka?"))
    == ["missing maramataka 3/3"]
  expect rows_of("rorohiko? roroh? rorot? rorotu?") == ["missing rorotu 3/3"]
  expect rows_of("māka? m mā māa? māak? māaka? māakaa?", Policy { macrons: false })
    == ["missing māakaa 3/3"]
  expect rows_of("marai? mara maramataka?") == ["missing marai 3/3", "missing maramataka 3/3"]
}

test "a word is missing if it's given up for a headword that passes a like spelling"
    with scenarios {
  typing = "m ma mat? mata? matau? mataur? mataura? matauran? mataurang? matauranga?"
  with_visits(["mātauranga"], [(3, "tatau? {typing} mātauranga >mātauranga")], () => {
    expect listed() == ["missing tatau 3", "matauranga>mātauranga 3"]
    expect field("/missing-words", "0.opened_instead") == `[{"text":"mātauranga","attempts":3}]`
  })
}

test "typing past a like spelling is no retry, even if the rest is only an ending" with scenarios {
  (steps, rows) = each(
    ("hanga? m mā mān? māng? mānga? māngai?", "missing hanga 1, missing māngai 1"),
    ("kaute? ko koute? koutetia?", "missing kaute 1, missing koutetia 1"),
    ("kaute? k ko kou? kout? koute?", "missing koute 1"),
  )
  with_visits([], [(1, steps)], () => { expect listed().join(", ") == rows })
}

test "passing a like spelling on the way to a different word never loses the first" (
  rules: Rules,
  word: Syllables,
  miskey: Miskey,
  rest: Syllables,
  rubs_out: Bool,
  has_results: Bool,
) {
  speller = Speller(rules.policy())
  first = speller.word(written(word))
  for at in 0..first.text.char_count() {
    second = speller.word(miskey.made_in(first.text, at) + written(rest))
    if speller.are_alike(first, second) or second.starts_with(first) { continue }

    // The box is emptied, or rubbed out as far as the miskey.
    left = if rubs_out { typing(first.text)[max(at - 1, 0)..].reversed() } else { [first.text] }
    typed = typing(second.text)[if rubs_out { at } else { 0 }..]
    keys = (left + typed).map(text => speller.word(text))

    // This is an exception that NOTES.md gives. Another spelling of the whole word leaves it too.
    leaves = keys.find_where(
      key => not key.is_beginning_of(first) and not first.text.starts_with(key.text)
    ) else continue
    if keys[..leaves].any(key => speller.are_alike(key, keys[leaves])) { continue }

    mark = if has_results { "" } else { "?" }
    survey = rules.survey(left.map(text => "{text}?") + typed.map(text => "{text}{mark}"))
    expect survey.missing.any(miss => miss.word.text == first.text)
  }
}
