import server/scenarios
import ./scene { field, listed, with_visits }
import ./shorthand { rows_of }
import ./typed { Typed, normalize }

fn match_by(policy: Policy, a: Str, b: Str) -> Bool {
  speller = Speller(policy)
  speller.word(a).matches(speller.word(b))
}

fn alike_by(policy: Policy, a: Str, b: Str) -> Bool {
  speller = Speller(policy)
  speller.are_alike(speller.word(a), speller.word(b))
}

fn begins_by(policy: Policy, a: Str, b: Str) -> Bool {
  speller = Speller(policy)
  speller.word(a).is_beginning_of(speller.word(b))
}

test "the usual rules overlook macrons and doubled letters" {
  expect match_by(Policy {}, "māori", each("maori", "maaori", "mäori", "māaori", "maorri", "maōri"))
  expect not match_by(Policy {}, "māori", "mauri")
  expect not match_by(Policy {}, "100", "10")
}

test "where macrons matter, a doubled vowel is still a long one" {
  policy = Policy { macrons: false }
  expect match_by(policy, "māori", each("maaori", "mäori", "māorri"))
  expect not match_by(policy, "maori", each("māori", "maaori"))
}

test "the rule for doubled letters can be turned off" {
  policy = Policy { doubled_letters: false }
  expect match_by(policy, "māori", "maori")
  expect not match_by(policy, "māori", each("maaori", "māorri"))
}

test "a word matches itself with an ending" {
  expect match_by(Policy {}, "kōrero", each("kōrerotia", "koorerottia", "korerotanga"))
  expect match_by(Policy {}, "kōrerohia", "kōrerotia")
  expect match_by(Policy {}, "arahia", each("ara", "arahi"))
  expect not match_by(Policy {}, "ara", "arahi")
}

test "what's left without the ending has to look like a word" {
  expect not match_by(Policy {}, "manga", each("ma", "mahia"))
  expect not match_by(Policy {}, "kura", "kuria")
}

test "the editors' endings replace the usual ones, however they're typed" {
  policy = Policy { endings: [" TĀNGA"] }
  expect match_by(policy, "kaitiaki", "kaitiakitanga")
  expect not match_by(policy, "kōrero", "kōrerotia")
}

test "any ending that's saved means the same with or without a hyphen" (ending: Typed, word: Text) {
  hyphened = Typed.of("-{ending}") else return
  if normalize(ending).starts_with("-") { return }  // Only one hyphen is ignored.

  text = normalize("{word}kōrero{ending}")
  expect Speller(Policy { endings: [hyphened] }).word(text)
    == Speller(Policy { endings: [ending] }).word(text)
}

test "one typo is allowed in a longer word" {
  slip = each("whakpapa", "whakapapam", "whakapupa", "hwakapapa")
  expect alike_by(Policy {}, "whakapapa", slip) and alike_by(Policy {}, slip, "whakapapa")
  expect not alike_by(Policy { typos: false }, "whakapapa", slip)
  expect not match_by(Policy {}, "whakapapa", slip)
  expect not alike_by(Policy {}, "whakapapa", "whakapupu")
  expect not alike_by(Policy {}, "kete", "keke")
}

test "a beginning needn't have its macrons yet" {
  expect begins_by(Policy {}, each("w", "whā", "whan", "whaana"), "whānau")
  expect not begins_by(Policy {}, each("whānau", "whanau", "whānaunga", "hānau"), "whānau")
  expect not begins_by(Policy {}, "pa", "paa")
  expect begins_by(Policy { macrons: false }, "ma", "maaori")
}

test "whatever the rules, a word cut off before a new letter is a beginning" (
  policy: Policy,
  start: Text,
  rest: Text,
) {
  expect begins_by(policy, "{start}a", "{start}ak{rest}")
}

test "an ending comes off a word that ends in its first letter" {
  policy = each(Policy { endings: ["ina"] }, Policy { macrons: false })
  expect rows_of("tikiina? tiki >tiki", policy) == ["tikiina>tiki 3/3"]
}

test "a space isn't one of the five letters that a typo needs" with scenarios {
  visits: [(Int, Str)] = [(3, "ia_wā? ia_rā >ia_rā"), (3, "kia_ors? kia_ora >kia_ora")]
  with_visits(["ia rā", "kia ora"], visits, () => {
    expect listed() == ["missing ia wā 3", "kia ors>kia ora 3"]
    expect field("/missing-words", "0.opened_instead") == `[{"text":"ia rā","attempts":3}]`
  })
}

test "short phrases that differ by a letter, or by an ending, are different words" with scenarios {
  (first, second) = each(("ia wā", "ia rā"), ("i anga", "i ahia"))
  with_visits([], [(1, "{first.replace(" ", "_")}? {second.replace(" ", "_")}?")], () => {
    expect listed() == ["missing {second} 1", "missing {first} 1"]
  })
}
