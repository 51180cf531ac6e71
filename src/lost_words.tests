// Visits to a running server in which a missing word could be taken for something else.
import server/scenarios
import ./scene { add_headwords, field, listed, post_visits, with_server, with_visits }

with scenarios

test "a word is missing if it's given up for a headword that passes a like spelling" {
  typing = "m ma mat? mata? matau? mataur? mataura? matauran? mataurang? matauranga?"
  with_visits(["mātauranga"], [(3, "tatau? {typing} mātauranga >mātauranga")], () => {
    expect listed() == ["missing tatau 3", "matauranga>mātauranga 3"]
    expect field("/missing-words", "0.opened_instead") == `[{"text":"mātauranga","attempts":3}]`
  })
}

test "typing past a like spelling is no retry, even if the rest is only an ending" {
  (steps, rows) = each(
    ("hanga? m mā mān? māng? mānga? māngai?", "missing hanga 1, missing māngai 1"),
    ("kaute? ko koute? koutetia?", "missing kaute 1, missing koutetia 1"),
    ("kaute? k ko kou? kout? koute?", "missing koute 1"),
  )
  with_visits([], [(1, steps)], () => { expect listed().join(", ") == rows })
}

test "typing past a like spelling is a retry if its entry is then opened" {
  with_visits(["koute"], [(3, "kaute? ko koute kouteka? koute >koute")], () => {
    expect listed() == ["kaute>koute 3"]
  })
}

test "a missing word that ends in a doubled vowel is still missing once it's rubbed out" {
  with_visits(["pounamu"], [(5, "p po poo? po p"), (2, "p pō? p")], () => {
    expect listed() == ["missing poo 7"]
  })
}

test "a search that's reached by rubbing out is a respelling if the visitor stops at it" {
  (steps, row) = each(
    ("p po poo? po", "unconfirmed poo 3"),
    ("p po poo? po p po", "unconfirmed poo 3"),
    ("p po poo? po >pounamu p", "poo>pounamu 3"),
  )
  with_visits(["pounamu"], [(3, steps)], () => { expect listed() == [row] })
}

test "a search that worked when it was repeated makes no row once it's rubbed out" {
  with_visits(["kākā"], [(3, "kaakaa? kaakaa kaaka kaak kaa ka k")], () => {
    expect listed().is_empty()
  })
}

test "a space isn't one of the five letters that a typo needs" {
  visits: [(Int, Str)] = [(3, "ia_wā? ia_rā >ia_rā"), (3, "kia_ors? kia_ora >kia_ora")]
  with_visits(["ia rā", "kia ora"], visits, () => {
    expect listed() == ["missing ia wā 3", "kia ors>kia ora 3"]
    expect field("/missing-words", "0.opened_instead") == `[{"text":"ia rā","attempts":3}]`
  })
}

test "short phrases that differ by a letter, or by an ending, are different words" {
  (first, second) = each(("ia wā", "ia rā"), ("i anga", "i ahia"))
  with_visits([], [(1, "{first.replace(" ", "_")}? {second.replace(" ", "_")}?")], () => {
    expect listed() == ["missing {second} 1", "missing {first} 1"]
  })
}
