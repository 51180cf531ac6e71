// Answers that may surprise an editor, and that README.md gives as limits.
import server/scenarios
import ./scene { field, listed, post_visits, with_visits }

with scenarios

test "one stray key replaces the word that was wanted" {
  with_visits([], [(1, "rorohiko? rorohiko]? rorohiko?")], () => {
    expect listed() == ["missing rorohiko] 1"]
  })
}

test "a try at a headword hides the tries before it" {
  with_visits(["keke"], [(3, "kēkē? keke?")], () => { expect listed().is_empty() })
}

test "reaching a like spelling is a retry, even if that's then rubbed out for a different word" {
  steps = "tatau? m ma mat? mata? matau? mata? mat? ma m r ru run? runga?"
  with_visits([], [(1, steps)], () => { expect listed() == ["missing matau 1", "missing runga 1"] })
}

test "an unrelated entry is suggested, however much later it's opened" {
  with_visits(["marae", "whare"], [(3, "marai? marae +3600 >whare")], () => {
    expect listed() == ["marai>whare 3"]
  })
}

test "typing on from a retry that worked throws its evidence away" {
  with_visits(["whānau"], [(3, "whanau? whānau whānau_whānui >whānau")], () => {
    expect listed().is_empty()
  })
}

test "a change in place isn't followed if the site posts its middle twice" {
  with_visits(["tāne"], [(3, "tane? tne? tne? tāne >tāne")], () => {
    expect listed() == ["missing tne 3", "unconfirmed tane 3"]
    expect field("/missing-words", "0.opened_instead") == `[{"text":"tāne","attempts":3}]`
    expect field("/unconfirmed-spellings", "0.gave_up") == "3"
  })
}

test "one stray search can split a row, and change the ranking" {
  with_visits([], [(5, "kōrero?"), (4, "kōrerotia?"), (6, "waea?")], () => {
    expect listed() == ["missing kōrero 9", "missing waea 6"]
    post_visits([(1, "kōreroti?")], "stray")
    expect listed() == ["missing waea 6", "missing kōrero 5", "missing kōrerotia 5"]
  })
}
