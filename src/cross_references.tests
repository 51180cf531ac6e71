import ./shorthand { survey_of }

fn suggested(visits: [Str]) -> List<Text> {
  ranked(survey_of(visits)).map(row => "{row.spelling}>{row.headword} {row.visits}/{row.attempts}")
}

const to_whanau = "whanau? whānau >whānau +1 "
const to_parrot = "kaakaa? kaka >kākā +1 "
const to_garment = "kaakaa? kaka >kaka +1 "

test "it takes three visits, however often two of them retry" {
  expect suggested([]).is_empty()
  expect suggested([to_whanau.repeat(9), to_whanau]).is_empty()
  expect suggested([to_whanau.repeat(9), to_whanau, to_whanau]) == ["whanau>whānau 3/11"]
}

test "headwords that differ by a macron don't pool their evidence" {
  expect suggested([to_parrot, to_parrot, to_garment, to_garment]).is_empty()
  expect suggested([to_parrot, to_parrot, to_parrot, to_garment]) == ["kaakaa>kākā 3/3"]
}

test "no number of visits refers one headword to another" {
  expect suggested(["kaka? kākā >kākā"; 10]).is_empty()
}

test "the order is by visits, then attempts, then spelling" {
  all = to_whanau + to_parrot + to_garment
  expect suggested([all, all, all]) == ["kaakaa>kaka 3/3", "kaakaa>kākā 3/3", "whanau>whānau 3/3"]
  expect suggested([all, all, all + to_parrot.repeat(5), to_whanau])
    == ["whanau>whānau 4/4", "kaakaa>kākā 3/8", "kaakaa>kaka 3/3"]
}

test "a suggestion shows what else the spelling could be" {
  row = ranked(survey_of([to_parrot, to_parrot, to_parrot, "kaakaa?"]))[0]
  expect row.other_matches == ["kaka"] and row.gave_up == 1
}

test "the evidence is the newest retry of each of the five newest visits" {
  visits = [3, 1, 6, 2, 5, 4].map(second => "+{second} {to_whanau} +99 {to_whanau}")
  row = ranked(survey_of(visits.map(steps => steps[..])))[0]
  expect row.evidence.map(evidence => evidence.at.seconds()) == [106, 105, 104, 103, 102]
}
