// A search that's the beginning of a longer one in its attempt reaches no list.
import ./cross_references
import ./shorthand { rows_of, thrice }

test "a spelling that lacks only its last doubled letter isn't suggested" {
  steps =
    each("k ka kaa? kaak? kaaka? kaakaa? kākā >kākā", "kaakaa? kaaka? kaak? k kā kāk kākā >kākā")
  expect rows_of(steps) == ["kaakaa>kākā 3/3"]
  expect cross_references.ranked(thrice(steps))[0].other_matches == ["kaka"]
}

test "a beginning without its macrons is half typed too" {
  expect rows_of("pah? pāho? pah?") == ["missing pāho 3/3"]
}
