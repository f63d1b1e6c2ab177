import ./classification
import ./sheets { Pair }

// There are three old categories and three new ones, and a category needs 2 cases.
fn restated(cases: [(Size, Size)], deaths: [Size]) -> Restated {
  var pairs = Map<Text, Pair>()
  for at, (old_cause, new_cause) in cases { pairs["{at}"] = Pair { old_cause, new_cause } }
  list = classification.read("code,title,parent\nA,,\nB,,\nC,,\n")
  restate(bridge.measure(list, [none, none, none], pairs, 2), deaths, list)
}

test "deaths follow the sample's proportions, and the unsupported are kept apart" {
  expect restated([(0, 0), (0, 0), (0, 1), (2, 2)], [100, 5, 7])
    == Restated { deaths: [67, 33, 0], unsupported: 12 }
}

test "a tie goes to the earlier new category, whatever the order of the sheets" {
  expect restated([(0, 2), (0, 1)], [3, 0, 0]).deaths == [0, 2, 1]
  expect restated([(0, 1), (0, 2)], [3, 0, 0]).deaths == [0, 2, 1]
}

test "a third of a death from each of three categories is a whole one" {
  var cases = List<(Size, Size)>()
  for old_cause in 0..3 {
    cases.extend([(old_cause, 0), (old_cause, 0), (old_cause, 2)])
  }

  expect restated(cases, [1, 1, 1]).deaths == [2, 0, 1]
}

test "a year may have nothing to restate, or a billion deaths" {
  expect restated([(0, 0), (0, 1)], [0, 0, 4]) == Restated { deaths: [0, 0, 0], unsupported: 4 }
  expect restated([(0, 0), (0, 1), (0, 2)], [1_000_000_000, 0, 0]).deaths
    == [333_333_334, 333_333_333, 333_333_333]
}

// Both of the first two causes are due 2/3 of a death, but one gets it as two thirds that were each
// rounded down, and the other as 0.666666667.
test "a tie is judged in billionths, and not in exact fractions" {
  var cases: List<(Size, Size)> = [(0, 0), (0, 2), (0, 2), (1, 0), (1, 2), (1, 2)]
  cases.extend([(2, 1), (2, 1), (2, 2)])
  expect restated(cases, [1, 1, 1]).deaths == [0, 1, 2]
}
