// Both lists are A, B and C, and a category needs 2 pairs.
fn restated(sample: [(Str, [Cause])], deaths: [Size]) -> Restated {
  list = classification.read("code,title,parent\nA,,\nB,,\nC,,\n")
  restate(bridge.measure(list, [none, none, none], sheets.pairs_of(list, sample), 2), deaths, list)
}

test "deaths follow the sample's proportions, and the unsupported are kept apart" {
  expect restated([("A", [0, 0, 1]), ("C", [2])], [100, 5, 7])
    == Restated { deaths: [67, 33, 0], unsupported: 12 }
}

test "a tie goes to the earlier new category, whatever the order of the sheets" {
  expect restated([("A", [2, 1])], [3, 0, 0]).deaths == [0, 2, 1]
  expect restated([("A", [1, 2])], [3, 0, 0]).deaths == [0, 2, 1]
}

test "a third of a death from each of three categories is a whole one" {
  sample: List<(Str, [Cause])> = [("A", [0, 0, 2]), ("B", [0, 0, 2]), ("C", [0, 0, 2])]
  expect restated(sample, [1, 1, 1]).deaths == [2, 0, 1]
}

test "a year may have nothing to restate, or a billion deaths" {
  expect restated([("A", [0, 1])], [0, 0, 4]) == Restated { deaths: [0, 0, 0], unsupported: 4 }
  expect restated([("A", [0, 1, 2])], [1_000_000_000, 0, 0]).deaths
    == [333_333_334, 333_333_333, 333_333_333]
}

// Both of the first two causes are due 2/3 of a death, but one gets it as two thirds that were each
// rounded down, and the other as 0.666666667.
test "a tie is judged in billionths, and not in exact fractions" {
  sample: List<(Str, [Cause])> = [("A", [0, 2, 2]), ("B", [0, 2, 2]), ("C", [1, 1, 2])]
  expect restated(sample, [1, 1, 1]).deaths == [0, 1, 2]
}
