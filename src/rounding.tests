// The list is the heading A, over A1 and A2, and then B. Shares are in tenths of a death.
fn rounded(tenths: [Int]) -> List<Int> {
  list = classification.read("code,title,parent\nA,,\nA1,,A\nA2,,A\nB,,\n")
  round_to_deaths(list, tenths.map(share => share * parts_per_death / 10), tenths.sum() / 10)
}

test "small shares that add up in a heading beat a larger one outside it" {
  expect rounded([0, 3, 3, 4]) == [0, 1, 0, 0]
}

test "a heading's own share competes with its children's, and wins a tie" {
  expect rounded([3, 4, 3, 0]) == [0, 1, 0, 0]
  expect rounded([5, 0, 5, 0]) == [1, 0, 0, 0]
}

test "a heading that's rounded down has no death to hand out" {
  expect rounded([0, 14, 20, 6]) == [0, 1, 2, 1]
}
