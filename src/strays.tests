// Sifts a sample in which a pool needs 3 pairs. B1's successor is 5, and B2's is 6. B's nearest
// cause is 1, the heading over 2 and 3.
fn sifted(sample: [(Str, [Cause])], min_flow: MinFlow) -> Sifted {
  list = classification.read("code,title,parent\nA,,\nB,,A\nB1,,B\nB2,,B\nC,,\n")
  text =
    "code,title,parent,was\n0,,,\n1,,0,B\n2,,1,\n3,,2,\n4,,0,\n5,,,B1\n6,,,B2\n7,,,\n8,,,\n9,,,\n"
  was = succession.read(text, list, Frozen.of(classification.read(text)))
  sift(list, was, sheets.pairs_of(list, sample), 3, min_flow)
}

// Each row's pool, new cause and pairs.
fn Sifted.rows(self) -> List<(Int, Int, Int)> {
  var rows = List<(Int, Int, Int)>()
  for pool in @measured.pools {
    for flow in pool.flows { rows.push((pool.head, flow.new_cause, flow.pairs)) }
  }

  rows
}

test "the pairs that moved are strays if there are fewer than the minimum" {
  sample: List<(Str, [Cause])> = [("B1", [5, 5, 5, 7, 7, 8])]
  expect sifted(sample, 1).left_out is none
  expect sifted(sample, 1).rows() == [(2, 5, 3), (2, 7, 2), (2, 8, 1)]
  expect sifted(sample, 2).left_out == 1 and sifted(sample, 2).rows() == [(2, 5, 3), (2, 7, 2)]
  expect sifted(sample, 3).left_out == 3 and sifted(sample, 3).rows() == [(2, 5, 3)]
  expect sifted(sample, Int.max_value()).rows() == [(2, 5, 3)]
}

test "a pair that stayed is no stray, and doesn't save one in its row" {
  found = sifted([("B1", [5, 6]), ("B2", [6, 6])], 2)
  expect found.left_out == 1 and found.rows() == [(1, 5, 1), (1, 6, 2)]
  expect found.all_pairs == [0, 0, 2, 2, 0] and found.thinned.is_empty()
  expect found.all_pool_pairs() == [4]
}

test "a pool's row is judged as a whole" {
  found = sifted([("B1", [5, 7]), ("B2", [7])], 2)
  expect found.left_out == 0 and found.rows() == [(1, 5, 1), (1, 7, 2)]
}

test "a pair at or under a nearest cause is no stray, but one above or beside it is" {
  found = sifted([("B", [0, 1, 2, 3, 4])], each(2, Int.max_value()))
  expect found.left_out == 2 and found.rows() == [(1, 1, 1), (1, 2, 1), (1, 3, 1)]
}

test "such a pair is safe only for its own category, and counts toward its row's minimum" {
  sample: List<(Str, [Cause])> = [("B", [2]), ("B1", [5, 2]), ("B2", [6])]
  expect sifted(sample, 2).left_out == 0
  expect sifted(sample, 3).left_out == 1
  expect sifted(sample, 3).rows() == [(1, 2, 1), (1, 5, 1), (1, 6, 1)]
}

test "an unsupported category's pairs aren't strays" {
  found = sifted([("C", [7, 8])], 2)
  expect found.left_out == 0 and found.measured.seen[4] == [7, 8]
}

test "a category that its strays leave too thin is unsupported, if nothing can pool with it" {
  found = sifted([("B1", [5, 5, 7]), ("C", [7, 8, 9])], 2)
  expect found.left_out == 4 and found.rows() == [] and found.thinned.keys() == [2, 4]
}

test "strays aren't picked again from a pool that leaving them out has made" {
  found = sifted([("B1", [5, 5, 7]), ("B2", [8])], 2)
  expect found.left_out == 1 and found.rows() == [(1, 5, 2), (1, 8, 1)]
  expect found.thinned.keys() == [2]
}

test "an empty sample has no strays" { expect sifted([], 2).left_out == 0 }
