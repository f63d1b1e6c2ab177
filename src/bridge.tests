// Builds a bridge with a minimum of 3. B1's successor is 5, and B2's is 6.
fn bridge_of(sample: [(Str, [Cause])]) -> Bridge {
  list = classification.read("code,title,parent\nA,,\nB,,A\nB1,,B\nB2,,B\nC,,A\n")
  measure(list, [none, none, 5, 6, none], sheets.pairs_of(list, sample), 3)
}

// Describes A, B, B1, B2 and C, in that order.
fn Bridge.supports(self) -> Text { [0, 1, 2, 3, 4].map(cause => "{@support(cause)}").join(" ") }

test "a category with exactly enough pairs stands alone, and doesn't rescue a thin sibling" {
  bridge = bridge_of([("B1", [7, 5, 7]), ("B2", [6, 6])])
  expect bridge.supports() == "unsupported unsupported own unsupported unsupported"
  flows: List<Flow> = [
    Flow { new_cause: 5, pairs: 1, stayed: 1 },
    Flow { new_cause: 7, pairs: 2, stayed: 0 },
  ]
  expect bridge.pools == [Pool { head: 2, pairs: 3, flows }]
}

test "thin siblings are pooled in their parent" {
  bridge = bridge_of([("B1", [5]), ("B2", [6, 6]), ("C", [7, 7])])
  expect bridge.supports() == "unsupported pooled pooled pooled unsupported"
  expect bridge.pools.map(pool => (pool.head, pool.pairs)) == [(1, 3)]
}

test "a pair stayed only if it went to its own category's successor" {
  bridge = bridge_of([("B", [5]), ("B1", [5, 6]), ("B2", [6, 6])])
  expect bridge.pools[0].flows.map(flow => (flow.new_cause, flow.pairs, flow.stayed))
    == [(5, 2, 1), (6, 3, 2)]
}

test "a pool that's still thin moves up again" {
  bridge = bridge_of([("B1", [5, 5, 5]), ("B2", [6]), ("C", [7, 7])])
  expect bridge.supports() == "pooled pooled own pooled pooled"
  expect bridge.pool_of == [0, 0, 1, 0, 0]
}

test "a category with no pairs borrows its parent's proportions" {
  expect bridge_of([("B", [5, 5, 6])]).supports() == "unsupported own pooled pooled unsupported"
}

test "an empty sample supports nothing" { expect bridge_of([]).pool_of.all(pool => pool is none) }
