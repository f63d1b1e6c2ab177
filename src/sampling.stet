// How far a restated count could be off because its proportions come from a sample.
import ./bridge { Bridge, Flow, MinPairs, Pool }
import ./classification { Cause, Classification }
import ./sheets { Sheets, both_coded }
import ./strays { MinFlow }
import ./succession { Succession }

part proofs/sampling

// A variance in trillionths. A margin has to be right to a thousandth of a death in hundreds of
// millions, which a sum of floats over many pools might not be.
pub type Variance = i128 where it >= 0

pub const variance_unit = 1_000_000_000_000

// An old category's deaths in a year.
data Source { deaths: Size, successor: Cause? }

// The value that some of a pool's pairs have for a row.
data Group { pairs: Int, value: Int }

// The claims have their own unit, so that coarser arithmetic in the code can't loosen them.
const trillion = 1_000_000_000_000

// The old categories in the pool at this position.
spec fn sources_of(measured: Bridge, deaths: [Size], at: Int) -> [Source] {
  range_list(0, deaths.size)
    .filter(cause => measured.pool_of.get(cause) is some(some(found)) and found == at)
    .map(cause => Source {
      deaths: deaths.get(cause) else 0,
      successor: measured.successors.get(cause) else none,
    })
}

// How many of a pool's deaths a row would get, if all its pairs were like one that has this new
// cause.
spec fn value(
  sources: [Source],
  list: Classification,
  row: Cause,
  new_cause: Cause,
  has_stayed: Bool,
) -> Int {
  sources.sum(source => {
    to = if has_stayed { source.successor else new_cause } else { new_cause }
    if list.is_within(to, row) { source.deaths } else { 0 }
  })
}

// Adds up a function of each pair's new cause, and of whether it stayed.
spec fn over_pairs(flows: [Flow], f: fn(Cause, Bool) -> Int) -> Int {
  flows.sum(flow => {
    (flow.pairs - flow.stayed) * f(flow.new_cause, false) + flow.stayed * f(flow.new_cause, true)
  })
}

// The square of a value's difference from the mean, times that of how many values there are.
spec fn deviation(value: Int, count: Int, total: Int) -> Int {
  (count * value - total) * (count * value - total)
}

// What a pool adds to a row's variance, as README.md defines it.
spec fn from_pool(pool: Pool, sources: [Source], list: Classification, row: Cause) -> Int {
  sent = over_pairs(pool.flows, (to, has_stayed) => value(sources, list, row, to, has_stayed))
  if sent == 0 { return 0 }

  deaths = sources.sum(source => source.deaths)
  count = pool.pairs + 2
  total = sent + deaths
  made_up = deviation(0, count, total) + deviation(deaths, count, total)
  paired = over_pairs(pool.flows, (to, has_stayed) => {
    deviation(value(sources, list, row, to, has_stayed), count, total)
  })

  ((paired + made_up) * trillion).floor_div(count * count * count * count)
}

spec fn variance(measured: Bridge, deaths: [Size], list: Classification, row: Cause) -> Int {
  range_list(0, measured.pools.size)
    .sum(at => from_pool(measured.pools[at], sources_of(measured, deaths, at), list, row))
}

// Returns a variance for each new category, taken with all that's under it. `deaths` has a count
// for each old category.
pub fn variances(measured: Bridge, deaths: [Size], new_list: Classification) -> List<Variance> {
  claim result.size == new_list.categories.size
  claim every row, total in result { total == variance(measured, deaths, new_list, row) }

  var sources = List.filled(measured.pools.size, List<Source>())
  for cause, count in deaths {
    invariant sources.size == measured.pools.size
    invariant every at, found in sources { found == sources_of(measured, deaths[..cause], at) }

    if measured.pool_of[cause] is some(at) {
      sources[at].push(Source { deaths: count, successor: measured.successors[cause] })
    }
  }

  var totals = List.filled(new_list.size(), Variance(0))
  for at, pool in measured.pools {
    invariant totals.size == new_list.categories.size
    invariant every row, total in totals {
      total == range_list(0, at).sum(done => {
        from_pool(measured.pools[done], sources_of(measured, deaths, done), new_list, row)
      })
    }

    add_variances(edit totals, pool, sources[at], new_list)
  }

  totals
}

// Take two samples that agree on the sheets that both teams coded. Whatever other sheets either
// has, and in whatever order, every row gets the same variance from both.
pub proof fn unpaired_sheets_change_no_variance(
  old_list: Classification,
  was: Succession,
  min_pairs: MinPairs,
  min_flow: MinFlow,
  deaths: [Size],
  one: (Sheets, Sheets),
  other: (Sheets, Sheets),
) {
  require every id: Text {
    both_coded(one.0, one.1, id) == both_coded(other.0, other.1, id)
  }

  claim if sheets.pair(one.0, one.1) returns first
      and sheets.pair(other.0, other.1) returns second
      and strays.sift(old_list, was, first.pairs, min_pairs, min_flow) returns a
      and strays.sift(old_list, was, second.pairs, min_pairs, min_flow) returns b
      and variances(a.measured, deaths, was.new_list) returns from_one
      and variances(b.measured, deaths, was.new_list) returns from_other {
    from_one == from_other
  }

  if sheets.pair(one.0, one.1) returns first and sheets.pair(other.0, other.1) returns second {
    strays.same_pairs_same_pools(old_list, was, min_pairs, min_flow, first.pairs, second.pairs)
  }
}

// A pool's pairs have at most three values for a row, so they're counted and not listed. Only the
// rows that it can reach are visited, since there may be thousands of both pools and rows.
fn add_variances(
  edit totals: List<Variance>,
  pool: Pool,
  sources: [Source],
  new_list: Classification,
) {
  claim totals.size == (old totals).size
  claim every row, total in totals {
    total == (old totals)[row] + from_pool(pool, sources, new_list, row)
  }

  var moved = Map<Cause, Int>(), stayed = Map<Cause, Int>(), all_stayed = 0
  for at, flow in pool.flows {
    invariant all_stayed == pool.flows[..at].sum(done => done.stayed)
    invariant every row: Cause {
      (moved.get(row) else 0) == moved_into(pool.flows[..at], new_list, row)
        and (stayed.get(row) else 0) == stayed_in(pool.flows[..at], new_list, row)
    }

    add_upward(edit moved, new_list, flow.new_cause, flow.pairs - flow.stayed)
    add_upward(edit stayed, new_list, flow.new_cause, flow.stayed)
    all_stayed += flow.stayed
  }

  var succeeded = Map<Cause, Int>(), without_successor = 0, deaths = 0
  for at, source in sources {
    invariant deaths == sources[..at].sum(done => done.deaths)
    invariant without_successor == with_no_successor(sources[..at])
    invariant every row: Cause {
      (succeeded.get(row) else 0) == succeeded_in(sources[..at], new_list, row)
    }

    deaths += source.deaths
    if source.successor is some(successor) {
      add_upward(edit succeeded, new_list, successor, source.deaths)
    } else {
      without_successor += source.deaths
    }
  }

  rows = Set.of(moved.keys() + stayed.keys() + succeeded.keys())
  prove every row: Cause {
    rows.has(row) or from_pool(pool, sources, new_list, row) == 0
  } by {
    is_by_groups(pool, sources, new_list, row)
  }

  for row in rows {
    invariant totals.size == (old totals).size
    invariant every each, total in totals {
      total
        == (old totals)[each]
          + if _rest.has(each) { 0 } else { from_pool(pool, sources, new_list, each) }
    }

    proof is_by_groups(pool, sources, new_list, row)
    stayed_here = stayed.get(row) else 0
    to_successors = succeeded.get(row) else 0
    groups = [
      Group { pairs: moved.get(row) else 0, value: deaths },
      Group { pairs: stayed_here, value: to_successors + without_successor },
      Group { pairs: all_stayed - stayed_here, value: to_successors },
    ]
    totals[row] += pool_variance(groups, pool.pairs, deaths)
  }
}

// Adds a count to a cause, and to each heading above it.
fn add_upward(edit totals: Map<Cause, Int>, list: Classification, cause: Cause, count: Int) {
  claim every row: Cause {
    (totals.get(row) else 0)
      == ((old totals).get(row) else 0) + if list.is_within(cause, row) { count } else { 0 }
  }

  if count == 0 { return }
  var next: Cause? = cause
  while next is some(row) {
    invariant every each: Cause {
      (totals.get(each) else 0)
          + (if next is some(at) and list.is_within(at, each) { count } else { 0 })
        == ((old totals).get(each) else 0) + if list.is_within(cause, each) { count } else { 0 }
    }

    totals.get_or_insert(row, 0) += count
    next = list.categories[row].parent
  }
}

// The pairs that aren't in any of the groups have the value 0.
fn pool_variance(groups: [Group; 3], pairs: Size, deaths: Int) -> Variance {
  claim result == from_sums(
    groups.sum(group => group.pairs * group.value),
    groups.sum(group => group.pairs * group.value * group.value),
    pairs,
    deaths,
  )

  var sum = i128(0), squares = i128(0)
  for group in groups {
    sum += i128(group.pairs) * group.value
    squares += i128(group.pairs) * group.value * group.value
  }

  // The values' mean is the row's exact share, and a pool that gives it none is left out.
  if sum == 0 { return 0 }

  // The two made-up values are 0 and all the deaths.
  count = i128(pairs) + 2
  sum += deaths
  squares += i128(deaths) * deaths
  (count * squares - sum * sum).mul_div(variance_unit, count * count * count, :floor)
    else panic("a variance is less than the square of a year's deaths")
}
