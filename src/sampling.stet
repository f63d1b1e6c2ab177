// How far a restated count could be off because its proportions come from a sample.
import ./bridge { Bridge, Pool }
import ./classification { Cause, Classification }

// A variance in trillionths. A margin has to be right to a thousandth of a death in hundreds of
// millions, which a sum of floats over many pools might not be.
pub type Variance = i128 where it >= 0

pub const variance_unit = 1_000_000_000_000

// An old category's deaths in a year.
data Source { deaths: Size, successor: Cause? }

// The value that some of a pool's pairs have for a row.
data Group { pairs: Int, value: Int }

// Returns a variance for each new category, taken with all that's under it. `deaths` has a count
// for each old category.
pub fn variances(measured: Bridge, deaths: [Size], new_list: Classification) -> List<Variance> {
  var sources = List.filled(measured.pools.size, List<Source>())
  for cause, count in deaths {
    if measured.pool_of[cause] is some(at) {
      sources[at].push(Source { deaths: count, successor: measured.successors[cause] })
    }
  }

  var totals = List.filled(new_list.size(), Variance(0))
  for at, pool in measured.pools { add_variances(edit totals, pool, sources[at], new_list) }

  totals
}

// A pool's pairs have at most three values for a row, so they're counted and not listed. Only the
// rows that it can reach are visited, since there may be thousands of both pools and rows.
fn add_variances(
  edit totals: List<Variance>,
  pool: Pool,
  sources: [Source],
  new_list: Classification,
) {
  var moved = Map<Cause, Int>(), stayed = Map<Cause, Int>(), all_stayed = 0
  for flow in pool.flows {
    add_upward(edit moved, new_list, flow.new_cause, flow.cases - flow.stayed)
    add_upward(edit stayed, new_list, flow.new_cause, flow.stayed)
    all_stayed += flow.stayed
  }

  var succeeded = Map<Cause, Int>(), without_successor = 0, deaths = 0
  for source in sources {
    deaths += source.deaths
    if source.successor is some(successor) {
      add_upward(edit succeeded, new_list, successor, source.deaths)
    } else {
      without_successor += source.deaths
    }
  }

  for row in Set.of(moved.keys() + stayed.keys() + succeeded.keys()) {
    stayed_here = stayed.get(row) else 0
    to_successors = succeeded.get(row) else 0
    groups = [
      Group { pairs: moved.get(row) else 0, value: deaths },
      Group { pairs: stayed_here, value: to_successors + without_successor },
      Group { pairs: all_stayed - stayed_here, value: to_successors },
    ]
    totals[row] += pool_variance(groups, pool.cases, deaths)
  }
}

// Adds a count to a cause, and to each heading above it.
fn add_upward(edit totals: Map<Cause, Int>, list: Classification, cause: Cause, count: Int) {
  if count == 0 { return }
  var next: Cause? = cause
  while next is some(row) {
    totals.get_or_insert(row, 0) += count
    next = list.categories[row].parent
  }
}

// The pairs that aren't in any of the groups have the value 0.
fn pool_variance(groups: [Group; 3], pairs: Size, deaths: Int) -> Variance {
  var sum = i128(0), squares = i128(0)
  for group in groups {
    sum += i128(group.pairs) * group.value
    squares += i128(group.pairs) * group.value * group.value
  }

  // The values' mean is the row's exact share, and a pool that gives it none is left out.
  if sum == 0 { return 0 }

  // The two made-up values are 0 and all the deaths.
  count = i128(pairs) + 2
  sum += deaths
  squares += i128(deaths) * deaths
  (count * squares - sum * sum).mul_div(variance_unit, count * count * count, :floor)
    else panic("a variance is less than the square of a year's deaths")
}
