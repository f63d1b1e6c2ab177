// Restates a year's deaths under the new list.
import decimal
import ./bridge { Bridge }

const parts_per_death = 1_000_000_000

// `deaths` has a count for each new category. `unsupported` is those that couldn't be restated.
pub data Restated { deaths: List<Int>, unsupported: Int }

// `deaths` has a count for each old category.
pub fn restate(measured: Bridge, deaths: [Size], new_categories: Size) -> Restated {
  var by_pool = List.filled(measured.pools.size, Size(0)), unsupported = 0
  for cause, count in deaths {
    if measured.pool_of[cause] is some(pool) {
      by_pool[pool] += count
    } else {
      unsupported += count
    }
  }

  // Fractions of a death are added up over all the pools, and rounded once. Rounding each pool by
  // itself would lose, every time, a cause that gets a little from each of many.
  parts = expected_parts(measured, by_pool, new_categories)
  supported = by_pool.sum()
  if supported == 0 {
    return Restated { deaths: List.filled(new_categories, 0), unsupported }
  }

  whole = decimal.split_by_weights(supported, parts) else panic("every death went somewhere")
  Restated { deaths: whole, unsupported }
}

// Shares out each pool's deaths in its proportions, and returns what each new category gets.
fn expected_parts(measured: Bridge, by_pool: [Size], new_categories: Size) -> List<Int> {
  var parts = List.filled(new_categories, 0)
  for at, pool in measured.pools {
    weights = pool.flows.map(flow => Int(flow.cases))
    shares = decimal.split_by_weights(by_pool[at] * parts_per_death, weights)
      else panic("a pool has cases")
    for index, flow in pool.flows { parts[flow.new_cause] += shares[index] }
  }

  parts
}
