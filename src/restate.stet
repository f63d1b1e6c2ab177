// Restates a year's deaths under the new list.
import decimal
import ./bridge { Bridge }

const parts_per_death = 1_000_000_000

// `deaths` has a count for each new category. `unsupported` is those that couldn't be restated.
pub data Restated { deaths: List<Int>, unsupported: Int }

spec fn is_reached(measured: Bridge, cause: Int) -> Bool {
  any pool in measured.pools {
    any flow in pool.flows { flow.new_cause == cause }
  }
}

// `deaths` has a count for each old category.
pub fn restate(measured: Bridge, deaths: [Size], new_categories: Size) -> Restated {
  // No death is lost or invented.
  claim result.deaths.sum() + result.unsupported == deaths.sum()
  claim result.deaths.size == new_categories and result.unsupported >= 0
  claim every count in result.deaths { count >= 0 }

  // The deaths that are left out are exactly those of the unsupported categories.
  claim result.unsupported == range_list(0, deaths.size).sum(cause => {
    if measured.pool_of.get(cause) is some(some(_)) { 0 } else { deaths[cause] }
  })

  // No cause is given deaths unless the sample saw some flow into it.
  claim every cause, count in result.deaths { count == 0 or is_reached(measured, cause) }

  var by_pool = List.filled(measured.pools.size, Size(0)), unsupported = 0
  for cause, count in deaths {
    invariant by_pool.sum() + unsupported == deaths[..cause].sum()

    if measured.pool_of[cause] is some(pool) {
      by_pool[pool] += count
    } else {
      unsupported += count
    }
  }

  // Fractions of a death are added up over all the pools, and rounded once. Rounding each pool by
  // itself would lose, every time, a cause that gets a little from each of many.
  parts = expected_parts(measured, by_pool, new_categories)
  supported = by_pool.sum()
  if supported == 0 {
    return Restated { deaths: List.filled(new_categories, 0), unsupported }
  }

  whole = decimal.split_by_weights(supported, parts) else panic("every death went somewhere")
  Restated { deaths: whole, unsupported }
}

// Shares out each pool's deaths in its proportions, and returns what each new category gets.
fn expected_parts(measured: Bridge, by_pool: [Size], new_categories: Size) -> List<Int> {
  claim result.size == new_categories
  claim every cause, part in result { part == 0 or is_reached(measured, cause) }

  var parts = List.filled(new_categories, 0)
  for at, pool in measured.pools {
    weights = pool.flows.map(flow => Int(flow.cases))
    shares = decimal.split_by_weights(by_pool[at] * parts_per_death, weights)
      else panic("a pool has cases")
    for index, flow in pool.flows { parts[flow.new_cause] += shares[index] }
  }

  parts
}
