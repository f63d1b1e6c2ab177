// Restates a year's deaths under the new list.
import decimal
import ./bridge { Bridge, Pool }
import ./classification { Cause, Classification }
import ./rounding { parts_per_death, round_to_deaths }

part proofs/restate

// `deaths` has a count for each new category. `unsupported` is those that couldn't be restated.
pub data Restated { deaths: List<Int>, unsupported: Int }

// The claims have their own unit, so that coarser arithmetic in the code can't loosen them.
const billion = 1_000_000_000

// The deaths of the old categories that take their proportions from this pool.
spec fn deaths_in(measured: Bridge, deaths: [Size], pool: Int) -> Int {
  range_list(0, deaths.size).sum(cause => {
    if measured.pool_of.get(cause) is some(some(at)) and at == pool { deaths[cause] } else { 0 }
  })
}

// A new cause's exact share of a pool's deaths, in billionths, rounded down and up.
spec fn share_below(pool: Pool, deaths: Int, to: Int) -> Int {
  (deaths * billion * pool.cases_to(to)).floor_div(max(pool.cases, 1))
}

spec fn share_above(pool: Pool, deaths: Int, to: Int) -> Int {
  (deaths * billion * pool.cases_to(to)).ceil_div(max(pool.cases, 1))
}

// A new cause's share of all the pools' deaths is between these, which are at most a billionth
// apart for each flow into it.
spec fn least_due(measured: Bridge, deaths: [Size], to: Int) -> Int {
  range_list(0, measured.pools.size)
    .sum(at => share_below(measured.pools[at], deaths_in(measured, deaths, at), to))
}

spec fn most_due(measured: Bridge, deaths: [Size], to: Int) -> Int {
  range_list(0, measured.pools.size)
    .sum(at => share_above(measured.pools[at], deaths_in(measured, deaths, at), to))
}

// Whether a count is less than one death from a cause's share.
spec fn is_fair(measured: Bridge, deaths: [Size], to: Int, count: Int) -> Bool {
  least_due(measured, deaths, to) - billion
    < count * billion
    < most_due(measured, deaths, to) + billion
}

// The same for a heading and all that's under it, however many causes that is.
pub spec fn is_fair_within(
  measured: Bridge,
  deaths: [Size],
  new_list: Classification,
  heading: Int,
  count: Int,
) -> Bool {
  causes = range_list(0, new_list.categories.size)
  least = new_list.total_within(causes.map(to => least_due(measured, deaths, to)), heading)
  most = new_list.total_within(causes.map(to => most_due(measured, deaths, to)), heading)
  least - billion < count * billion < most + billion
}

spec fn is_reached(measured: Bridge, deaths: [Size], cause: Int) -> Bool {
  any at, pool in measured.pools {
    deaths_in(measured, deaths, at) > 0 and pool.cases_to(cause) > 0
  }
}

// `deaths` has a count for each old category.
pub fn restate(measured: Bridge, deaths: [Size], new_list: Classification) -> Restated {
  // No death is lost or invented.
  claim result.deaths.sum() + result.unsupported == deaths.sum()
  claim result.deaths.size == new_list.categories.size and result.unsupported >= 0
  claim every count in result.deaths { count >= 0 }

  // The deaths that are left out are exactly those of the unsupported categories.
  claim result.unsupported == range_list(0, deaths.size).sum(cause => {
    if measured.pool_of.get(cause) is some(some(_)) { 0 } else { deaths[cause] }
  })

  // Each cause gets its share, in the sample's proportions.
  claim every cause, count in result.deaths { is_fair(measured, deaths, cause, count) }
  claim every heading in 0..result.deaths.size {
    is_fair_within(
      measured,
      deaths,
      new_list,
      heading,
      new_list.total_within(result.deaths, heading),
    )
  }

  // No cause is given deaths unless the sample saw a flow into it from a pool that had some.
  claim every cause, count in result.deaths { count == 0 or is_reached(measured, deaths, cause) }

  var by_pool = List.filled(measured.pools.size, Size(0)), unsupported = 0
  for cause, count in deaths {
    invariant by_pool.sum() + unsupported == deaths[..cause].sum()

    if measured.pool_of[cause] is some(pool) {
      by_pool[pool] += count
    } else {
      unsupported += count
    }
  }

  // Fractions of a death are added up over all the pools, and rounded once. Rounding each pool by
  // itself would lose, every time, a cause that gets a little from each of many.
  parts = expected_parts(measured, by_pool, new_list.size())
  prove every cause, part in parts {
    least_due(measured, deaths, cause) <= part <= most_due(measured, deaths, cause)
  } by {
    due_from_pools(measured, deaths, by_pool, cause, part)
  }

  whole = round_to_deaths(new_list, parts, by_pool.sum())
  prove every heading in 0..whole.size {
    is_fair_within(measured, deaths, new_list, heading, new_list.total_within(whole, heading))
  } by {
    fair_within_from_parts(
      measured,
      deaths,
      new_list,
      parts,
      heading,
      new_list.total_within(whole, heading),
    )
  }

  Restated { deaths: whole, unsupported }
}

// Shares out each pool's deaths in its proportions, and returns what each new category gets.
fn expected_parts(measured: Bridge, by_pool: [Size], new_categories: Size) -> List<Int> {
  proved require by_pool.size == measured.pools.size
  claim result.size == new_categories and result.sum() == by_pool.sum() * billion
  claim every cause, part in result { is_due(measured.pools, by_pool, by_pool.size, cause, part) }

  var parts = List.filled(new_categories, 0)
  for at, pool in measured.pools {
    invariant parts.size == new_categories and parts.sum() == by_pool[..at].sum() * billion
    invariant every cause, part in parts { is_due(measured.pools, by_pool, at, cause, part) }

    add_shares(edit parts, pool, by_pool[at])
  }

  parts
}

fn add_shares(edit parts: List<Int>, pool: Pool, deaths: Size) {
  claim parts.size == (old parts).size and parts.sum() == (old parts).sum() + deaths * billion
  claim every cause, part in parts { is_share(pool, deaths, cause, part - (old parts)[cause]) }

  weights = pool.flows.map(flow => Int(flow.cases))
  shares =
    decimal.split_by_weights(deaths * parts_per_death, weights) else panic("a pool has cases")
  prove every index, flow in pool.flows {
    is_share(pool, deaths, flow.new_cause, shares[index])
  } by {
    bridge.flow_is_whole(pool, index)
    share_is_rounded(pool, deaths, flow.new_cause, shares[index])
  }

  for index, flow in pool.flows {
    invariant every cause, part in parts {
      if pool.flows[..index].any(each => each.new_cause == cause) {
        is_share(pool, deaths, cause, part - (old parts)[cause])
      } else {
        part == (old parts)[cause]
      }
    }

    parts[flow.new_cause] += shares[index]
  }

  prove every cause, part in parts { is_share(pool, deaths, cause, part - (old parts)[cause]) } by {
    bridge.no_flow_no_cases(pool, cause)
  }
}
