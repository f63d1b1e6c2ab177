// The bounds on a cause's billionths, as the pools are added one at a time.
part of restate

spec fn PoolDeaths.weight(self, pool: Pool, to: Cause) -> Int {
  @total * pool.pairs_to(to)
    - @by_successor.values().sum() * pool.stayed_at(to)
    + (@by_successor.get(to) else 0) * pool.all_stayed()
}

spec fn is_share(pool: Pool, weight: Int, part: Int) -> Bool {
  0 <= part and share_below(pool, weight) <= part <= share_above(pool, weight)
}

spec fn is_due(pools: [Pool], by_pool: [PoolDeaths], done: Int, to: Cause, part: Int) -> Bool {
  require 0 <= done <= pools.size, by_pool.size == pools.size

  0 <= part
    and range_list(0, done).sum(at => share_below(pools[at], by_pool[at].weight(pools[at], to)))
      <= part
    and part
      <= range_list(0, done).sum(at => share_above(pools[at], by_pool[at].weight(pools[at], to)))
}

proof fn share_is_rounded(pool: Pool, deaths: Int, weight: Int, part: Int) {
  require pool.pairs >= 1, deaths >= 1, weight >= 0
  require (part - 1) * (deaths * pool.pairs)
    < deaths * billion * weight
    < (part + 1) * (deaths * pool.pairs)
  claim is_share(pool, weight, part)

  prove (part - 1) * pool.pairs < billion * weight < (part + 1) * pool.pairs
}

proof fn no_deaths_no_weight(deaths: PoolDeaths, pool: Pool) {
  claim every to: Cause { deaths.total > 0 or deaths.weight(pool, to) == 0 }
}

proof fn unreached_is_due_nothing(measured: Bridge, deaths: [Size], to: Cause) {
  claim is_reached(measured, deaths, to) or most_due(measured, deaths, to) == 0

  if not is_reached(measured, deaths, to) {
    prove every at, pool in measured.pools { weight(measured, deaths, at, to) == 0 } by {
      prove every cause in 0..deaths.size { weight_from(measured, deaths, at, cause, to) == 0 }
    }
  }
}

proof fn kept_is_due(measured: Bridge, deaths: [Size], to: Cause) {
  claim least_due(measured, deaths, to) >= kept(measured, deaths, to) * billion

  prove every at, pool in measured.pools {
    share_below(pool, weight(measured, deaths, at, to))
      >= range_list(0, deaths.size).sum(cause => kept_from(measured, deaths, at, cause, to))
        * billion
  } by {
    kept_in_pool_is_due(measured, deaths, at, to)
  }
}

proof fn kept_in_pool_is_due(measured: Bridge, deaths: [Size], at: Int, to: Cause) {
  require 0 <= at < measured.pools.size

  spec pool = measured.pools[at]
  spec causes = range_list(0, deaths.size)
  claim share_below(pool, weight(measured, deaths, at, to))
    >= causes.sum(cause => kept_from(measured, deaths, at, cause, to)) * billion

  sum_le(
    causes,
    cause => pool.pairs * kept_from(measured, deaths, at, cause, to),
    cause => weight_from(measured, deaths, at, cause, to),
  )
  sum_scaled(
    causes,
    pool.pairs,
    cause => kept_from(measured, deaths, at, cause, to),
    cause => pool.pairs * kept_from(measured, deaths, at, cause, to),
  )
}

proof fn due_from_pools(
  measured: Bridge,
  deaths: [Size],
  by_pool: [PoolDeaths],
  to: Cause,
  part: Int,
) {
  require by_pool.size == measured.pools.size
  require every at, each in by_pool {
    each.weight(measured.pools[at], to) == weight(measured, deaths, at, to)
  }

  require is_due(measured.pools, by_pool, by_pool.size, to, part)
  claim least_due(measured, deaths, to) <= part <= most_due(measured, deaths, to)
}

proof fn fair_within_from_parts(
  measured: Bridge,
  deaths: [Size],
  list: Classification,
  parts: [Int],
  heading: Int,
  count: Int,
) {
  require parts.size == list.categories.size
  require every to, part in parts {
    least_due(measured, deaths, to) <= part <= most_due(measured, deaths, to)
  }

  require rounding.is_rounded(count, list.total_within(parts, heading))
  claim is_fair_within(measured, deaths, list, heading, count)
}
