// The bounds on a cause's billionths, as the pools are added one at a time.
part of restate

spec fn PoolDeaths.weight(self, pool: Pool, to: Cause) -> Int {
  @total * pool.cases_to(to)
    - @by_successor.values().sum() * pool.stayed_at(to)
    + (@by_successor.get(to) else 0) * pool.all_stayed()
}

spec fn is_share(pool: Pool, weight: Int, part: Int) -> Bool {
  0 <= part and share_below(pool, weight) <= part <= share_above(pool, weight)
}

spec fn is_due(pools: [Pool], by_pool: [PoolDeaths], done: Int, to: Cause, part: Int) -> Bool {
  require 0 <= done <= pools.size, by_pool.size == pools.size

  0 <= part
    and range_list(0, done).sum(at => share_below(pools[at], by_pool[at].weight(pools[at], to)))
      <= part
    and part
      <= range_list(0, done).sum(at => share_above(pools[at], by_pool[at].weight(pools[at], to)))
}

proof fn due_from_pools(
  measured: Bridge,
  deaths: [Size],
  by_pool: [PoolDeaths],
  to: Cause,
  part: Int,
) {
  require by_pool.size == measured.pools.size
  require every at, each in by_pool {
    each.weight(measured.pools[at], to) == weight(measured, deaths, at, to)
  }

  require is_due(measured.pools, by_pool, by_pool.size, to, part)
  claim least_due(measured, deaths, to) <= part <= most_due(measured, deaths, to)
}

proof fn fair_within_from_parts(
  measured: Bridge,
  deaths: [Size],
  list: Classification,
  parts: [Int],
  heading: Int,
  count: Int,
) {
  require parts.size == list.categories.size
  require every to, part in parts {
    least_due(measured, deaths, to) <= part <= most_due(measured, deaths, to)
  }

  require rounding.is_rounded(count, list.total_within(parts, heading))
  claim is_fair_within(measured, deaths, list, heading, count)
}
