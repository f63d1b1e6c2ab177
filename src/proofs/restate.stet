// The bounds on a cause's billionths, as the pools are added one at a time.
part of restate

spec fn is_share(pool: Pool, deaths: Int, to: Int, part: Int) -> Bool {
  0 <= part
    and share_below(pool, deaths, to) <= part <= share_above(pool, deaths, to)
    and (part == 0 or (deaths > 0 and pool.cases_to(to) > 0))
}

spec fn is_due(pools: [Pool], by_pool: [Size], done: Int, to: Int, part: Int) -> Bool {
  require 0 <= done <= pools.size, by_pool.size == pools.size

  0 <= part
    and range_list(0, done).sum(at => share_below(pools[at], by_pool[at], to)) <= part
    and part <= range_list(0, done).sum(at => share_above(pools[at], by_pool[at], to))
    and (part == 0 or any at in 0..done { by_pool[at] > 0 and pools[at].cases_to(to) > 0 })
}

proof fn share_is_rounded(pool: Pool, deaths: Int, to: Int, part: Int) {
  require pool.cases >= 1, deaths >= 0, pool.cases_to(to) >= 0
  require (part - 1) * pool.cases < deaths * billion * pool.cases_to(to) < (part + 1) * pool.cases
  claim is_share(pool, deaths, to, part)
}

proof fn due_from_pools(measured: Bridge, deaths: [Size], by_pool: [Size], to: Int, part: Int) {
  require by_pool.size == measured.pools.size
  require every at, total in by_pool { total == deaths_in(measured, deaths, at) }
  require is_due(measured.pools, by_pool, by_pool.size, to, part)
  claim least_due(measured, deaths, to) <= part <= most_due(measured, deaths, to)
}

proof fn fair_within_from_parts(
  measured: Bridge,
  deaths: [Size],
  list: Classification,
  parts: [Int],
  heading: Int,
  count: Int,
) {
  require parts.size == list.categories.size
  require every to, part in parts {
    least_due(measured, deaths, to) <= part <= most_due(measured, deaths, to)
  }

  require rounding.is_rounded(count, list.total_within(parts, heading))
  claim is_fair_within(measured, deaths, list, heading, count)
}
