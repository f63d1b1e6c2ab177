// The bounds on a cause's billionths, as the pools are added one at a time.
part of restate

spec fn is_share(pool: Pool, deaths: Int, to: Int, part: Int) -> Bool {
  0 <= part
    and share_below(pool, deaths, to) <= part <= share_above(pool, deaths, to)
    and (part == 0 or (deaths > 0 and pool.cases_to(to) > 0))
}

spec fn is_due(pools: [Pool], by_pool: [Size], done: Int, to: Int, part: Int) -> Bool {
  require 0 <= done <= pools.size, by_pool.size == pools.size

  0 <= part
    and range_list(0, done).sum(at => share_below(pools[at], by_pool[at], to)) <= part
    and part <= range_list(0, done).sum(at => share_above(pools[at], by_pool[at], to))
    and (part == 0 or any at in 0..done { by_pool[at] > 0 and pools[at].cases_to(to) > 0 })
}

proof fn share_is_rounded(pool: Pool, deaths: Int, to: Int, part: Int) {
  require pool.cases >= 1, deaths >= 0, pool.cases_to(to) >= 0
  require (part - 1) * pool.cases < deaths * billion * pool.cases_to(to) < (part + 1) * pool.cases
  claim is_share(pool, deaths, to, part)
}

proof fn fair_from_parts(measured: Bridge, deaths: [Size], by_pool: [Size], to: Int, count: Int) {
  require by_pool.size == measured.pools.size
  require every at, total in by_pool { total == deaths_in(measured, deaths, at) }

  spec pools = range_list(0, by_pool.size)

  require pools.sum(at => share_below(measured.pools[at], by_pool[at], to)) - billion
    < count * billion
  require count * billion
    < pools.sum(at => share_above(measured.pools[at], by_pool[at], to)) + billion

  claim is_fair(measured, deaths, to, count)
}
