// Restates a year's deaths under the new list.
import decimal
import ./bridge { Bridge, MinPairs, Pool }
import ./classification { Cause, Classification }
import ./pooling { Pooling }
import ./rounding { parts_per_death, round_to_deaths }
import ./sheets { Pair }
import ./succession { Successors }

part proofs/restate

// `deaths` has a count for each new category. `unsupported` is those that couldn't be restated.
pub data Restated { deaths: List<Int>, unsupported: Int }

pub fn Restated.total(self) -> Int { @deaths.sum() + @unsupported }

// The claims have their own unit, so that coarser arithmetic in the code can't loosen them.
const billion = 1_000_000_000

// A category's proportion for a new cause is this over all its pool's pairs. If it has a successor,
// the pool lends it only its rate of recoding. If not, it takes the pool's plain mix.
spec fn pairs_for(pool: Pool, successor: Cause?, to: Int) -> Int {
  own = successor else return pool.pairs_to(to)
  moved = pool.pairs_to(to) - pool.stayed_at(to)
  if to == own { moved + pool.all_stayed() } else { moved }
}

spec fn is_in_pool(measured: Bridge, cause: Int, at: Int) -> Bool {
  measured.pool_of.get(cause) is some(some(found)) and found == at
}

spec fn successor_of(measured: Bridge, cause: Int) -> Cause? {
  measured.successors.get(cause) else none
}

// A new cause's exact share of an old category's deaths, if that's in the pool at this position, is
// this over all the pool's pairs.
spec fn weight_from(measured: Bridge, deaths: [Size], at: Int, cause: Int, to: Int) -> Int {
  if is_in_pool(measured, cause, at)
      and measured.pools.get(at) is some(pool)
      and deaths.get(cause) is some(count) {
    count * pairs_for(pool, successor_of(measured, cause), to)
  } else {
    0
  }
}

// The same for all the deaths in that pool.
spec fn weight(measured: Bridge, deaths: [Size], at: Int, to: Int) -> Int {
  range_list(0, deaths.size).sum(cause => weight_from(measured, deaths, at, cause, to))
}

// That share in billionths, rounded down and up.
spec fn share_below(pool: Pool, weight: Int) -> Int {
  (weight * billion).floor_div(max(pool.pairs, 1))
}

spec fn share_above(pool: Pool, weight: Int) -> Int {
  (weight * billion).ceil_div(max(pool.pairs, 1))
}

// A new cause's share of all the pools' deaths is between these, which are at most a billionth
// apart for each pool that gives it any.
spec fn least_due(measured: Bridge, deaths: [Size], to: Int) -> Int {
  range_list(0, measured.pools.size)
    .sum(at => share_below(measured.pools[at], weight(measured, deaths, at, to)))
}

spec fn most_due(measured: Bridge, deaths: [Size], to: Int) -> Int {
  range_list(0, measured.pools.size)
    .sum(at => share_above(measured.pools[at], weight(measured, deaths, at, to)))
}

// Whether a count is less than one death from a cause's share.
spec fn is_fair(measured: Bridge, deaths: [Size], to: Int, count: Int) -> Bool {
  least_due(measured, deaths, to) - billion
    < count * billion
    < most_due(measured, deaths, to) + billion
}

// The same for a heading and all that's under it, however many causes that is.
pub spec fn is_fair_within(
  measured: Bridge,
  deaths: [Size],
  new_list: Classification,
  heading: Int,
  count: Int,
) -> Bool {
  causes = range_list(0, new_list.categories.size)
  least = new_list.total_within(causes.map(to => least_due(measured, deaths, to)), heading)
  most = new_list.total_within(causes.map(to => most_due(measured, deaths, to)), heading)
  least - billion < count * billion < most + billion
}

spec fn is_reached(measured: Bridge, deaths: [Size], to: Int) -> Bool {
  any at, pool in measured.pools {
    any cause, count in deaths {
      count > 0
        and is_in_pool(measured, cause, at)
        and (pool.pairs_to(to) > 0 or successor_of(measured, cause) == to)
    }
  }
}

// An old category's deaths, if it's in this pool, every pair there stayed, and it has this
// successor.
spec fn kept_from(measured: Bridge, deaths: [Size], at: Int, cause: Int, to: Int) -> Int {
  if is_in_pool(measured, cause, at)
      and measured.pools.get(at) is some(pool)
      and pool.all_stayed() == pool.pairs
      and successor_of(measured, cause) is some(successor)
      and successor == to {
    deaths.get(cause) else 0
  } else {
    0
  }
}

spec fn kept(measured: Bridge, deaths: [Size], to: Int) -> Int {
  range_list(0, measured.pools.size)
    .sum(at => range_list(0, deaths.size).sum(cause => kept_from(measured, deaths, at, cause, to)))
}

// A year's deaths in one pool. Those of the categories that have a successor are also listed by it.
type PoolDeaths { total: Size, by_successor: Map<Cause, Size> }
  claim @by_successor.values().sum() <= @total

// `deaths` has a count for each old category.
pub fn restate(measured: Bridge, deaths: [Size], new_list: Classification) -> Restated {
  // No death is lost or invented.
  claim result.deaths.sum() + result.unsupported == deaths.sum()
  claim result.deaths.size == new_list.categories.size and result.unsupported >= 0
  claim every count in result.deaths { count >= 0 }

  // The deaths that are left out are exactly those of the unsupported categories.
  claim result.unsupported == range_list(0, deaths.size).sum(cause => {
    if measured.pool_of.get(cause) is some(some(_)) { 0 } else { deaths[cause] }
  })

  // Each cause gets its share, in the sample's proportions.
  claim every cause, count in result.deaths { is_fair(measured, deaths, cause, count) }
  claim every heading in 0..result.deaths.size {
    is_fair_within(
      measured,
      deaths,
      new_list,
      heading,
      new_list.total_within(result.deaths, heading),
    )
  }

  // Pooling invents no recoding. If every pair in a pool stayed, its categories' successors get all
  // their deaths, whatever the sample's mix.
  claim every cause, count in result.deaths { count >= kept(measured, deaths, cause) }

  // No cause is given deaths unless it's the successor of a category that had some, or the sample
  // saw a flow into it from such a category's pool.
  claim every cause, count in result.deaths { count == 0 or is_reached(measured, deaths, cause) }

  var by_pool = List.filled(measured.pools.size, PoolDeaths { total: 0, by_successor: Map() })
  var unsupported = 0
  for cause, count in deaths {
    invariant by_pool.sum(each => each.total) + unsupported == deaths[..cause].sum()
    invariant by_pool.size == measured.pools.size
    invariant every at, each in by_pool {
      every to: Cause {
        each.weight(measured.pools[at], to)
          == range_list(0, cause).sum(done => weight_from(measured, deaths, at, done, to))
      }
    }

    if measured.pool_of[cause] is some(pool) {
      by_pool[pool].add(count, measured.successors[cause])
    } else {
      unsupported += count
    }
  }

  // Fractions of a death are added up over all the pools, and rounded once. Rounding each pool by
  // itself would lose, every time, a cause that gets a little from each of many.
  parts = expected_parts(measured, by_pool, new_list.size())
  prove every cause, part in parts {
    least_due(measured, deaths, cause) <= part <= most_due(measured, deaths, cause)
  } by {
    due_from_pools(measured, deaths, by_pool, cause, part)
  }

  whole = round_to_deaths(new_list, parts, by_pool.sum(each => each.total))
  prove every heading in 0..whole.size {
    is_fair_within(measured, deaths, new_list, heading, new_list.total_within(whole, heading))
  } by {
    fair_within_from_parts(
      measured,
      deaths,
      new_list,
      parts,
      heading,
      new_list.total_within(whole, heading),
    )
  }

  prove every cause, count in whole { count == 0 or is_reached(measured, deaths, cause) } by {
    unreached_is_due_nothing(measured, deaths, cause)
  }

  prove every cause, count in whole { count >= kept(measured, deaths, cause) } by {
    kept_is_due(measured, deaths, cause)
  }

  Restated { deaths: whole, unsupported }
}

// A category that stands alone is shared out in the mix of its own pairs, whatever its successor.
pub proof fn own_shares_are_plain(
  old_list: Classification,
  successors: Successors,
  pairs: Map<Text, Pair>,
  min_pairs: MinPairs,
  cause: Cause,
  to: Cause,
) {
  claim if bridge.measure(old_list, successors, pairs, min_pairs) returns measured
      and measured.pool_of.get(cause) is some(some(at))
      and measured.pools.get(at) is some(pool)
      and pool.pairs == pairs.values().count(pair => pair.old_cause == cause) {
    pairs_for(pool, successor_of(measured, cause), to)
      == pairs.values().count(pair => pair.old_cause == cause and pair.new_cause == to)
  }

  if bridge.measure(old_list, successors, pairs, min_pairs) returns measured
      and measured.pool_of.get(cause) is some(some(at))
      and measured.pools.get(at) is some(pool)
      and pool.pairs == pairs.values().count(pair => pair.old_cause == cause) {
    rule = Pooling { list: old_list, successors, pairs: pairs.values(), min_pairs }
    pooling.alone_has_own_flows(rule, cause, pool.head, to)
    if successor_of(measured, cause) is some(successor) {
      prove every other: Cause { other == successor or pool.stayed_at(other) == 0 } by {
        pooling.alone_has_own_flows(rule, cause, pool.head, other)
      }

      bridge.stayed_at_one(pool, successor)
    }
  }
}

fn PoolDeaths.add(edit self, count: Size, successor: Cause?) {
  claim @total == old @total + count
  claim every pool: Pool {
    every to: Cause {
      @weight(pool, to) == (old self).weight(pool, to) + count * pairs_for(pool, successor, to)
    }
  }

  @total += count
  if successor is some(cause) { @by_successor.get_or_insert(cause, 0) += count }
  prove @by_successor.values().sum()
    == (old @by_successor).values().sum() + if successor is none { 0 } else { count }
  prove every to: Cause {
    (@by_successor.get(to) else 0)
      == ((old @by_successor).get(to) else 0) + if successor == to { count } else { 0 }
  }
}

// Shares out each pool's deaths in its proportions, and returns what each new category gets.
fn expected_parts(measured: Bridge, by_pool: [PoolDeaths], new_categories: Size) -> List<Int> {
  proved require by_pool.size == measured.pools.size
  claim result.size == new_categories and result.sum() == by_pool.sum(each => each.total) * billion
  claim every cause, part in result { is_due(measured.pools, by_pool, by_pool.size, cause, part) }

  var parts = List.filled(new_categories, 0)
  for at, pool in measured.pools {
    invariant parts.size == new_categories
      and parts.sum() == by_pool[..at].sum(each => each.total) * billion
    invariant every cause, part in parts { is_due(measured.pools, by_pool, at, cause, part) }

    proof no_deaths_no_weight(by_pool[at], pool)
    if by_pool[at].total > 0 { add_shares(edit parts, pool, by_pool[at]) }
  }

  parts
}

fn add_shares(edit parts: List<Int>, pool: Pool, deaths: PoolDeaths) {
  claim parts.size == (old parts).size and parts.sum() == (old parts).sum() + deaths.total * billion
  claim every cause, part in parts {
    is_share(pool, deaths.weight(pool, cause), part - (old parts)[cause])
  }

  // In the new list's order, since a tie goes to the first.
  weights = deaths.weights(pool).entry_list().sorted_by(entry => entry.key)
  shares = decimal.split_by_weights(
    deaths.total * parts_per_death,
    weights.map(entry => entry.value),
  ) else panic("the pool has pairs and deaths")
  prove weights.map(entry => entry.value).sum() == deaths.total * pool.pairs
  prove every entry in weights { entry.value == deaths.weight(pool, entry.key) }
  prove every index, entry in weights { is_share(pool, entry.value, shares[index]) } by {
    share_is_rounded(pool, deaths.total, entry.value, shares[index])
  }

  prove every i in 0..weights.size {
    every j in 0..i { weights[j].key != weights[i].key }
  }

  prove every to: Cause {
    weights.any(entry => entry.key == to) or deaths.weight(pool, to) == 0
  }

  for index, entry in weights {
    invariant every cause, part in parts {
      if weights[..index].any(each => each.key == cause) {
        is_share(pool, deaths.weight(pool, cause), part - (old parts)[cause])
      } else {
        part == (old parts)[cause]
      }
    }

    parts[entry.key] += shares[index]
  }
}

// Returns each new cause's share of these deaths, times the pool's pairs so that it's whole.
fn PoolDeaths.weights(self, pool: Pool) -> Map<Cause, Int> {
  claim every to: Cause { (result.get(to) else 0) == @weight(pool, to) }
  claim result.values().sum() == @total * pool.pairs

  // Deaths that have a successor don't follow the pairs that stayed, but stay at their rate.
  with_successor = @by_successor.values().sum()
  stayed = pool.flows.sum(flow => flow.stayed)
  var weights = Map<Cause, Int>()
  for at, flow in pool.flows {
    invariant every to: Cause {
      weights.has(to) == pool.flows[..at].any(done => done.new_cause == to)
    }

    invariant every to, weight in weights {
      weight == @total * pool.pairs_to(to) - with_successor * pool.stayed_at(to)
    }

    invariant weights.values().sum()
      == @total * pool.flows[..at].sum(done => done.pairs)
        - with_successor * pool.flows[..at].sum(done => done.stayed)

    proof bridge.flow_is_whole(pool, at)
    weights[flow.new_cause] = @total * flow.pairs - with_successor * flow.stayed
  }

  prove every to: Cause {
    (weights.get(to) else 0) == @total * pool.pairs_to(to) - with_successor * pool.stayed_at(to)
  } by {
    bridge.no_flow_no_pairs(pool, to)
  }

  spec start = weights
  for successor, count in @by_successor {
    invariant every to: Cause {
      (weights.get(to) else 0)
        == (start.get(to) else 0)
          + if _rest.has(to) { 0 } else { (@by_successor.get(to) else 0) * stayed }
    }

    invariant weights.values().sum() + _rest.entry_list().sum(entry => entry.value) * stayed
      == @total * pool.pairs

    weights.get_or_insert(successor, 0) += count * stayed
  }

  weights
}
