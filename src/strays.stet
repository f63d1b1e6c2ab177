// Leaves out the pairs of flows so rare that they may be a coder's slip, and measures the rest.
import ./bridge { Bridge, MinPairs, Pool }
import ./classification { Cause, Classification }
import ./pooling { Pooling, is_near, stays_at }
import ./sheets { Pair }
import ./succession { Succession }

pub type MinFlow = Int where it >= 1, "has to be at least 1"

pub data Sifted {
  measured: Bridge,       // From the pairs that remain.
  left_out: Size?,        // How many pairs were strays, or none if they weren't looked for.
  all_pairs: List<Size>,  // For each old category, how many pairs it has, with its strays.
  thinned: Set<Cause>,    // The categories that would head a pool, but for losing strays.
}

// For each pool, how many pairs its categories have, with their strays.
pub fn Sifted.all_pool_pairs(self) -> List<Int> {
  var totals = List.filled(@measured.pools.size, 0)
  for cause, pairs in @all_pairs {
    if @measured.pool_of[cause] is some(at) { totals[at] += pairs }
  }

  totals
}

// The pairs that remain are pooled afresh, since a pool may have too few without its strays.
pub fn sift(
  old_list: Classification,
  was: Succession,
  pairs: Map<Text, Pair>,
  min_pairs: MinPairs,
  min_flow: MinFlow,
) -> Sifted {
  spec rule = Pooling {
    list: old_list,
    successors: was.successors,
    pairs: pairs.values(),
    min_pairs,
  }

  // With a minimum of 1, the whole sample is measured, and there's nothing to report.
  claim if min_flow == 1 {
    identical(result.measured, bridge.measure(old_list, was.successors, pairs, min_pairs))
      and result.left_out is none
      and result.thinned.size == 0
  }

  // Otherwise the pairs that remain are, and the strays are counted.
  claim if min_flow > 1
      and bridge.measure(old_list, was.successors, pairs, min_pairs) returns first
      and without_strays(first, was, pairs, min_flow) returns rest {
    identical(result.measured, bridge.measure(old_list, was.successors, rest, min_pairs))
      and result.left_out is some(count)
      and count == pairs.size - rest.size
      and count == pairs.values().count(pair => rule.is_stray(was, pair, min_flow))
  }

  // However many strays there are, no proportion rests on too few pairs.
  claim every pool in result.measured.pools { pool.pairs >= min_pairs }

  claim result.measured.successors == was.successors
  claim result.all_pairs.size == old_list.categories.size
  claim every cause, count in result.all_pairs {
    count == pairs.values().count(pair => pair.old_cause == cause)
  }

  whole = bridge.measure(old_list, was.successors, pairs, min_pairs)
  all_pairs: List<Size> = whole.seen.map(new_causes => new_causes.size)
  if min_flow == 1 {
    return Sifted { measured: whole, left_out: none, all_pairs, thinned: Set() }
  }

  remaining = without_strays(whole, was, pairs, min_flow)
  proof strays_follow_rule(whole, was, rule, min_flow)
  measured = bridge.measure(old_list, was.successors, remaining, min_pairs)
  thinned = heads(whole).difference(heads(measured))
  Sifted { measured, left_out: pairs.size - remaining.size, all_pairs, thinned }
}

fn heads(measured: Bridge) -> Set<Cause> { Set.of(measured.pools.map(pool => pool.head)) }

// The pairs that remain are exactly those that aren't strays, with the causes that they had.
pub proof fn just_strays_are_left_out(
  old_list: Classification,
  was: Succession,
  pairs: Map<Text, Pair>,
  min_pairs: MinPairs,
  min_flow: MinFlow,
  id: Text,
) {
  spec rule = Pooling {
    list: old_list,
    successors: was.successors,
    pairs: pairs.values(),
    min_pairs,
  }

  claim if bridge.measure(old_list, was.successors, pairs, min_pairs) returns whole
      and without_strays(whole, was, pairs, min_flow) returns rest {
    if pairs.get(id) is some(pair) and not rule.is_stray(was, pair, min_flow) {
      rest.get(id) == pair
    } else {
      not rest.has(id)
    }
  }
}

// The same pairs, in any order, have the same strays, and leave the very same lists of pools.
pub proof fn same_pairs_same_pools(
  old_list: Classification,
  was: Succession,
  min_pairs: MinPairs,
  min_flow: MinFlow,
  first: Map<Text, Pair>,
  second: Map<Text, Pair>,
) {
  require first == second
  claim if sift(old_list, was, first, min_pairs, min_flow) returns a
      and sift(old_list, was, second, min_pairs, min_flow) returns b {
    identical(a.measured.pools, b.measured.pools)
      and a.measured.pool_of == b.measured.pool_of
      and a.left_out == b.left_out
  }

  bridge.same_pairs_same_pools(old_list, was.successors, min_pairs, first, second)
  if bridge.measure(old_list, was.successors, first, min_pairs) returns a
      and bridge.measure(old_list, was.successors, second, min_pairs) returns b
      and without_strays(a, was, first, min_flow) returns one
      and without_strays(b, was, second, min_flow) returns other {
    prove every id: Text { one.get(id) == other.get(id) }
    bridge.same_pairs_same_pools(old_list, was.successors, min_pairs, one, other)
  }
}

spec fn is_stray_in(whole: Bridge, was: Succession, pair: Pair, min_flow: Int) -> Bool {
  whole.pool_of.get(pair.old_cause) is some(some(at))
    and whole.pools.get(at) is some(pool)
    and not stays_at(whole.successors, pair, pair.new_cause)
    and not is_near(was, pair)
    and pool.pairs_to(pair.new_cause) - pool.stayed_at(pair.new_cause) < min_flow
}

proof fn strays_follow_rule(whole: Bridge, was: Succession, rule: Pooling, min_flow: Int) {
  require whole.successors == rule.successors, whole.pool_of.size == rule.list.categories.size
  require rule.min_pairs >= 1, every pair in rule.pairs { pair.old_cause < whole.pool_of.size }
  require bridge.follows(whole.pools, whole.pool_of, rule)
  require every pool in whole.pools { bridge.is_as_paired(pool, rule) }
  claim every pair in rule.pairs {
    is_stray_in(whole, was, pair, min_flow) == rule.is_stray(was, pair, min_flow)
  }
}

// `whole` was measured from all these pairs.
fn without_strays(
  whole: Bridge,
  was: Succession,
  pairs: Map<Text, Pair>,
  min_flow: MinFlow,
) -> Map<Text, Pair> {
  claim every id: Text {
    if pairs.get(id) is some(pair) and not is_stray_in(whole, was, pair, min_flow) {
      result.get(id) == pair
    } else {
      not result.has(id)
    }
  }

  claim pairs.size - result.size
    == pairs.values().count(pair => is_stray_in(whole, was, pair, min_flow))

  // No pair that stayed is left out.
  claim every id, pair in pairs {
    if whole.successors.get(pair.old_cause) is some(some(successor))
        and successor == pair.new_cause {
      result.has(id)
    }
  }

  // Nor is one that was coded to or under one of its category's nearest causes.
  claim every id, pair in pairs {
    if is_near(was, pair) { result.get(id) == pair }
  }

  common = whole.pools.map(pool => common_flows(pool, min_flow))
  var remaining = Map<Text, Pair>()
  for id, pair in pairs {
    invariant every key: Text {
      if pairs.get(key) is some(done)
          and not _rest.has(key)
          and not is_stray_in(whole, was, done, min_flow) {
        remaining.get(key) == done
      } else {
        not remaining.has(key)
      }
    }

    invariant remaining.size
        + _rest.entry_list().count(entry => not is_stray_in(whole, was, entry.value, min_flow))
      == pairs.size - pairs.values().count(each => is_stray_in(whole, was, each, min_flow))

    is_left_out = whole.pool_of[pair.old_cause] is some(at)
      and whole.successors[pair.old_cause] != pair.new_cause
      and not common[at].has(pair.new_cause)
      and not was.is_near(pair)
    prove is_left_out == is_stray_in(whole, was, pair, min_flow)
    if not is_left_out { remaining[id] = pair }
  }

  remaining
}

// Returns the new causes that enough of a pool's pairs moved to.
fn common_flows(pool: Pool, min_flow: MinFlow) -> Set<Cause> {
  claim every to: Cause {
    result.has(to) == (pool.pairs_to(to) - pool.stayed_at(to) >= min_flow)
  }

  var causes = Set<Cause>()
  for flow in pool.flows {
    if flow.pairs - flow.stayed >= min_flow { causes.add(flow.new_cause) }
  }

  causes
}
