// Measures how old categories flow into new ones, pooling those that have too few pairs.
import ./classification { Cause, Classification }
import ./pooling { Pooling, stays_at }
import ./sheets { Pair, Sheets, both_coded }
import ./succession { Successors }

part proofs/bridge

pub type MinPairs = Int where it >= 1, "has to be at least 1"

// `stayed` is how many of the pairs have this new cause as their own old category's successor.
pub data Flow { new_cause: Cause, pairs: Size, stayed: Size }

// Old categories that share one set of proportions: `head`, and any thin ones that were merged into
// it. The flows are in the new list's order, so the order of the sheets can't decide a tie.
pub type Pool { pub readonly head: Cause, pub readonly pairs: Size, pub readonly flows: List<Flow> }
  claim @pairs == @flows.sum(flow => flow.pairs)
  claim every flow in @flows { flow.pairs > 0 and flow.stayed <= flow.pairs }
  claim every i in 0..@flows.size {
    every j in 0..i { @flows[j].new_cause < @flows[i].new_cause }
  }

spec fn pairs_to(flows: [Flow], new_cause: Int) -> Int {
  flows.sum(flow => if flow.new_cause == new_cause { flow.pairs } else { 0 })
}

spec fn stayed_at(flows: [Flow], new_cause: Int) -> Int {
  flows.sum(flow => if flow.new_cause == new_cause { flow.stayed } else { 0 })
}

// How many of a pool's pairs the new team coded to this cause.
pub spec fn Pool.pairs_to(self, new_cause: Int) -> Int { pairs_to(@flows, new_cause) }

// How many of those stayed.
pub spec fn Pool.stayed_at(self, new_cause: Int) -> Int { stayed_at(@flows, new_cause) }

// How many of a pool's pairs stayed, at any cause.
pub spec fn Pool.all_stayed(self) -> Int { @flows.sum(flow => flow.stayed) }

// A flow has all of its pool's pairs for its new cause, and a cause with no flow has none.
pub proof fn flow_is_whole(pool: Pool, at: Int) {
  require 0 <= at < pool.flows.size
  claim pool.pairs_to(pool.flows[at].new_cause) == pool.flows[at].pairs
  claim pool.stayed_at(pool.flows[at].new_cause) == pool.flows[at].stayed
}

pub proof fn no_flow_no_pairs(pool: Pool, to: Int) {
  claim pool.flows.any(flow => flow.new_cause == to)
    or (pool.pairs_to(to) == 0 and pool.stayed_at(to) == 0)
}

// If no pair stayed at any other cause, those at this one are all that did.
pub proof fn stayed_at_one(pool: Pool, to: Cause) {
  require every other: Cause { other == to or pool.stayed_at(other) == 0 }
  claim pool.all_stayed() == pool.stayed_at(to)

  prove every at, flow in pool.flows { flow.new_cause == to or flow.stayed == 0 } by {
    flow_is_whole(pool, at)
  }
}

// What an old category's proportions rest on, from the strongest to the weakest.
pub type Support = own | pooled | unsupported

// A category stands alone if it has all its pool's pairs.
pub fn Support.in_pool(own_pairs: Int, pool_pairs: Int) -> Support {
  if own_pairs == pool_pairs { :own } else { :pooled }
}

pub type Bridge {
  pub readonly min_pairs: MinPairs,
  pub readonly successors: Successors,
  pub readonly pools: List<Pool>,
  // For each old category, the new cause of each of its own pairs.
  pub readonly seen: List<List<Cause>>,
  // For each old category, its position in `pools`, or none if it's unsupported.
  pub readonly pool_of: List<Size?>,
}
  // No proportion rests on too few pairs.
  claim every pool in @pools { pool.pairs >= @min_pairs }

spec fn heads_a_pool(pools: [Pool], pool_of: [Size?], cause: Int) -> Bool {
  pool_of.get(cause) is some(some(at)) and at < pools.size and pools[at].head == cause
}

pub spec fn follows(pools: [Pool], pool_of: [Size?], rule: Pooling) -> Bool {
  every cause, position in pool_of {
    if position is some(at) {
      at < pools.size and rule.head(cause) == pools[at].head
    } else {
      rule.head(cause) is none
    }
  }
}

pub spec fn is_as_paired(pool: Pool, rule: Pooling) -> Bool {
  pool.pairs == rule.gathered(pool.head) and every to: Cause {
    pool.pairs_to(to) == rule.flow(pool.head, to)
      and pool.stayed_at(to) == rule.stayed(pool.head, to)
  }
}

// Of this many categories at the start of the list, those that head a pool.
spec fn heads(rule: Pooling, categories: Int) -> [Int] {
  range_list(0, categories).filter(cause => rule.gathered(cause) >= rule.min_pairs)
}

pub fn measure(
  old_list: Classification,
  successors: Successors,
  pairs: Map<Text, Pair>,
  min_pairs: MinPairs,
) -> Bridge {
  spec rule = Pooling { list: old_list, successors, pairs: pairs.values(), min_pairs }
  claim result.min_pairs == min_pairs and result.successors == successors

  // Each category is in the pool that the rule gives it, and unsupported only if it gives none.
  claim follows(result.pools, result.pool_of, rule)

  // The pools are in the old list's order.
  claim result.pools.map(pool => pool.head) == heads(rule, old_list.categories.size)

  // A pool's flow to a new cause is the number of its categories' pairs that have that new cause.
  // Those that stayed are the ones whose old cause has it as its successor.
  claim every pool in result.pools { is_as_paired(pool, rule) }

  // A category's own pairs are those that have it as their old cause, and no pool makes any up.
  claim every cause, new_causes in result.seen {
    new_causes.size == pairs.values().count(pair => pair.old_cause == cause)
  }

  claim every cause, new_causes in result.seen {
    every to: Cause {
      new_causes.has(to)
        == pairs.values().any(pair => pair.old_cause == cause and pair.new_cause == to)
    }
  }

  claim every pair in pairs.values() { pair.old_cause < result.seen.size }
  claim result.pools.sum(pool => pool.pairs) <= pairs.size

  // A category that has enough pairs is never merged into another, or left unsupported.
  claim result.seen.size == old_list.categories.size and result.pool_of.size == result.seen.size
  claim every cause, new_causes in result.seen {
    if new_causes.size >= min_pairs { heads_a_pool(result.pools, result.pool_of, cause) }
  }

  var own = List.filled(old_list.size(), List<Pair>())
  sample = pairs.values()
  for at, pair in sample {
    invariant own.sum(group => group.size) == at
    invariant every cause, group in own {
      group == sample[..at].filter(each => each.old_cause == cause)
    }

    own[pair.old_cause].push(pair)
  }

  seen = own.map(group => group.map(pair => pair.new_cause))
  held = merge_thin(old_list, own, min_pairs, proof_only(rule))
  var pools = List<Pool>(), pool_of = List<Size?>()
  for cause, category in old_list.categories {
    invariant pool_of.size == cause
    invariant pools.sum(pool => pool.pairs) <= held[..cause].sum(group => group.size)

    if held[cause].size >= min_pairs {
      pool_of.push(pools.size)
      pools.push(Pool(cause, held[cause], successors))
    } else {
      pool_of.push(if category.parent is some(parent) { pool_of[parent] } else { none })
    }
  }

  Bridge { min_pairs, successors, pools, seen, pool_of }
}

// The pool behind an old category's proportion for a new cause, its pairs that went there, those of
// them that stayed, and all its pairs.
spec fn Bridge.proportion(self, old_cause: Cause, new_cause: Cause) -> (Cause, Int, Int, Int)? {
  at = try (@pool_of.get(old_cause) else none)
  pool = try @pools.get(at)
  (pool.head, pool.pairs_to(new_cause), pool.stayed_at(new_cause), pool.pairs)
}

// Take two samples that agree on the sheets that both teams coded. Whatever other sheets either
// has, and in whatever order, every category gets the same pool and the same proportions from both.
pub proof fn unpaired_sheets_change_no_proportion(
  old_list: Classification,
  successors: Successors,
  min_pairs: MinPairs,
  one: (Sheets, Sheets),
  other: (Sheets, Sheets),
  old_cause: Cause,
  new_cause: Cause,
) {
  require every id: Text {
    both_coded(one.0, one.1, id) == both_coded(other.0, other.1, id)
  }

  claim if sheets.pair(one.0, one.1) returns first
      and sheets.pair(other.0, other.1) returns second
      and measure(old_list, successors, first.pairs, min_pairs) returns a
      and measure(old_list, successors, second.pairs, min_pairs) returns b {
    a.proportion(old_cause, new_cause) == b.proportion(old_cause, new_cause)
  }

  if sheets.pair(one.0, one.1) returns first and sheets.pair(other.0, other.1) returns second {
    permutation_of_equal_maps(first.pairs, second.pairs)
    rule = Pooling { list: old_list, successors, pairs: first.pairs.values(), min_pairs }
    reordered = Pooling { list: old_list, successors, pairs: second.pairs.values(), min_pairs }
    pooling.order_is_ignored(rule, reordered, old_cause, new_cause)
    if rule.head(old_cause) is some(head) {
      pooling.order_is_ignored(rule, reordered, head, new_cause)
    }
  }
}

// The same pairs, in any order, give the very same lists of pools.
pub proof fn same_pairs_same_pools(
  old_list: Classification,
  successors: Successors,
  min_pairs: MinPairs,
  first: Map<Text, Pair>,
  second: Map<Text, Pair>,
) {
  require first == second
  claim if measure(old_list, successors, first, min_pairs) returns a
      and measure(old_list, successors, second, min_pairs) returns b {
    identical(a.pools, b.pools) and a.pool_of == b.pool_of
  }

  if measure(old_list, successors, first, min_pairs) returns a
      and measure(old_list, successors, second, min_pairs) returns b {
    permutation_of_equal_maps(first, second)
    rule = Pooling { list: old_list, successors, pairs: first.values(), min_pairs }
    reordered = Pooling { list: old_list, successors, pairs: second.values(), min_pairs }
    heads_alike(rule, reordered, old_list.categories.size)
    prove every at, pool in a.pools { identical(pool, b.pools[at]) } by {
      pools_alike(rule, reordered, pool, b.pools[at])
    }

    prove every cause, position in a.pool_of { position == b.pool_of[cause] } by {
      pooling.order_is_ignored(rule, reordered, cause, 0)
    }
  }
}

// Moves each thin category's pairs to its parent. Children come later in the list, so going
// backward lets a parent gather all of its children's pairs before it's judged itself.
fn merge_thin(
  old_list: Classification,
  take held: List<List<Pair>>,
  min_pairs: MinPairs,
  rule: ProofOnly<Pooling>,
) -> List<List<Pair>> {
  proved require identical(rule.list, old_list) and rule.min_pairs == min_pairs
  proved require held.size == old_list.categories.size and holds(rule, held.size, held)
  claim is_merged(rule, result)

  // No pair is lost or counted twice, and a category that has enough keeps them.
  claim result.size == (old held).size
  claim result.sum(pairs => pairs.size) == (old held).sum(pairs => pairs.size)
  claim every cause, pairs in old held {
    if pairs.size >= min_pairs { result[cause].size >= min_pairs }
  }

  for cause, category in reverse old_list.categories {
    invariant holds(rule, cause, held)

    proof is_judged_on_all(rule, cause, held)
    if held[cause].size < min_pairs and category.parent is some(parent) {
      moved = replace(edit held[cause], [])
      held[parent].append(moved)
    }

    proof step_moves_all(rule, cause)
  }

  proof all_is_gathered(rule, held)
  held
}

fn Pool.new(head: Cause, pairs: [Pair], successors: Successors) -> Pool {
  claim result.head == head and result.pairs == pairs.size
  claim every to: Cause {
    result.pairs_to(to) == pairs.count(pair => pair.new_cause == to)
      and result.stayed_at(to) == pairs.count(pair => stays_at(successors, pair, to))
  }

  var flows = List<Flow>()
  sorted = pairs.sorted_by(pair => pair.new_cause)
  for at, pair in sorted {
    invariant every to: Cause {
      pairs_to(flows, to) == sorted[..at].count(each => each.new_cause == to)
        and stayed_at(flows, to) == sorted[..at].count(each => stays_at(successors, each, to))
    }

    invariant if at == 0 {
      flows.size == 0
    } else {
      flows.size > 0 and flows[flows.size - 1].new_cause == sorted[at - 1].new_cause
    }

    stayed = if successors[pair.old_cause] == pair.new_cause { 1 } else { 0 }
    if flows.size > 0 and flows[flows.size - 1].new_cause == pair.new_cause {
      flows[flows.size - 1].pairs += 1
      flows[flows.size - 1].stayed += stayed
    } else {
      flows.push(Flow { new_cause: pair.new_cause, pairs: 1, stayed })
    }
  }

  Pool { head, pairs: pairs.size, flows }
}

pub fn Bridge.pool(self, old_cause: Cause) -> read Pool? { @pools[try @pool_of[old_cause]] }

pub fn Bridge.support(self, old_cause: Cause) -> Support {
  pool = @pool(old_cause) else return :unsupported
  Support.in_pool(@seen[old_cause].size, pool.pairs)
}

pub spec fn Bridge.members_of(self, at: Int) -> [Int] {
  range_list(0, @pool_of.size).filter(cause => @pool_of[cause] is some(found) and found == at)
}

// For each pool, lists the old categories that are in it.
pub fn Bridge.members(self) -> List<List<Cause>> {
  claim result.size == @pools.size
  claim every at, members in result { members == @members_of(at) }

  var members = List.filled(@pools.size, List<Cause>())
  for cause, position in @pool_of {
    invariant every at, found in members {
      found == range_list(0, cause).filter(each => @pool_of[each] is some(pool) and pool == at)
    }

    if position is some(at) { members[at].push(cause) }
  }

  members
}
