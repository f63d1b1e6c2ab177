// The rules for pooling and for strays, in terms of the pairs alone. Only claims use them, and
// bridge.stet and strays.stet are proved to follow them.
import ./classification { Cause, Classification }
import ./sheets { Pair }
import ./succession { Succession }

pub spec data Pooling { list: Classification, successors: [Cause?], pairs: [Pair], min_pairs: Int }

// Whether a category's pairs count toward a heading, because all on the way up to it are thin.
pub spec fn Pooling.climbs(self, cause: Int, heading: Int) -> Bool {
  decreases (@list.categories.size - heading, 0, cause)

  if cause <= heading { return cause == heading }
  @list.parent(cause) is some(parent) and @gathered(cause) < @min_pairs and @climbs(parent, heading)
}

// A category's own pairs, and those that its thin children pass up to it.
pub spec fn Pooling.gathered(self, heading: Int) -> Int {
  decreases (@list.categories.size - heading, 1, 0)

  @pairs.count(pair => @climbs(pair.old_cause, heading))
}

// The nearest category, from this one up, that gathers enough pairs.
pub spec fn Pooling.head(self, cause: Cause) -> Cause? {
  decreases cause
  claim if result is some(head) { head <= cause }

  if @gathered(cause) >= @min_pairs { return cause }
  if @list.parent(cause) is some(parent) { @head(parent) } else { none }
}

// The pairs whose old cause is in the pool that this category heads, and that went to a new cause.
pub spec fn Pooling.flow(self, head: Cause, new_cause: Cause) -> Int {
  @pairs.count(pair => @head(pair.old_cause) == head and pair.new_cause == new_cause)
}

// Those of them whose new cause is their own old category's successor.
pub spec fn Pooling.stayed(self, head: Cause, new_cause: Cause) -> Int {
  @pairs.count(pair => @head(pair.old_cause) == head and stays_at(@successors, pair, new_cause))
}

pub spec fn stays_at(successors: [Cause?], pair: Pair, new_cause: Cause) -> Bool {
  pair.new_cause == new_cause
    and successors.get(pair.old_cause) is some(some(successor))
    and successor == new_cause
}

// Whether a pair was coded to one of its own category's nearest causes, or to anything under one.
pub spec fn is_near(was: Succession, pair: Pair) -> Bool {
  was.nearest.get(pair.old_cause) is some(causes)
    and any cause in causes.value { was.new_list.is_within(pair.new_cause, cause) }
}

// Whether a pair moved away from its nearest causes, and is in a pool's flow in which too few
// moved.
pub spec fn Pooling.is_stray(self, was: Succession, pair: Pair, min_flow: Int) -> Bool {
  @head(pair.old_cause) is some(head)
    and not stays_at(@successors, pair, pair.new_cause)
    and not is_near(was, pair)
    and @flow(head, pair.new_cause) - @stayed(head, pair.new_cause) < min_flow
}

// A pool is made of just the categories that climb to its head.
pub proof fn members_climb(rule: Pooling, cause: Cause, head: Cause) {
  decreases cause
  claim (rule.head(cause) == head)
    == (rule.climbs(cause, head) and rule.gathered(head) >= rule.min_pairs)

  if rule.list.parent(cause) is some(parent) { members_climb(rule, parent, head) }
}

// If one category has all of its pool's pairs, the flows are its own, and only those to its
// successor stayed.
pub proof fn alone_has_own_flows(rule: Pooling, cause: Cause, head: Cause, to: Cause) {
  require rule.head(cause) == head
  require rule.gathered(head) == rule.pairs.count(pair => pair.old_cause == cause)
  claim rule.flow(head, to)
    == rule.pairs.count(pair => pair.old_cause == cause and pair.new_cause == to)
  claim (rule.successors.get(cause) else none) == to or rule.stayed(head, to) == 0

  members_climb(rule, cause, head)
  same_count_same_pairs(
    rule.pairs,
    pair => pair.old_cause == cause,
    pair => rule.climbs(pair.old_cause, head),
  )
  prove every pair in rule.pairs {
    (rule.head(pair.old_cause) == head) == (pair.old_cause == cause)
  } by {
    members_climb(rule, pair.old_cause, head)
  }
}

proof fn same_count_same_pairs(pairs: [Pair], f: fn(Pair) -> Bool, g: fn(Pair) -> Bool) {
  require every pair in pairs { not f(pair) or g(pair) }
  require pairs.count(f) == pairs.count(g)
  claim every pair in pairs { f(pair) == g(pair) }
}

// No category takes its proportions from another branch of the list, or from a sibling.
pub proof fn head_is_own_or_above(rule: Pooling, cause: Cause) {
  decreases cause
  claim if rule.head(cause) is some(head) { rule.list.is_within(cause, head) }

  if rule.list.parent(cause) is some(parent) { head_is_own_or_above(rule, parent) }
}

proof fn unsupported_climbs(rule: Pooling, cause: Cause, heading: Cause) {
  decreases cause
  claim if rule.head(cause) is none and rule.list.is_within(cause, heading) {
    rule.climbs(cause, heading) and rule.head(heading) is none
  }

  if rule.list.parent(cause) is some(parent) { unsupported_climbs(rule, parent, heading) }
}

// No category is given up on while a pool could be made for it. Everything above an unsupported
// category is unsupported too, and has too few pairs under it that aren't in some other pool.
pub proof fn no_pool_is_missed(rule: Pooling, cause: Cause, heading: Cause) {
  require rule.head(cause) is none, rule.list.is_within(cause, heading)
  claim rule.head(heading) is none
  claim rule.pairs.count(pair => {
    rule.list.is_within(pair.old_cause, heading) and rule.head(pair.old_cause) is none
  }) < rule.min_pairs

  unsupported_climbs(rule, cause, heading)

  count_at_most(
    rule.pairs,
    pair => rule.list.is_within(pair.old_cause, heading) and rule.head(pair.old_cause) is none,
    pair => rule.climbs(pair.old_cause, heading),
  )
}

proof fn count_at_most(pairs: [Pair], f: fn(Pair) -> Bool, g: fn(Pair) -> Bool) {
  require every pair in pairs { not f(pair) or g(pair) }
  claim pairs.count(f) <= pairs.count(g)
}

// The rule gives the same pools and flows for the same pairs in any order.
pub proof fn order_is_ignored(a: Pooling, b: Pooling, cause: Cause, to: Cause) {
  require is_reordered(a, b)
  claim a.head(cause) == b.head(cause)
  claim a.gathered(cause) == b.gathered(cause) and a.flow(cause, to) == b.flow(cause, to)
  claim a.stayed(cause, to) == b.stayed(cause, to)

  gathers_alike(a, b, cause)
  prove every each: Cause { a.head(each) == b.head(each) } by { heads_alike(a, b, each) }
}

pub spec fn is_reordered(a: Pooling, b: Pooling) -> Bool {
  identical(a.list, b.list)
    and a.successors == b.successors
    and a.min_pairs == b.min_pairs
    and is_permutation(a.pairs, b.pairs)
}

proof fn counts_alike(xs: [Pair], ys: [Pair], f: fn(Pair) -> Bool, g: fn(Pair) -> Bool) {
  require is_permutation(xs, ys), every x in xs { f(x) == g(x) }
  claim xs.count(f) == ys.count(g)

  count_same(xs, f, g)
  permutation_filter(xs, ys, g)
  permutation_size(xs.filter(g), ys.filter(g))
}

proof fn climbs_alike(a: Pooling, b: Pooling, cause: Int, heading: Int) {
  require is_reordered(a, b)
  decreases (a.list.categories.size - heading, 0, cause)
  claim a.climbs(cause, heading) == b.climbs(cause, heading)

  if cause > heading and a.list.parent(cause) is some(parent) {
    gathers_alike(a, b, cause)
    climbs_alike(a, b, parent, heading)
  }
}

proof fn gathers_alike(a: Pooling, b: Pooling, heading: Int) {
  require is_reordered(a, b)
  decreases (a.list.categories.size - heading, 1, 0)
  claim a.gathered(heading) == b.gathered(heading)

  prove every pair in a.pairs {
    a.climbs(pair.old_cause, heading) == b.climbs(pair.old_cause, heading)
  } by {
    climbs_alike(a, b, pair.old_cause, heading)
  }

  counts_alike(
    a.pairs,
    b.pairs,
    pair => a.climbs(pair.old_cause, heading),
    pair => b.climbs(pair.old_cause, heading),
  )
}

proof fn heads_alike(a: Pooling, b: Pooling, cause: Cause) {
  require is_reordered(a, b)
  decreases cause
  claim a.head(cause) == b.head(cause)

  gathers_alike(a, b, cause)
  if a.list.parent(cause) is some(parent) { heads_alike(a, b, parent) }
}
