// What `merge_thin` holds for each category, once it has been through those from `done` on.
part of bridge

// Which pairs to count.
type Wanted = all | coded_to(Cause) | staying_at(Cause)

spec fn is_wanted(rule: Pooling, pair: Pair, wanted: Wanted) -> Bool {
  match wanted {
    :all => true
    :coded_to(to) => pair.new_cause == to
    :staying_at(to) => stays_at(rule.successors, pair, to)
  }
}

spec fn tally(rule: Pooling, pairs: [Pair], wanted: Wanted) -> Int {
  claim if wanted is :all { result == pairs.size }

  pairs.count(pair => is_wanted(rule, pair, wanted))
}

spec fn moves_up(rule: Pooling, cause: Int) -> Bool {
  rule.gathered(cause) < rule.min_pairs and rule.list.parent(cause) is not none
}

spec fn has_climbed(rule: Pooling, done: Int, cause: Int, heading: Int) -> Bool {
  decreases cause
  claim if result { heading <= cause }
  claim if done <= heading + 1 { result == rule.climbs(cause, heading) }

  if cause == heading { return true }
  cause >= done
    and rule.gathered(cause) < rule.min_pairs
    and rule.list.parent(cause) is some(parent)
    and has_climbed(rule, done, parent, heading)
}

spec fn arrived(rule: Pooling, done: Int, heading: Int, wanted: Wanted) -> Int {
  rule.pairs.count(pair => {
    has_climbed(rule, done, pair.old_cause, heading) and is_wanted(rule, pair, wanted)
  })
}

spec fn due(rule: Pooling, done: Int, heading: Int, wanted: Wanted) -> Int {
  if heading >= done and moves_up(rule, heading) { 0 } else { arrived(rule, done, heading, wanted) }
}

spec fn holds(rule: Pooling, done: Int, held: [List<Pair>]) -> Bool {
  every heading, pairs in held {
    every wanted: Wanted {
      tally(rule, pairs, wanted) == due(rule, done, heading, wanted)
    }
  }
}

proof fn step_moves_cause(rule: Pooling, at: Int, cause: Int, heading: Int) {
  decreases cause

  spec is_target = moves_up(rule, at) and rule.list.parent(at) is some(parent) and parent == heading
  claim Int(has_climbed(rule, at, cause, heading))
    == Int(has_climbed(rule, at + 1, cause, heading))
      + Int(is_target and has_climbed(rule, at + 1, cause, at))

  if rule.list.parent(cause) is some(parent) { step_moves_cause(rule, at, parent, heading) }
}

proof fn step_moves_pairs(rule: Pooling, at: Int, heading: Int, wanted: Wanted) {
  spec is_target = moves_up(rule, at) and rule.list.parent(at) is some(parent) and parent == heading
  claim arrived(rule, at, heading, wanted)
    == arrived(rule, at + 1, heading, wanted)
      + if is_target { arrived(rule, at + 1, at, wanted) } else { 0 }

  prove every pair in rule.pairs {
    Int(has_climbed(rule, at, pair.old_cause, heading))
      == Int(has_climbed(rule, at + 1, pair.old_cause, heading))
        + Int(is_target and has_climbed(rule, at + 1, pair.old_cause, at))
  } by {
    step_moves_cause(rule, at, pair.old_cause, heading)
  }
}

proof fn all_have_arrived(rule: Pooling, done: Int, heading: Int) {
  require done <= heading + 1
  claim arrived(rule, done, heading, :all) == rule.gathered(heading)

  count_same(
    rule.pairs,
    pair => has_climbed(rule, done, pair.old_cause, heading) and is_wanted(rule, pair, :all),
    pair => rule.climbs(pair.old_cause, heading),
  )
}

proof fn flows_have_arrived(rule: Pooling, head: Cause, to: Cause) {
  require rule.gathered(head) >= rule.min_pairs
  claim arrived(rule, 0, head, :coded_to(to)) == rule.flow(head, to)
  claim arrived(rule, 0, head, :staying_at(to)) == rule.stayed(head, to)

  prove every pair in rule.pairs {
    (rule.head(pair.old_cause) == head) == rule.climbs(pair.old_cause, head)
  } by {
    pooling.members_climb(rule, pair.old_cause, head)
  }
}

proof fn step_moves_all(rule: Pooling, at: Int) {
  claim every heading in 0..rule.list.categories.size {
    every wanted: Wanted {
      arrived(rule, at, heading, wanted)
        == arrived(rule, at + 1, heading, wanted)
          + if moves_up(rule, at) and rule.list.parent(at) == heading {
            arrived(rule, at + 1, at, wanted)
          } else {
            0
          }
    }
  } by {
    step_moves_pairs(rule, at, heading, wanted)
  }
}

proof fn is_judged_on_all(rule: Pooling, at: Int, held: [List<Pair>]) {
  require 0 <= at < held.size, holds(rule, at + 1, held)
  claim held[at].size == rule.gathered(at)

  all_have_arrived(rule, at + 1, at)
}

spec fn has_flow(rule: Pooling, head: Cause, pairs: [Pair], to: Cause) -> Bool {
  pairs.count(pair => pair.new_cause == to) == rule.flow(head, to)
    and pairs.count(pair => stays_at(rule.successors, pair, to)) == rule.stayed(head, to)
}

spec fn is_merged(rule: Pooling, held: [List<Pair>]) -> Bool {
  every cause, pairs in held {
    if rule.gathered(cause) >= rule.min_pairs {
      pairs.size == rule.gathered(cause) and every to: Cause { has_flow(rule, cause, pairs, to) }
    } else {
      pairs.size < rule.min_pairs
    }
  }
}

proof fn all_is_gathered(rule: Pooling, held: [List<Pair>]) {
  require holds(rule, 0, held), rule.min_pairs >= 1, held.size == rule.list.categories.size
  claim is_merged(rule, held)

  prove every cause, pairs in held {
    tally(rule, pairs, :all) == if moves_up(rule, cause) { 0 } else { rule.gathered(cause) }
  } by {
    all_have_arrived(rule, 0, cause)
  }

  prove every cause, pairs in held {
    every to: Cause {
      if rule.gathered(cause) >= rule.min_pairs { has_flow(rule, cause, pairs, to) }
    }
  } by {
    flows_have_arrived(rule, cause, to)
    prove tally(rule, pairs, :coded_to(to)) == pairs.count(pair => pair.new_cause == to)
    prove tally(rule, pairs, :staying_at(to))
      == pairs.count(pair => stays_at(rule.successors, pair, to))
  }
}

proof fn heads_alike(a: Pooling, b: Pooling, categories: Size) {
  require pooling.is_reordered(a, b)
  claim heads(a, categories) == heads(b, categories)
  claim every i in 0..heads(a, categories).size {
    every j in 0..i { heads(a, categories)[j] < heads(a, categories)[i] }
  }

  prove every cause in 0..categories { a.gathered(cause) == b.gathered(cause) } by {
    pooling.order_is_ignored(a, b, cause, 0)
  }
}

proof fn pools_alike(a: Pooling, b: Pooling, one: Pool, other: Pool) {
  require pooling.is_reordered(a, b), one.head == other.head
  require is_as_paired(one, a), is_as_paired(other, b)
  claim identical(one, other)

  prove every to: Cause {
    one.pairs_to(to) == other.pairs_to(to) and one.stayed_at(to) == other.stayed_at(to)
  } by {
    pooling.order_is_ignored(a, b, one.head, to)
  }

  prove every at, flow in one.flows { other.flows.has(flow) } by { flow_is_shared(one, other, at) }
  prove every at, flow in other.flows { one.flows.has(flow) } by { flow_is_shared(other, one, at) }

  same_members_sorted(one.flows, other.flows, (x, y) => x.new_cause < y.new_cause)
}

proof fn flow_is_shared(one: Pool, other: Pool, at: Int) {
  require 0 <= at < one.flows.size

  spec to = one.flows[at].new_cause

  require one.pairs_to(to) == other.pairs_to(to), one.stayed_at(to) == other.stayed_at(to)

  claim other.flows.has(one.flows[at])
}
