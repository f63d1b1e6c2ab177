// What `roll_up` has added so far, once it has been through the categories from `done` on.
part of classification

spec fn Classification.is_added(self, done: Int, cause: Int, heading: Int) -> Bool {
  decreases cause
  claim if result { heading <= cause }
  claim if done == 0 { result == @is_within(cause, heading) }

  cause == heading
    or (cause >= done and @parent(cause) is some(parent) and @is_added(done, parent, heading))
}

spec fn Classification.added(self, counts: [Int], done: Int, heading: Int) -> Int {
  range_list(0, counts.size).sum(cause => {
    if @is_added(done, cause, heading) { counts[cause] } else { 0 }
  })
}

proof fn step_adds_count(list: Classification, counts: [Int], at: Int, heading: Int) {
  spec is_parent = list.parent(at) is some(parent) and parent == heading
  claim list.added(counts, at, heading)
    == list.added(counts, at + 1, heading)
      + if is_parent { list.added(counts, at + 1, at) } else { 0 }

  prove every cause in 0..counts.size {
    Int(list.is_added(at, cause, heading))
      == Int(list.is_added(at + 1, cause, heading))
        + Int(is_parent and list.is_added(at + 1, cause, at))
  }
}

// A heading's total is its own count and its children's totals.
pub proof fn total_by_children(list: Classification, counts: [Int], heading: Cause) {
  require counts.size == list.categories.size, heading < counts.size
  claim list.total_within(counts, heading)
    == counts[heading] + list.children_of(heading).sum(child => list.total_within(counts, child))

  added_by_children(list, counts, heading, counts.size)
  only_own_is_added(list, counts, heading)
  prove list.added(counts, 0, heading) == list.total_within(counts, heading)
  filter_sum(
    range_list(0, counts.size),
    cause => list.parent(cause) == heading,
    cause => list.total_within(counts, cause),
  )
}

proof fn only_own_is_added(list: Classification, counts: [Int], heading: Cause) {
  require counts.size == list.categories.size, heading < counts.size
  claim list.added(counts, counts.size, heading) == counts[heading]
}

proof fn added_by_children(list: Classification, counts: [Int], heading: Cause, done: Size) {
  decreases done
  claim list.added(counts, 0, heading)
    == list.added(counts, done, heading) + range_list(0, done).sum(cause => {
      if list.parent(cause) == heading { list.total_within(counts, cause) } else { 0 }
    })

  if done > 0 {
    added_by_children(list, counts, heading, done - 1)
    step_adds_count(list, counts, done - 1, heading)
    prove every cause in 0..counts.size {
      list.is_added(done, cause, done - 1) == list.is_within(cause, done - 1)
    }
  }
}

// Every category is under just one of those at the top.
pub proof fn total_by_top(list: Classification, counts: [Int]) {
  require counts.size == list.categories.size
  claim counts.sum() == list.children_of(none).sum(top => list.total_within(counts, top))

  spec causes = range_list(0, counts.size)
  prove every cause in causes {
    list.children_of(none).sum(top => if list.is_within(cause, top) { counts[cause] } else { 0 })
      == counts[cause]
  } by {
    has_one_top(list, cause, counts[cause])
  }

  sum_by_rows_or_columns(
    causes,
    list.children_of(none),
    (cause, top) => if list.is_within(cause, top) { counts.get(cause) else 0 } else { 0 },
    cause => counts.get(cause) else 0,
    top => list.total_within(counts, top),
  )
}

proof fn has_one_top(list: Classification, cause: Int, count: Int) {
  require 0 <= cause < list.categories.size
  decreases cause
  claim list.children_of(none).sum(top => if list.is_within(cause, top) { count } else { 0 })
    == count

  if list.parent(cause) is some(parent) {
    has_one_top(list, parent, count)
  } else {
    spec causes = range_list(0, list.categories.size)
    prove list.children_of(none).sum(top => if list.is_within(cause, top) { count } else { 0 })
      == list.children_of(none).sum(top => if top == cause { count } else { 0 })
    sum_differs_at(causes, cause, top => if top == cause { count } else { 0 }, _ => 0)
  }
}
