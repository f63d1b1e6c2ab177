// The totals that are handed down the list are the totals of the counts that come out.
part of rounding

// Whether each heading that has shared out its total has kept `counts` and given away the rest.
spec fn adds_up(list: Classification, counts: [Int], totals: [Int]) -> Bool {
  counts.size <= totals.size
    and totals.size == list.categories.size
    and every heading, count in counts {
      totals[heading] == count + list.children_of(heading).sum(child => totals[child])
    }
}

proof fn step_adds_up(list: Classification, counts: [Int], own: Int, before: [Int], after: [Int]) {
  require adds_up(list, counts, before), counts.size < before.size, after.size == before.size
  require every cause, total in after {
    list.parent(cause) == counts.size or total == before[cause]
  }

  require before[counts.size] == own + list.children_of(counts.size).sum(child => after[child])
  claim adds_up(list, counts + [own], after)
  claim list.children_of(none).sum(top => after[top])
    == list.children_of(none).sum(top => before[top])

  prove every heading in 0..counts.size {
    list.children_of(heading).sum(child => after[child])
      == list.children_of(heading).sum(child => before[child])
  }
}

proof fn totals_are_within(list: Classification, counts: [Int], totals: [Int], heading: Cause) {
  require adds_up(list, counts, totals), counts.size == totals.size, heading < totals.size
  decreases totals.size - heading
  claim totals[heading] == list.total_within(counts, heading)

  classification.total_by_children(list, counts, heading)
  prove every child in list.children_of(heading) {
    totals[child] == list.total_within(counts, child)
  } by {
    totals_are_within(list, counts, totals, child)
  }
}
