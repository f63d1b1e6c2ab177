// The deaths that were restated, but that the sample can't place in a row or out of it.
import ./bridge { Bridge }
import ./classification { Cause, Classification, add_to_each }
import ./pooled { Pooled, is_by_pool, is_pooled_by }
import ./succession { Heirs }

// Whether a category has deaths or pairs, and no successor.
spec fn is_adrift(measured: Bridge, deaths: [Size], source: Int) -> Bool {
  measured.successors.get(source) is some(none)
    and ((deaths.get(source) is some(count) and count > 0)
      or (measured.seen.get(source) is some(new_causes) and new_causes.size > 0))
}

// What the pool at this position adds to a row's unplaced deaths.
spec fn in_pool(
  measured: Bridge,
  new_list: Classification,
  heirs_of: Heirs,
  deaths: [Size],
  at: Int,
  row: Cause,
) -> Int {
  members = measured.members_of(at)
  if is_pooled_by(measured, new_list, heirs_of, deaths, at, row)
      and any source in members { is_adrift(measured, deaths, source) } {
    members.sum(source => deaths.get(source) else 0)
  } else {
    0
  }
}

pub spec fn in_pools(
  measured: Bridge,
  new_list: Classification,
  heirs_of: Heirs,
  deaths: [Size],
  row: Cause,
) -> Int {
  range_list(0, measured.pools.size)
    .sum(at => in_pool(measured, new_list, heirs_of, deaths, at, row))
}

// For each new cause, adds up the deaths in the pools that earn it the mark `pooled`, and aren't
// settled. `deaths` has a count for each old category.
pub fn from_pools(
  measured: Bridge,
  new_list: Classification,
  heirs_of: Heirs,
  deaths: [Size],
  pooled: Pooled,
) -> List<Int> {
  require deaths.size == measured.pool_of.size
  proved require pooled.by_pool.size == measured.pools.size
  proved require is_by_pool(measured, heirs_of, deaths, pooled.by_pool)
  claim result.size == new_list.categories.size
  claim every row, total in result { total == in_pools(measured, new_list, heirs_of, deaths, row) }

  var unplaced = List.filled(new_list.size(), 0)
  for at, members in measured.members() {
    invariant unplaced.size == new_list.categories.size
    invariant every row, total in unplaced {
      total
        == range_list(0, at).sum(done => in_pool(measured, new_list, heirs_of, deaths, done, row))
    }

    if not is_settled(measured, deaths, members) {
      rows = new_list.with_headings(pooled.by_pool[at].keys())
      prove every row: Cause {
        rows.has(row) == is_pooled_by(measured, new_list, heirs_of, deaths, at, row)
      }

      prove members.sum(member => deaths[member])
        == measured.members_of(at).sum(source => deaths.get(source) else 0)
      add_to_each(edit unplaced, rows, members.sum(member => deaths[member]))
    }
  }

  unplaced
}

// A category with no successor takes its pool's plain mix, and its pairs draw the others' deaths
// after them. One that has neither pairs nor deaths does no such harm.
fn is_settled(measured: Bridge, deaths: [Size], members: [Cause]) -> Bool {
  claim result == not any source in members { is_adrift(measured, deaths, source) }

  members.all(member => {
    measured.successors[member] is not none
      or (deaths[member] == 0 and measured.seen[member].is_empty())
  })
}

spec fn excess(restated: [Int], after: [Size], heading: Int) -> Int {
  if restated.get(heading) is some(earlier)
      and after.get(heading) is some(later)
      and earlier > later {
    earlier - later
  } else {
    0
  }
}

pub spec fn in_headings(new_list: Classification, restated: [Int], after: [Size], row: Int) -> Int {
  range_list(0, new_list.categories.size).sum(heading => {
    if heading != row and new_list.is_within(row, heading) {
      excess(restated, after, heading)
    } else {
      0
    }
  })
}

proof fn one_more_heading(
  list: Classification,
  restated: [Int],
  after: [Size],
  row: Cause,
  parent: Cause,
) {
  require list.parent(row) == parent
  claim in_headings(list, restated, after, row)
    == in_headings(list, restated, after, parent) + excess(restated, after, parent)

  sum_differs_at(
    range_list(0, list.categories.size),
    parent,
    heading => if heading != row and list.is_within(row, heading) {
      excess(restated, after, heading)
    } else {
      0
    },
    heading => if heading != parent and list.is_within(parent, heading) {
      excess(restated, after, heading)
    } else {
      0
    },
  )
}

// For each new cause, adds up what was restated into the headings above it, beyond their own later
// counts. Both lists have each cause's own deaths, without those under it.
pub fn from_headings(new_list: Classification, restated: [Int], after: [Size]) -> List<Int> {
  claim result.size == new_list.categories.size
  claim every row, total in result { total == in_headings(new_list, restated, after, row) }

  var totals = List<Int>()
  for cause, category in new_list.categories {
    invariant totals.size == cause
    invariant every row, total in totals { total == in_headings(new_list, restated, after, row) }

    if category.parent is some(parent) {
      proof one_more_heading(new_list, restated, after, cause, parent)
      totals.push(totals[parent] + max(restated[parent] - after[parent], 0))
    } else {
      totals.push(0)
    }
  }

  totals
}
