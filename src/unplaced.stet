// The deaths that were restated, but that the sample can't place in a row or out of it.
import ./bridge { Bridge, Pool }
import ./classification { Cause, Classification, add_to_each }
import ./succession { Heirs }

// What pooling means for the rows of the new list.
pub data FromPools {
  marked: Set<Cause>,   // Those with a pooled category behind their earlier or restated figure.
  unplaced: List<Int>,  // For each, the deaths in the pools that mark it, and aren't settled.
}

// Whether a category in this pool has deaths, and proportions that aren't from its own pairs alone.
spec fn borrows(measured: Bridge, deaths: [Size], pool: Pool, source: Int) -> Bool {
  deaths.get(source) is some(count)
    and count > 0
    and measured.seen.get(source) is some(new_causes)
    and new_causes.size != pool.pairs
}

// Whether a cause continues such a category, or the pool has one and flows into the cause.
spec fn touches(measured: Bridge, heirs_of: Heirs, deaths: [Size], at: Int, cause: Cause) -> Bool {
  measured.pools.get(at) is some(pool) and any source in measured.members_of(at) {
    borrows(measured, deaths, pool, source)
      and ((heirs_of.get(source) is some(heirs) and heirs.has(cause))
        or any flow in pool.flows { flow.new_cause == cause })
  }
}

// Whether the pool at this position earns a row the mark `pooled`.
pub spec fn marks(
  measured: Bridge,
  new_list: Classification,
  heirs_of: Heirs,
  deaths: [Size],
  at: Int,
  row: Cause,
) -> Bool {
  any cause: Cause {
    touches(measured, heirs_of, deaths, at, cause) and new_list.is_within(cause, row)
  }
}

// Whether a category has deaths or pairs, and no successor.
spec fn is_adrift(measured: Bridge, deaths: [Size], source: Int) -> Bool {
  measured.successors.get(source) is some(none)
    and ((deaths.get(source) is some(count) and count > 0)
      or (measured.seen.get(source) is some(new_causes) and new_causes.size > 0))
}

// What the pool at this position adds to a row's unplaced deaths.
spec fn in_pool(
  measured: Bridge,
  new_list: Classification,
  heirs_of: Heirs,
  deaths: [Size],
  at: Int,
  row: Cause,
) -> Int {
  members = measured.members_of(at)
  if marks(measured, new_list, heirs_of, deaths, at, row)
      and any source in members { is_adrift(measured, deaths, source) } {
    members.sum(source => deaths.get(source) else 0)
  } else {
    0
  }
}

pub spec fn in_pools(
  measured: Bridge,
  new_list: Classification,
  heirs_of: Heirs,
  deaths: [Size],
  row: Cause,
) -> Int {
  range_list(0, measured.pools.size)
    .sum(at => in_pool(measured, new_list, heirs_of, deaths, at, row))
}

// `deaths` has a count for each old category.
pub fn from_pools(
  measured: Bridge,
  new_list: Classification,
  heirs_of: Heirs,
  deaths: [Size],
) -> FromPools {
  require deaths.size == measured.pool_of.size
  claim every row: Cause {
    result.marked.has(row)
      == any at in 0..measured.pools.size { marks(measured, new_list, heirs_of, deaths, at, row) }
  }

  claim result.unplaced.size == new_list.categories.size
  claim every row, total in result.unplaced {
    total == in_pools(measured, new_list, heirs_of, deaths, row)
  }

  var touched = Set<Cause>(), unplaced = List.filled(new_list.size(), 0)
  for at, members in measured.members() {
    invariant every cause: Cause {
      touched.has(cause) == any done in 0..at { touches(measured, heirs_of, deaths, done, cause) }
    }

    invariant unplaced.size == new_list.categories.size
    invariant every row, total in unplaced {
      total
        == range_list(0, at).sum(done => in_pool(measured, new_list, heirs_of, deaths, done, row))
    }

    causes = touched_by(measured, heirs_of, deaths, at, members)
    touched.add_all(causes)
    if not is_settled(measured, deaths, members) {
      rows = new_list.with_headings(causes.keys())
      prove every row: Cause {
        rows.has(row) == marks(measured, new_list, heirs_of, deaths, at, row)
      }

      prove members.sum(member => deaths[member])
        == measured.members_of(at).sum(source => deaths.get(source) else 0)
      add_to_each(edit unplaced, rows, members.sum(member => deaths[member]))
    }
  }

  FromPools { marked: new_list.with_headings(touched.keys()), unplaced }
}

// Returns the causes that a pool earns the mark `pooled`, without the headings above them.
fn touched_by(
  measured: Bridge,
  heirs_of: Heirs,
  deaths: [Size],
  at: Size,
  members: [Cause],
) -> Set<Cause> {
  proved require at < measured.pools.size and members == measured.members_of(at)
  claim every cause: Cause {
    result.has(cause) == touches(measured, heirs_of, deaths, at, cause)
  }

  sources = members.filter(member => deaths[member] > 0 and measured.support(member) is :pooled)
  prove every source: Cause {
    sources.has(source)
      == (members.has(source) and borrows(measured, deaths, measured.pools[at], source))
  }

  if sources.is_empty() { return Set() }

  var causes = Set.of(measured.pools[at].flows.map(flow => flow.new_cause))
  spec start = causes
  prove every cause: Cause {
    start.has(cause) == any flow in measured.pools[at].flows { flow.new_cause == cause }
  }

  for index, source in sources {
    invariant every cause: Cause {
      causes.has(cause)
        == (start.has(cause) or any done in sources[..index] {
          heirs_of.get(done) is some(heirs) and heirs.has(cause)
        })
    }

    causes.add_all(heirs_of[source])
  }

  causes
}

// A category with no successor takes its pool's plain mix, and its pairs draw the others' deaths
// after them. One that has neither pairs nor deaths does no such harm.
fn is_settled(measured: Bridge, deaths: [Size], members: [Cause]) -> Bool {
  claim result == not any source in members { is_adrift(measured, deaths, source) }

  members.all(member => {
    measured.successors[member] is not none
      or (deaths[member] == 0 and measured.seen[member].is_empty())
  })
}

spec fn excess(restated: [Int], after: [Size], heading: Int) -> Int {
  if restated.get(heading) is some(earlier)
      and after.get(heading) is some(later)
      and earlier > later {
    earlier - later
  } else {
    0
  }
}

pub spec fn in_headings(new_list: Classification, restated: [Int], after: [Size], row: Int) -> Int {
  range_list(0, new_list.categories.size).sum(heading => {
    if heading != row and new_list.is_within(row, heading) {
      excess(restated, after, heading)
    } else {
      0
    }
  })
}

proof fn one_more_heading(
  list: Classification,
  restated: [Int],
  after: [Size],
  row: Cause,
  parent: Cause,
) {
  require list.parent(row) == parent
  claim in_headings(list, restated, after, row)
    == in_headings(list, restated, after, parent) + excess(restated, after, parent)

  sum_differs_at(
    range_list(0, list.categories.size),
    parent,
    heading => if heading != row and list.is_within(row, heading) {
      excess(restated, after, heading)
    } else {
      0
    },
    heading => if heading != parent and list.is_within(parent, heading) {
      excess(restated, after, heading)
    } else {
      0
    },
  )
}

// For each new cause, adds up what was restated into the headings above it, beyond their own later
// counts. Both lists have each cause's own deaths, without those under it.
pub fn from_headings(new_list: Classification, restated: [Int], after: [Size]) -> List<Int> {
  claim result.size == new_list.categories.size
  claim every row, total in result { total == in_headings(new_list, restated, after, row) }

  var totals = List<Int>()
  for cause, category in new_list.categories {
    invariant totals.size == cause
    invariant every row, total in totals { total == in_headings(new_list, restated, after, row) }

    if category.parent is some(parent) {
      proof one_more_heading(new_list, restated, after, cause, parent)
      totals.push(totals[parent] + max(restated[parent] - after[parent], 0))
    } else {
      totals.push(0)
    }
  }

  totals
}
