// The deaths that were restated, but that the sample can't place in a row or out of it.
import ./bridge { Bridge, Pool }
import ./classification { Cause, Classification, add_to_each }
import ./succession { Heirs }

// What pooling means for the rows of the new list.
pub data FromPools {
  marked: Set<Cause>,   // Those with a pooled category behind their earlier or restated figure.
  unplaced: List<Int>,  // For each, the deaths in the pools that mark it, and aren't settled.
}

// `deaths` has a count for each old category.
pub fn from_pools(
  measured: Bridge,
  new_list: Classification,
  heirs_of: Heirs,
  deaths: [Size],
) -> FromPools {
  var touched = Set<Cause>(), unplaced = List.filled(new_list.size(), 0)
  for at, members in measured.members() {
    causes = touched_by(measured, heirs_of, deaths, measured.pools[at], members)
    touched.add_all(causes)
    if not is_settled(measured, deaths, members) {
      rows = new_list.with_headings(causes.keys())
      add_to_each(edit unplaced, rows, members.sum(member => deaths[member]))
    }
  }

  FromPools { marked: new_list.with_headings(touched.keys()), unplaced }
}

// Returns the causes that a pool earns the mark `pooled`, without the headings above them.
fn touched_by(
  measured: Bridge,
  heirs_of: Heirs,
  deaths: [Size],
  pool: Pool,
  members: [Cause],
) -> Set<Cause> {
  sources = members.filter(member => deaths[member] > 0 and measured.support(member) is :pooled)
  if sources.is_empty() { return Set() }

  var causes = Set.of(pool.flows.map(flow => flow.new_cause))
  for source in sources { causes.add_all(heirs_of[source]) }

  causes
}

// A category with no successor takes its pool's plain mix, and its pairs draw the others' deaths
// after them. One that has neither pairs nor deaths does no such harm.
fn is_settled(measured: Bridge, deaths: [Size], members: [Cause]) -> Bool {
  members.all(member => {
    measured.successors[member] is not none
      or (deaths[member] == 0 and measured.seen[member].is_empty())
  })
}

// For each new cause, adds up what was restated into the headings above it, beyond their own later
// counts. Both lists have each cause's own deaths, without those under it.
pub fn from_headings(new_list: Classification, restated: [Int], after: [Size]) -> List<Int> {
  var totals = List<Int>()
  for category in new_list.categories {
    if category.parent is some(parent) {
      totals.push(totals[parent] + max(restated[parent] - after[parent], 0))
    } else {
      totals.push(0)
    }
  }

  totals
}
