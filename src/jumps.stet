// Splits each cause's jump at the change of list into recoding and real change.
import ./bridge { Bridge }
import ./classification { Cause, Classification, add_to_each }
import ./counts { Year }
import ./pooled { find_pooled, is_pooled_by }
import ./ranges { range_width, range_widths }
import ./restate { is_fair_within, restate }
import ./succession { Heirs }
import ./unplaced

// The years on each side of the change.
pub data Changeover { before: Year, after: Year }

// Returns the first year under the new list, and the last one before it under the old list.
pub fn changeover(old_years: [Year], new_years: [Year]) -> Changeover? {
  claim (result is not none) == any earlier in old_years {
    new_years.size > 0 and every year in new_years { earlier.number < year.number }
  }

  claim if result is some(found) {
    old_years.has(found.before)
      and new_years.has(found.after)
      and found.before.number < found.after.number
      and (every year in new_years { found.after.number <= year.number })
      and every year in old_years { not (found.before.number < year.number < found.after.number) }
  }

  after = try new_years.min_by(year => year.number)
  earlier = old_years.filter(year => year.number < after.number)
  Changeover { before: try earlier.max_by(year => year.number), after }
}

// The figures for a new category, including all that's under it.
pub data Jump {
  before: Int,        // The published deaths of the old categories that it continues.
  restated: Int,      // What that year would have shown under the new list.
  range_width: Size,  // The unsupported deaths that may belong in `restated`.
  unplaced: Size,     // Restated deaths that the sample can't place. `restated` may be off by more.
  after: Int,
  is_pooled: Bool,  // Whether a pooled category is behind `before` or `restated`.
  is_linked: Bool,  // Whether the list or the sample ties it to any old category.
}

// Both ends are included.
pub data Range { low: Int, high: Int }

pub fn Jump.size(self) -> Int { @after - @before }

// The low end is if none of the unsupported deaths belong here, and the high end if they all do.
pub fn Jump.restated_range(self) -> Range {
  Range { low: @restated, high: @restated + @range_width }
}

pub fn Jump.recoding(self) -> Range {
  Range { low: @restated - @before, high: @restated + @range_width - @before }
}

pub fn Jump.real_change(self) -> Range {
  Range { low: @after - @restated - @range_width, high: @after - @restated }
}

// However many of the unsupported deaths belong to a cause, the two parts add up to its jump. So
// the answer is a single number only if there are none.
pub proof fn parts_add_up(jump: Jump) {
  claim jump.size() == jump.after - jump.before
  claim jump.recoding().low + jump.real_change().high == jump.after - jump.before
  claim jump.recoding().high + jump.real_change().low == jump.after - jump.before
  claim jump.real_change().high - jump.real_change().low == jump.range_width
}

// A range is exactly the answers for every number of the unsupported deaths that could belong here.
pub proof fn range_is_exact(jump: Jump, belonging: Int) {
  spec recoding = jump.restated + belonging - jump.before
  spec real_change = jump.after - (jump.restated + belonging)
  claim (jump.recoding().low <= recoding <= jump.recoding().high)
    == (0 <= belonging <= jump.range_width)
  claim (jump.real_change().low <= real_change <= jump.real_change().high)
    == (0 <= belonging <= jump.range_width)
}

// The deaths of the old categories that a new cause continues.
spec fn continued(heirs_of: Heirs, deaths: [Size], cause: Cause) -> Int {
  range_list(0, deaths.size).sum(source => {
    if heirs_of.get(source) is some(heirs) and heirs.has(cause) { deaths[source] } else { 0 }
  })
}

// Whether a new cause continues an old category, or a paired sheet was coded to it or under it.
spec fn is_linked(
  measured: Bridge,
  new_list: Classification,
  heirs_of: Heirs,
  cause: Cause,
) -> Bool {
  (any heirs in heirs_of { heirs.has(cause) }) or any new_causes in measured.seen {
    any to in new_causes { new_list.is_within(to, cause) }
  }
}

// Returns a Jump for each new category.
pub fn explain(
  measured: Bridge,
  old_list: Classification,
  new_list: Classification,
  heirs_of: Heirs,
  years: Changeover,
) -> List<Jump> {
  claim result.size == new_list.categories.size
  claim every cause, jump in result {
    jump.before == continued(heirs_of, years.before.deaths, cause)
      and jump.after == new_list.total_within(years.after.deaths.map(count => Int(count)), cause)
      and jump.range_width
        == range_width(measured, old_list, new_list, heirs_of, years.before.deaths, cause)
  }

  claim every cause, jump in result {
    jump.restated
      == new_list.total_within(restate(measured, years.before.deaths, new_list).deaths, cause)
  }

  claim every cause, jump in result {
    jump.is_linked == is_linked(measured, new_list, heirs_of, cause)
  }

  claim every cause, jump in result {
    jump.is_pooled == any at in 0..measured.pools.size {
      is_pooled_by(measured, new_list, heirs_of, years.before.deaths, at, cause)
    }
  }

  claim every cause, jump in result {
    jump.unplaced
      == unplaced.in_pools(measured, new_list, heirs_of, years.before.deaths, cause)
        + unplaced.in_headings(
          new_list,
          restate(measured, years.before.deaths, new_list).deaths,
          years.after.deaths,
          cause,
        )
  }

  // Rounding isn't passed off as recoding, in a cause's row or a heading's.
  claim every cause, jump in result {
    is_fair_within(measured, years.before.deaths, new_list, cause, jump.restated)
  }

  deaths = years.before.deaths
  before = continued_deaths(heirs_of, deaths, new_list.size())
  own_restated = restate(measured, deaths, new_list).deaths
  restated = new_list.roll_up(own_restated)
  widths = range_widths(measured, old_list, new_list, heirs_of, deaths)
  after = new_list.roll_up(years.after.deaths.map(count => Int(count)))
  pooled = find_pooled(measured, new_list, heirs_of, deaths)
  in_pools = unplaced.from_pools(measured, new_list, heirs_of, deaths, pooled)
  in_headings = unplaced.from_headings(new_list, own_restated, years.after.deaths)
  linked = linked_causes(measured, new_list, heirs_of)
  List.filled_by(new_list.size(), cause => Jump {
    before: before[cause],
    restated: restated[cause],
    range_width: widths[cause],
    unplaced: in_pools[cause] + in_headings[cause],
    after: after[cause],
    is_pooled: pooled.rows.has(cause),
    is_linked: linked.has(cause),
  })
}

fn continued_deaths(heirs_of: Heirs, deaths: [Size], new_categories: Size) -> List<Int> {
  claim result.size == new_categories
  claim every cause, total in result { total == continued(heirs_of, deaths, cause) }

  var totals = List.filled(new_categories, 0)
  for source, count in deaths { add_to_each(edit totals, heirs_of[source], count) }

  totals
}

fn linked_causes(measured: Bridge, new_list: Classification, heirs_of: Heirs) -> Set<Cause> {
  claim every cause: Cause {
    result.has(cause) == is_linked(measured, new_list, heirs_of, cause)
  }

  var coded_to = Set<Cause>()
  for at, new_causes in measured.seen {
    invariant every to: Cause {
      coded_to.has(to) == any done in measured.seen[..at] { done.has(to) }
    }

    coded_to.extend(new_causes)
  }

  var linked = new_list.with_headings(coded_to.keys())
  spec start = linked
  for at, heirs in heirs_of {
    invariant every cause: Cause {
      linked.has(cause) == (start.has(cause) or any done in heirs_of[..at] { done.has(cause) })
    }

    linked.add_all(heirs)
  }

  linked
}
