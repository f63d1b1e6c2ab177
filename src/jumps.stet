// Splits each cause's jump at the change of list into recoding and real change.
import ./bridge { Bridge }
import ./classification { Cause, Classification }
import ./counts { Year }
import ./restate { restate }
import ./succession { Successors }

// The years on each side of the change.
pub data Changeover { before: Year, after: Year }

// Returns the first year under the new list, and the last one before it under the old list.
pub fn changeover(old_years: [Year], new_years: [Year]) -> Changeover? {
  after = try new_years.min_by(year => year.number)
  earlier = old_years.filter(year => year.number < after.number)
  Changeover { before: try earlier.max_by(year => year.number), after }
}

// The figures for a new category, including all that's under it.
pub data Jump {
  before: Int,       // The published deaths of the old categories that it continues.
  restated: Int,     // What that year would have shown under the new list.
  unsupported: Int,  // The deaths that couldn't be restated, and may belong in `restated`.
  after: Int,
  uses_pool: Bool,  // Whether a pooled category is behind `before` or `restated`.
}

pub data Span { low: Int, high: Int }

pub fn Jump.size(self) -> Int { @after - @before }

// The low end is if none of the unsupported deaths belong here, and the high end if they all do.
pub fn Jump.recoding(self) -> Span {
  Span { low: @restated - @before, high: @restated + @unsupported - @before }
}

pub fn Jump.real_change(self) -> Span {
  Span { low: @after - @restated - @unsupported, high: @after - @restated }
}

// However many of the unsupported deaths belong to a cause, the two parts add up to its jump. So
// the answer is a single number only if there are none.
pub proof fn parts_add_up(jump: Jump) {
  claim jump.recoding().low + jump.real_change().high == jump.after - jump.before
  claim jump.recoding().high + jump.real_change().low == jump.after - jump.before
  claim jump.real_change().high - jump.real_change().low == jump.unsupported
}

// Returns a Jump for each new category.
pub fn explain(
  measured: Bridge,
  new_list: Classification,
  successors: Successors,
  years: Changeover,
) -> List<Jump> {
  restated = new_list.roll_up(restate(measured, years.before.deaths, new_list.size()).deaths)
  after = new_list.roll_up(years.after.deaths.map(count => Int(count)))
  var jumps = List.filled_by(new_list.size(), cause => Jump {
    before: 0,
    restated: restated[cause],
    unsupported: 0,
    after: after[cause],
    uses_pool: false,
  })

  under = new_list.descendants()
  var pooled_into = Set<Cause>(), pools_used = Set<Size>(), untraced = 0
  for old_cause, deaths in years.before.deaths {
    if deaths == 0 { continue }
    heirs = successors[old_cause].keys()
    for cause in heirs { jumps[cause].before += deaths }
    if measured.pool_of[old_cause] is some(pool) {
      if measured.support(old_cause) is :pooled {
        pooled_into.extend(heirs)
        pools_used.add(pool)
      }
    } else {
      // If nothing points anywhere, these deaths may belong to any cause.
      candidates = pointed_to(new_list, under, successors[old_cause], measured.seen[old_cause])
      for cause in candidates { jumps[cause].unsupported += deaths }
      if candidates.is_empty() { untraced += deaths }
    }
  }

  for pool in pools_used {
    pooled_into.extend(measured.pools[pool].flows.map(f => f.new_cause))
  }

  for cause in with_headings(new_list, pooled_into.keys()) { jumps[cause].uses_pool = true }
  for edit jump in jumps { jump.unsupported += untraced }
  jumps
}

// Returns where the list, or its few paired cases, suggest that an unsupported category belongs.
fn pointed_to(
  new_list: Classification,
  under: [List<Cause>],
  heirs: Set<Cause>,
  seen: [Cause],
) -> Set<Cause> {
  var found = with_headings(new_list, heirs.keys() + seen)
  for heir in heirs {
    // A heading's deaths are in the causes under it, and here the list doesn't say which.
    if not under[heir].any(cause => heirs.has(cause)) { found.extend(under[heir]) }
  }

  found
}

fn with_headings(list: Classification, causes: [Cause]) -> Set<Cause> {
  var found = Set.of(causes)
  for cause in causes { found.extend(list.ancestors(cause)) }
  found
}
