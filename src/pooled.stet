// Which rows get the mark `pooled`, because a pooled category is behind their earlier or restated
// count. How categories are pooled is in bridge.stet.
import ./bridge { Bridge, Pool }
import ./classification { Cause, Classification }
import ./succession { Heirs }

// Whether a category in this pool has deaths, and proportions that aren't from its own pairs alone.
spec fn borrows(measured: Bridge, deaths: [Size], pool: Pool, source: Int) -> Bool {
  deaths.get(source) is some(count)
    and count > 0
    and measured.seen.get(source) is some(new_causes)
    and new_causes.size != pool.pairs
}

// Whether a cause continues such a category, or the pool has one and flows into the cause.
spec fn touches(measured: Bridge, heirs_of: Heirs, deaths: [Size], at: Int, cause: Cause) -> Bool {
  measured.pools.get(at) is some(pool) and any source in measured.members_of(at) {
    borrows(measured, deaths, pool, source)
      and ((heirs_of.get(source) is some(heirs) and heirs.has(cause))
        or any flow in pool.flows { flow.new_cause == cause })
  }
}

// Whether the pool at this position earns a row the mark `pooled`.
pub spec fn is_pooled_by(
  measured: Bridge,
  new_list: Classification,
  heirs_of: Heirs,
  deaths: [Size],
  at: Int,
  row: Cause,
) -> Bool {
  any cause: Cause {
    touches(measured, heirs_of, deaths, at, cause) and new_list.is_within(cause, row)
  }
}

pub data Pooled {
  rows: Set<Cause>,           // The rows that have the mark.
  by_pool: List<Set<Cause>>,  // The causes that each pool earns it, without their headings.
}

// Whether each pool has the causes that it earns the mark.
pub spec fn is_by_pool(
  measured: Bridge,
  heirs_of: Heirs,
  deaths: [Size],
  by_pool: [Set<Cause>],
) -> Bool {
  every at, causes in by_pool {
    every cause: Cause {
      causes.has(cause) == touches(measured, heirs_of, deaths, at, cause)
    }
  }
}

// `deaths` has a count for each old category.
pub fn find_pooled(
  measured: Bridge,
  new_list: Classification,
  heirs_of: Heirs,
  deaths: [Size],
) -> Pooled {
  require deaths.size == measured.pool_of.size
  claim every row: Cause {
    result.rows.has(row) == any at in 0..measured.pools.size {
      is_pooled_by(measured, new_list, heirs_of, deaths, at, row)
    }
  }

  claim result.by_pool.size == measured.pools.size
  claim is_by_pool(measured, heirs_of, deaths, result.by_pool)

  // The headings are looked up once for all the pools, since a list may be deep.
  var touched = Set<Cause>(), by_pool = List<Set<Cause>>()
  for at, members in measured.members() {
    invariant by_pool.size == at and is_by_pool(measured, heirs_of, deaths, by_pool)
    invariant every cause: Cause {
      touched.has(cause) == any done in 0..at { touches(measured, heirs_of, deaths, done, cause) }
    }

    causes = touched_by(measured, heirs_of, deaths, at, members)
    touched.add_all(causes)
    by_pool.push(causes)
  }

  Pooled { rows: new_list.with_headings(touched.keys()), by_pool }
}

// Returns the causes that a pool earns the mark, without the headings above them.
fn touched_by(
  measured: Bridge,
  heirs_of: Heirs,
  deaths: [Size],
  at: Size,
  members: [Cause],
) -> Set<Cause> {
  proved require at < measured.pools.size and members == measured.members_of(at)
  claim every cause: Cause {
    result.has(cause) == touches(measured, heirs_of, deaths, at, cause)
  }

  sources = members.filter(member => deaths[member] > 0 and measured.support(member) is :pooled)
  prove every source: Cause {
    sources.has(source)
      == (members.has(source) and borrows(measured, deaths, measured.pools[at], source))
  }

  if sources.is_empty() { return Set() }

  var causes = Set.of(measured.pools[at].flows.map(flow => flow.new_cause))
  spec start = causes
  prove every cause: Cause {
    start.has(cause) == any flow in measured.pools[at].flows { flow.new_cause == cause }
  }

  for index, source in sources {
    invariant every cause: Cause {
      causes.has(cause)
        == (start.has(cause) or any done in sources[..index] {
          heirs_of.get(done) is some(heirs) and heirs.has(cause)
        })
    }

    causes.add_all(heirs_of[source])
  }

  causes
}
