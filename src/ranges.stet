// Gives each new cause its range: how many of the deaths that couldn't be restated may be its own.
import ./bridge { Bridge }
import ./classification { Cause, Classification, add_to_each }
import ./succession { Heirs }

// Whether nothing under a heading continues the old category, so the list doesn't say which of its
// causes that went to.
spec fn has_no_heir_below(list: Classification, heirs: Set<Cause>, heading: Cause) -> Bool {
  every heir in heirs { heir == heading or not list.is_within(heir, heading) }
}

spec fn is_pointed_to(list: Classification, heirs: Set<Cause>, seen: [Cause], cause: Int) -> Bool {
  (any heir in heirs { list.is_within(heir, cause) })
    or (any target in seen { list.is_within(target, cause) })
    or any heir in heirs {
      list.is_within(cause, heir) and has_no_heir_below(list, heirs, heir)
    }
}

// Whether a new cause may have deaths of an old category, which `heirs` continue, and whose paired
// pairs went to `seen`.
spec fn may_belong(list: Classification, heirs: Set<Cause>, seen: [Cause], cause: Int) -> Bool {
  (heirs.size == 0 and seen.size == 0) or is_pointed_to(list, heirs, seen, cause)
}

// Unsupported deaths don't drop out of sight. Those in a cause's earlier figure are in its range,
// and in its headings' ranges. If there are causes under it, one of those has them in its range
// too.
pub proof fn no_death_is_passed_off(
  list: Classification,
  heirs: Set<Cause>,
  seen: [Cause],
  heir: Cause,
  other: Cause,
) {
  require heirs.has(heir)
  claim may_belong(list, heirs, seen, heir)
  claim if list.is_within(heir, other) { may_belong(list, heirs, seen, other) }
  claim if other != heir and list.is_within(other, heir) {
    any part: Cause {
      part != heir and list.is_within(part, heir) and may_belong(list, heirs, seen, part)
    }
  }

  prove every each in heirs { may_belong(list, heirs, seen, each) }
}

spec fn is_lead(
  measured: Bridge,
  list: Classification,
  heirs_of: Heirs,
  kind: Int,
  cause: Int,
) -> Bool {
  heirs_of.get(kind) is some(heirs)
    and measured.seen.get(kind) is some(seen)
    and may_belong(list, heirs, seen, cause)
}

// Deaths that were counted under a heading may be of any category under it.
spec fn is_in_range(
  measured: Bridge,
  old_list: Classification,
  new_list: Classification,
  heirs_of: Heirs,
  source: Int,
  cause: Cause,
) -> Bool {
  measured.pool_of.get(source) is some(none) and any kind: Cause {
    old_list.is_within(kind, source) and is_lead(measured, new_list, heirs_of, kind, cause)
  }
}

// The deaths of the unsupported categories that may belong to a new cause.
pub spec fn range_width(
  measured: Bridge,
  old_list: Classification,
  new_list: Classification,
  heirs_of: Heirs,
  deaths: [Size],
  cause: Cause,
) -> Int {
  range_list(0, deaths.size).sum(source => {
    if is_in_range(measured, old_list, new_list, heirs_of, source, cause) {
      deaths[source]
    } else {
      0
    }
  })
}

pub fn range_widths(
  measured: Bridge,
  old_list: Classification,
  new_list: Classification,
  heirs_of: Heirs,
  deaths: [Size],
) -> List<Int> {
  claim result.size == new_list.categories.size
  claim every cause, total in result {
    total == range_width(measured, old_list, new_list, heirs_of, deaths, cause)
  }

  old_under = old_list.descendants()
  new_under = new_list.descendants()
  var totals = List.filled(new_list.size(), 0), untraced = 0
  for source, count in deaths {
    invariant every cause, total in totals {
      total + untraced == range_list(0, source).sum(each => {
        if is_in_range(measured, old_list, new_list, heirs_of, each, cause) {
          deaths[each]
        } else {
          0
        }
      })
    }

    if count == 0 or measured.pool_of[source] is not none { continue }

    kinds = [source] + old_under[source]
    prove every kind: Cause { kinds.has(kind) == old_list.is_within(kind, source) }
    if candidates(measured, new_list, new_under, heirs_of, kinds) is some(causes) {
      add_to_each(edit totals, causes, count)
    } else {
      untraced += count
    }
  }

  totals.map(total => total + untraced)
}

// Returns the new causes that may have deaths of these old categories, or none if any cause may,
// because nothing points anywhere from one of them.
fn candidates(
  measured: Bridge,
  new_list: Classification,
  under: [List<Cause>],
  heirs_of: Heirs,
  kinds: [Cause],
) -> Set<Cause>? {
  proved require new_list.are_descendants(under)
  claim every cause: Cause {
    (result is not some(causes) or causes.has(cause))
      == any kind in kinds { is_lead(measured, new_list, heirs_of, kind, cause) }
  }

  var found = Set<Cause>()
  for at, kind in kinds {
    invariant every cause: Cause {
      found.has(cause)
        == any done in kinds[..at] { is_lead(measured, new_list, heirs_of, done, cause) }
    }

    causes = pointed_to(new_list, under, heirs_of[kind], measured.seen[kind])
    if causes.is_empty() { return none }
    found.add_all(causes)
  }

  found
}

// Returns where the list, or its pairs, suggest that an old category belongs.
fn pointed_to(
  new_list: Classification,
  under: [List<Cause>],
  heirs: Set<Cause>,
  seen: [Cause],
) -> Set<Cause> {
  proved require new_list.are_descendants(under)
  claim every cause: Cause {
    result.has(cause) == is_pointed_to(new_list, heirs, seen, cause)
  }

  claim (result.size == 0) == (heirs.size == 0 and seen.size == 0)

  var found = new_list.with_headings(heirs.keys() + seen)
  spec start = found
  for heir in heirs {
    invariant every cause: Cause {
      found.has(cause)
        == (start.has(cause) or any done in heirs {
          not _rest.has(done)
            and new_list.is_within(cause, done)
            and has_no_heir_below(new_list, heirs, done)
        })
    }

    // A heading's deaths are in the causes under it, and here the list doesn't say which.
    if not under[heir].any(cause => heirs.has(cause)) { found.extend(under[heir]) }
  }

  found
}
