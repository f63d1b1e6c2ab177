// Which new categories a reader of the statistics takes to continue each old one. That goes by
// their names, and may differ from where the sample's deaths flow.
import unicode
import ./classification { Cause, Classification }
import ./records
import ./sheets { Pair }

// For each old category, the new ones whose earlier figure includes its deaths.
pub type Heirs = List<Set<Cause>>

// For each old category, its nearest causes, which are all in the new list. A category that no
// `was` names shares its parent's set, which may be large.
pub type Nearest = List<Frozen<Set<Cause>>>

// For each old category, the one new cause that keeps its label, if there is one.
pub type Successors = List<Cause?>

// What the column `was` of a new list says.
pub data Succession {
  new_list: Frozen<Classification>,  // The study shares this, since a copy would take time.
  heirs_of: Heirs,
  nearest: Nearest,
  successors: Successors,
}

// What a blank column would say: that nothing continues any old category.
pub fn Succession.blank(old_list: Classification, new_list: Frozen<Classification>) -> Succession {
  claim every source, successor in result.successors {
    every cause: Cause {
      (successor == cause) == is_successor(new_list, result.nearest[source].value, cause)
    }
  }

  Succession {
    new_list,
    heirs_of: List.filled(old_list.size(), Set()),
    nearest: List.filled(old_list.size(), Frozen.of(Set())),
    successors: List.filled(old_list.size(), none),
  }
}

// Whether a pair was coded to one of its own category's nearest causes, or to anything under one.
pub fn Succession.is_near(self, pair: Pair) -> Bool {
  @new_list.is_within_any(pair.new_cause, @nearest[pair.old_cause].value)
}

pub fn has_was_column(text: Str) -> Bool { records.has_columns(text, ["code", "was"]) }

// Reads the column `was` of the file that `new_list` came from. It has old codes, with semicolons
// between them, and each stands for itself and all that's under it.
pub fn read(text: Str, old_list: Classification, new_list: Frozen<Classification>) -> Succession {
  var was = List.filled(new_list.size(), List<Cause>())
  for row in records.read(text, ["code", "was"]) {
    new_cause = new_list.resolve(row.cells[0], row.line)
    for part in row.cells[1].split(';') {
      code = unicode.trim(part)
      if not code.is_empty() { was[new_cause].push(old_list.resolve(code, row.line)) }
    }
  }

  var heirs_of = List.filled(old_list.size(), Set<Cause>())
  var named_by = List.filled(old_list.size(), Set<Cause>())
  for new_cause, old_causes in was {
    // A heading that names no old categories was whatever those under it were.
    var heirs: List<Cause> = [new_cause]
    for heading in new_list.ancestors(new_cause) {
      if not was[heading].is_empty() { break }
      heirs.push(heading)
    }

    for old_cause in old_causes {
      heirs_of[old_cause].extend(heirs)
      named_by[old_cause].add(new_cause)
    }
  }

  for old_cause, category in old_list.categories {
    if category.parent is some(parent) {
      inherited = heirs_of[parent].keys()
      heirs_of[old_cause].extend(inherited)
    }
  }

  nearest = nearest_causes(named_by, old_list, new_list)
  Succession { new_list, heirs_of, nearest, successors: successors(nearest, new_list) }
}

// The first code that any `was` names, going up from an old category.
spec fn first_named(named_by: [Set<Cause>], old_list: Classification, source: Cause) -> Cause? {
  decreases source

  if named_by.get(source) is some(causes) and causes.size > 0 { return source }
  if old_list.parent(source) is some(parent) {
    first_named(named_by, old_list, parent)
  } else {
    none
  }
}

// Whether a cause is one of these, and isn't a heading above another.
spec fn is_lowest(list: Classification, causes: Set<Cause>, cause: Cause) -> Bool {
  causes.has(cause) and every other in causes { other == cause or not list.is_within(other, cause) }
}

spec fn is_nearest(
  named_by: [Set<Cause>],
  old_list: Classification,
  new_list: Classification,
  source: Cause,
  cause: Cause,
) -> Bool {
  first_named(named_by, old_list, source) is some(code)
    and named_by.get(code) is some(causes)
    and is_lowest(new_list, causes, cause)
}

// `named_by` has, for each old category, the new causes that have its own code in their `was`.
fn nearest_causes(
  named_by: [Set<Cause>],
  old_list: Classification,
  new_list: Classification,
) -> Nearest {
  claim result.size == old_list.categories.size
  claim every source, causes in result {
    every cause: Cause {
      causes.has(cause) == is_nearest(named_by, old_list, new_list, source, cause)
    }
  }

  var nearest = Nearest()
  for source, category in old_list.categories {
    if named_by[source].is_empty() and category.parent is some(parent) {
      nearest.push(nearest[parent])
    } else {
      nearest.push(Frozen.of(lowest(named_by[source], new_list)))
    }
  }

  nearest
}

// Leaves out each cause that's a heading above another of them.
fn lowest(causes: Set<Cause>, list: Classification) -> Set<Cause> {
  claim every cause: Cause { result.has(cause) == is_lowest(list, causes, cause) }

  parents = causes.keys().filter_map(cause => list.categories[cause].parent)
  causes.difference(list.with_headings(parents))
}

// Whether this is an old category's only nearest cause, and has nothing under it.
spec fn is_successor(new_list: Classification, nearest: Set<Cause>, cause: Cause) -> Bool {
  nearest.has(cause)
    and (every other in nearest { other == cause })
    and new_list.children_of(cause).size == 0
}

fn successors(nearest: Nearest, new_list: Classification) -> Successors {
  claim result.size == nearest.size
  claim every source, successor in result {
    every cause: Cause {
      (successor == cause) == is_successor(new_list, nearest[source].value, cause)
    }
  }

  children = new_list.children()
  nearest.map(causes => {
    if causes.size != 1 { return none }
    only = causes.key_at(0)
    if children[only].is_empty() { only } else { none }
  })
}
