// Which new categories a reader of the statistics takes to continue each old one. That goes by
// their names, and may differ from where the sample's deaths flow.
import unicode
import ./classification { Cause, Classification }
import ./records

// For each old category, the new ones whose earlier figure includes its deaths.
pub type Heirs = List<Set<Cause>>

// For each old category, the one new cause that keeps its label, if there is one.
pub type Successors = List<Cause?>

pub fn has_was_column(text: Str) -> Bool { records.has_columns(text, ["code", "was"]) }

// Reads the column `was` of the file that `new_list` came from. It has old codes, with semicolons
// between them, and each stands for itself and all that's under it.
pub fn read(text: Str, old_list: Classification, new_list: Classification) -> Heirs {
  var was = List.filled(new_list.size(), List<Cause>())
  for row in records.read(text, ["code", "was"]) {
    new_cause = new_list.resolve(row.cells[0], row.line)
    for part in row.cells[1].split(';') {
      code = unicode.trim(part)
      if not code.is_empty() { was[new_cause].push(old_list.resolve(code, row.line)) }
    }
  }

  var heirs_of = List.filled(old_list.size(), Set<Cause>())
  for new_cause, old_causes in was {
    // A heading that names no old categories was whatever those under it were.
    var heirs: List<Cause> = [new_cause]
    for heading in new_list.ancestors(new_cause) {
      if not was[heading].is_empty() { break }
      heirs.push(heading)
    }

    for old_cause in old_causes { heirs_of[old_cause].extend(heirs) }
  }

  for old_cause, category in old_list.categories {
    if category.parent is some(parent) {
      inherited = heirs_of[parent].keys()
      heirs_of[old_cause].extend(inherited)
    }
  }

  heirs_of
}

// Whether just this cause continues an old category, leaving aside the headings above it, and it
// has nothing under it.
spec fn is_successor(new_list: Classification, heirs: Set<Cause>, cause: Cause) -> Bool {
  heirs.has(cause)
    and (every heir in heirs { new_list.is_within(cause, heir) })
    and new_list.children_of(cause).size == 0
}

pub fn successors(heirs_of: Heirs, new_list: Classification) -> Successors {
  claim result.size == heirs_of.size
  claim every source, successor in result {
    every cause: Cause {
      (successor == cause) == is_successor(new_list, heirs_of[source], cause)
    }
  }

  children = new_list.children()
  heirs_of.map(heirs => {
    // Headings come before what's under them, so only the last heir can be under all the others.
    last = try heirs.keys().max()
    if children[last].is_empty() and new_list.with_headings([last]).has_all(heirs) {
      last
    } else {
      none
    }
  })
}
