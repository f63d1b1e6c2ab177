// A list of causes of death, in which a category may be under a broader one.
import ./records { Mistake, Record }

part proofs/classification

// A category's position in its list.
pub type Cause = Size

pub data Category { code: Text, title: Text, parent: Cause? }

// The categories are in outline order: each is followed by those that are under it.
pub type Classification { pub readonly categories: List<Category>, by_code: Map<Text, Cause> }
  // A heading comes before what's under it. The loops that pool and add up rely on that.
  claim every cause, category in @categories {
    if category.parent is some(parent) { parent < cause }
  }

pub spec fn Classification.parent(self, cause: Int) -> Cause? {
  claim if result is some(parent) { parent < cause < @categories.size }

  if 0 <= cause < @categories.size { @categories[cause].parent } else { none }
}

// Whether a category is the heading itself, or is under it at any depth.
pub spec fn Classification.is_within(self, cause: Int, heading: Int) -> Bool {
  decreases cause
  claim if result { heading <= cause }

  cause == heading or (@parent(cause) is some(parent) and @is_within(parent, heading))
}

// The counts of a heading and all that's under it, added up.
pub spec fn Classification.total_within(self, counts: [Int], heading: Int) -> Int {
  range_list(0, counts.size)
    .sum(cause => if @is_within(cause, heading) { counts[cause] } else { 0 })
}

// The categories that are directly under a heading, or with none those at the top.
pub spec fn Classification.children_of(self, heading: Cause?) -> [Int] {
  range_list(0, @categories.size).filter(cause => @parent(cause) == heading)
}

// Reads the columns code, title and parent. A parent may be on any line.
pub fn read(text: Str) -> Classification {
  rows = records.read(text, ["code", "title", "parent"])
  var list = Classification { categories: [], by_code: Map() }
  for at in outline_order(rows) {
    invariant every _, cause in list.by_code { cause < list.categories.size }

    cells = rows[at].cells
    parent = list.find(cells[2])
    list.by_code[cells[0]] = list.categories.size
    list.categories.push(Category { code: cells[0], title: cells[1], parent })
  }

  // A walk down from the top reaches every category, unless some parents go round in a circle.
  if rows.first_where(row => list.find(row.cells[0]) is none) is some(row) {
    fail Mistake { line: row.line, message: "the parents of \"{row.cells[0]}\" form a circle" }
  }

  list
}

// Returns the positions of the rows that are reached from the top. Siblings keep the file's order.
fn outline_order(rows: [Record]) -> List<Size> {
  positions = positions_by_code(rows)
  var children = List.filled(rows.size, List<Size>()), pending = List<Size>()
  for at, row in reverse rows {
    parent = row.cells[2]
    if parent.is_empty() {
      pending.push(at)
    } else {
      above = positions.get(parent)
        else fail Mistake { line: row.line, message: "the parent \"{parent}\" isn't in this list" }
      children[above].push(at)
    }
  }

  var order = List<Size>()
  while pending.pop() is some(at) {
    order.push(at)
    pending.extend(children[at])
  }

  order
}

fn positions_by_code(rows: [Record]) -> Map<Text, Size> {
  var positions = Map<Text, Size>()
  for at, row in rows {
    code = row.cells[0]
    if code.is_empty() {
      fail Mistake { line: row.line, message: "the code is blank" }
    }

    if positions.get(code) is some(first) {
      fail Mistake { line: row.line, message: "\"{code}\" is already on line {rows[first].line}" }
    }

    positions[code] = at
  }

  positions
}

pub fn Classification.size(self) -> Size { @categories.size }

pub fn Classification.find(self, code: Str) -> Cause? { @by_code.get(code) }

pub spec fn Classification.position(self, code: Str) -> Cause? { @by_code.get(code) }

// Looks up a code that another file has on this line.
pub fn Classification.resolve(self, code: Str, line: Size) -> Cause {
  @find(code) else fail Mistake { line, message: "\"{code}\" isn't in the list of causes" }
}

// Returns the categories that have no parent.
pub fn Classification.top(self) -> List<Cause> {
  claim result == @children_of(none)

  var top = List<Cause>()
  for cause, category in @categories {
    if category.parent is none { top.push(cause) }
  }

  top
}

// For each category, lists those that are directly under it.
pub fn Classification.children(self) -> List<List<Cause>> {
  claim result.size == @categories.size
  claim every heading, children in result { children == @children_of(heading) }

  var children = List.filled(@size(), List<Cause>())
  for cause, category in @categories {
    invariant every heading, found in children {
      found == range_list(0, cause).filter(each => @parent(each) == heading)
    }

    if category.parent is some(parent) { children[parent].push(cause) }
  }

  children
}

// Returns the categories that this one is under, from its parent up.
pub fn Classification.ancestors(self, cause: Cause) -> List<Cause> {
  claim every heading: Cause {
    result.has(heading) == (heading != cause and @is_within(cause, heading))
  }

  var ancestors = List<Cause>(), current = cause
  while @categories[current].parent is some(parent) {
    invariant every heading: Cause {
      (heading != cause and @is_within(cause, heading))
        == (ancestors.has(heading) or (heading != current and @is_within(current, heading)))
    }

    ancestors.push(parent)
    current = parent
  }

  ancestors
}

// Whether a category is one of these, or is under one.
pub fn Classification.is_within_any(self, cause: Cause, headings: Set<Cause>) -> Bool {
  claim result == any heading in headings { @is_within(cause, heading) }

  headings.has(cause) or @ancestors(cause).any(heading => headings.has(heading))
}

// Returns these categories, and all the headings above them.
pub fn Classification.with_headings(self, causes: [Cause]) -> Set<Cause> {
  claim every heading: Cause {
    result.has(heading) == any cause in causes { @is_within(cause, heading) }
  }

  var found = Set.of(causes)
  for at, cause in causes {
    invariant every heading: Cause {
      found.has(heading)
        == (causes.has(heading) or any done in causes[..at] { @is_within(done, heading) })
    }

    found.extend(@ancestors(cause))
  }

  found
}

pub spec fn Classification.are_descendants(self, under: [List<Cause>]) -> Bool {
  under.size == @categories.size and every heading, causes in under {
    every cause: Cause {
      causes.has(cause) == (cause != heading and @is_within(cause, heading))
    }
  }
}

// For each category, lists all that are under it, at any depth.
pub fn Classification.descendants(self) -> List<List<Cause>> {
  claim @are_descendants(result)

  var under = List.filled(@size(), List<Cause>())
  for cause in 0..@size() {
    invariant every heading, causes in under {
      every each: Cause {
        causes.has(each) == (each < cause and each != heading and @is_within(each, heading))
      }
    }

    spec before = under
    headings = @ancestors(cause)
    for at, heading in headings {
      invariant every other, causes in under {
        every each: Cause {
          causes.has(each)
            == (before[other].has(each) or (each == cause and headings[..at].has(other)))
        }
      }

      under[heading].push(cause)
    }
  }

  under
}

// Given a count for each category, adds to each the counts of all that are under it.
pub fn Classification.roll_up(self, counts: [Int]) -> List<Int> {
  require counts.size == @categories.size
  claim result.size == counts.size
  claim every heading, total in result { total == @total_within(counts, heading) }

  var totals = copy counts

  for cause, category in reverse @categories {
    invariant every heading, total in totals { total == @added(counts, cause, heading) }

    prove every heading in 0..counts.size {
      @added(counts, cause, heading)
        == totals[heading] + if category.parent == heading { totals[cause] } else { 0 }
    } by {
      step_adds_count(self, counts, cause, heading)
    }

    if category.parent is some(parent) { totals[parent] += totals[cause] }
  }

  totals
}

// Given a total for each category, adds a count to those of some.
pub fn add_to_each(edit totals: List<Int>, causes: Set<Cause>, count: Size) {
  claim totals.size == (old totals).size
  claim every cause, total in totals {
    total == (old totals)[cause] + if causes.has(cause) { count } else { 0 }
  }

  for cause in causes {
    invariant every each, total in totals {
      total == (old totals)[each] + if causes.has(each) and not _rest.has(each) { count } else { 0 }
    }

    totals[cause] += count
  }
}
