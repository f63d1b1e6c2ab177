// A list of causes of death, in which a category may be under a broader one.
import ./records { Mistake, Record }

// A category's position in its list.
pub type Cause = Size

pub data Category { code: Text, title: Text, parent: Cause? }

// The categories are in outline order: each is followed by those that are under it.
pub type Classification { pub readonly categories: List<Category>, by_code: Map<Text, Cause> }

// Reads the columns code, title and parent. A parent may be on any line.
pub fn read(text: Str) -> Classification {
  rows = records.read(text, ["code", "title", "parent"])
  var list = Classification { categories: [], by_code: Map() }
  for at in outline_order(rows) {
    cells = rows[at].cells
    list.by_code[cells[0]] = list.categories.size
    list.categories.push(Category { code: cells[0], title: cells[1], parent: list.find(cells[2]) })
  }

  // A walk down from the top reaches every category, unless some parents go round in a circle.
  if rows.first_where(row => list.find(row.cells[0]) is none) is some(row) {
    fail Mistake { line: row.line, message: "the parents of \"{row.cells[0]}\" form a circle" }
  }

  list
}

// Returns the positions of the rows that are reached from the top. Siblings keep the file's order.
fn outline_order(rows: [Record]) -> List<Size> {
  positions = positions_by_code(rows)
  var children = List.filled(rows.size, List<Size>()), pending = List<Size>()
  for at, row in reverse rows {
    parent = row.cells[2]
    if parent.is_empty() {
      pending.push(at)
    } else {
      above = positions.get(parent)
        else fail Mistake { line: row.line, message: "the parent \"{parent}\" isn't in this list" }
      children[above].push(at)
    }
  }

  var order = List<Size>()
  while pending.pop() is some(at) {
    order.push(at)
    pending.extend(children[at])
  }

  order
}

fn positions_by_code(rows: [Record]) -> Map<Text, Size> {
  var positions = Map<Text, Size>()
  for at, row in rows {
    code = row.cells[0]
    if code.is_empty() {
      fail Mistake { line: row.line, message: "the code is blank" }
    }

    if positions.get(code) is some(first) {
      fail Mistake { line: row.line, message: "\"{code}\" is already on line {rows[first].line}" }
    }

    positions[code] = at
  }

  positions
}

pub fn Classification.size(self) -> Size { @categories.size }

pub fn Classification.find(self, code: Str) -> Cause? { @by_code.get(code) }

// Looks up a code that another file has on this line.
pub fn Classification.resolve(self, code: Str, line: Size) -> Cause {
  @find(code) else fail Mistake { line, message: "\"{code}\" isn't in the list of causes" }
}

// Returns the categories that this one is under, from its parent up.
pub fn Classification.ancestors(self, cause: Cause) -> List<Cause> {
  var ancestors = List<Cause>(), current = cause
  while @categories[current].parent is some(parent) {
    ancestors.push(parent)
    current = parent
  }

  ancestors
}

// For each category, lists all that are under it, at any depth.
pub fn Classification.descendants(self) -> List<List<Cause>> {
  var under = List.filled(@size(), List<Cause>())
  for cause in 0..@size() {
    for heading in @ancestors(cause) { under[heading].push(cause) }
  }

  under
}

// Given a count for each category, adds to each the counts of all that are under it.
pub fn Classification.roll_up(self, counts: [Int]) -> List<Int> {
  var totals = copy counts
  for cause, category in reverse @categories {
    if category.parent is some(parent) { totals[parent] += totals[cause] }
  }

  totals
}
