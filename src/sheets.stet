// The two teams' coding sheets, and how they're paired.
import ./classification { Cause, Classification }
import ./records { Mistake, Record }

// One team's sheets, by id. A sheet that the team left blank has no cause.
pub type Sheets = Map<Text, Cause?>

// A death that both teams coded.
pub data Pair { old_cause: Cause, new_cause: Cause }

// A death that at least one of the teams didn't code.
pub data Unpaired { old_cause: Cause?, new_cause: Cause? }

pub data Pairing { pairs: Map<Text, Pair>, unpaired: Map<Text, Unpaired> }

// Reads the columns id and cause.
pub fn read(text: Str, list: Classification) -> Sheets {
  from_rows(records.read(text, ["id", "cause"]), list)
}

spec fn is_kept(row: Record, sheets: Sheets, list: Classification) -> Bool {
  row.cells.get(0) is some(id)
    and row.cells.get(1) is some(code)
    and sheets.get(id) is some(cause)
    and if code.size == 0 {
      cause is none
    } else {
      cause is not none and cause == list.position(code)
    }
}

fn from_rows(rows: [Record], list: Classification) -> Sheets {
  // Each row is a sheet of its own, with the cause that the row gives.
  claim if succeeds {
    result.size == rows.size and every row in rows { is_kept(row, result, list) }
  }

  var sheets = Map<Text, Cause?>()
  for row in rows {
    id = row.cells[0]
    code = row.cells[1]
    if id.is_empty() { fail Mistake { line: row.line, message: "the id is blank" } }
    if sheets.has(id) {
      first = rows.first_where(other => other.cells[0] == id) else panic("the id came from a row")
      fail Mistake { line: row.line, message: "sheet \"{id}\" is already on line {first.line}" }
    }

    sheets[id] = if code.is_empty() { none } else { list.resolve(code, row.line) }
  }

  sheets
}

spec fn coded(sheets: Sheets, id: Text) -> Cause? { sheets.get(id) else none }

// What the two teams gave for a sheet, if they both coded it.
pub spec fn both_coded(old_sheets: Sheets, new_sheets: Sheets, id: Text) -> Pair? {
  Pair { old_cause: try coded(old_sheets, id), new_cause: try coded(new_sheets, id) }
}

pub fn pair(old_sheets: Sheets, new_sheets: Sheets) -> Pairing {
  // The pairs are exactly the sheets that both teams coded, with the causes that they gave.
  claim every id: Text {
    result.pairs.has(id)
      == (coded(old_sheets, id) is not none and coded(new_sheets, id) is not none)
  }

  claim every id, found in result.pairs {
    coded(old_sheets, id) == found.old_cause and coded(new_sheets, id) == found.new_cause
  }

  // Every other sheet is set apart to be listed.
  claim every id: Text {
    result.unpaired.has(id)
      == ((old_sheets.has(id) or new_sheets.has(id)) and not result.pairs.has(id))
  }

  claim every id, sheet in result.unpaired {
    sheet.old_cause == coded(old_sheets, id) and sheet.new_cause == coded(new_sheets, id)
  }

  var pairs = Map<Text, Pair>(), unpaired = Map<Text, Unpaired>()
  for id, old_cause in old_sheets {
    invariant every done, _ in pairs { old_sheets.has(done) and not _rest.has(done) }
    invariant every done, _ in unpaired {
      old_sheets.has(done) and not _rest.has(done) and not pairs.has(done)
    }

    new_cause: Cause? = new_sheets.get(id) else none
    if old_cause is some(source) and new_cause is some(target) {
      pairs[id] = Pair { old_cause: source, new_cause: target }
    } else {
      unpaired[id] = Unpaired { old_cause, new_cause }
    }
  }

  for id, new_cause in new_sheets {
    if not old_sheets.has(id) { unpaired[id] = Unpaired { old_cause: none, new_cause } }
  }

  Pairing { pairs, unpaired }
}
