// Writes a generated study as files, and reads back what the command prints for it.
import csv
import server/scenarios { run_command }
import ../small_study { SheetRows, SmallStudy }
import ./wording { named }
import ./world { World, Yearly, codes, old_years }

// A count of 0 is left out, apart from the first, without which the year might have no row.
fn count_rows(year: Int, side: Str, counts: Yearly) -> Text {
  listed = codes.filter(code => code == 0 or counts[code] > 0)
  listed.map(code => "{year},{side}{code},{counts[code]}\n").join("")
}

pub fn files_of(world: World) -> SmallStudy {
  var old_list = "", new_list = ""
  for code in codes {
    old_list.add("O{code},Old {code},{named("O", world.old_list.parent(code))}\n")
    was = world.was[code].map(source => "O{source}").join(";")
    new_list.add("N{code},New {code},{named("N", world.new_list.parent(code))},{was}\n")
  }

  old_counts = old_years.map(year => count_rows(year, "O", world.counts(year))).join("")
  new_counts = count_rows(world.first_new_year + 1, "N", world.later)
    + count_rows(world.first_new_year, "N", world.after)

  var old_sheets = "", new_sheets = ""
  for id, death in world.deaths() {
    if death.old_team is not :no_sheet {
      old_sheets.add("{id},{named("O", death.old_team.code())}\n")
    }
  }

  for id, death in reverse world.deaths() {
    if death.new_team is not :no_sheet {
      new_sheets.add("{id},{named("N", death.new_team.code())}\n")
    }
  }

  sheets = SheetRows { old_team: old_sheets, new_team: new_sheets }
  SmallStudy { old_list, new_list, sheets, old_counts, new_counts }
}

// A row that the command printed, with its table's headings.
pub data Row { headings: List<Text>, cells: List<Text> }

pub fn Row.text(self, column: Str) -> Text {
  @cells[@headings.find_where(heading => heading == column) else panic("the table has that column")]
}

pub fn Row.number(self, column: Str) -> Int {
  @text(column).to_int() else panic("a count is a whole number")
}

// A table that the command printed as CSV.
pub data Printed { rows: List<Row>, notes: Text }

// `section` is a table's name, and then any other options.
pub fn printed(world: World, section: Str) -> Printed {
  outcome = run_command("s --min-pairs {world.minimum} --only {section} --csv")
  expect outcome.exit_code == 0
  lines = csv.rows(outcome.stdout, ',')
  Printed {
    rows: lines[1..].map(cells => Row { headings: lines[0], cells }),
    notes: outcome.stderr,
  }
}

pub fn Printed.cells(self) -> List<List<Text>> { @rows.map(row => copy row.cells) }

// The same, with just these columns.
pub fn Printed.columns(self, names: [Str]) -> List<List<Text>> {
  @rows.map(row => names.map(name => row.text(name)))
}

// Returns a figure of a new cause, or with none of the unsupported deaths. A table has no row for a
// cause whose figures are all 0.
pub fn Printed.figure(self, code: Int?, column: Str) -> Int {
  row = @rows.first_where(each => each.text("new") == named("N", code)) else return 0
  row.number(column)
}
