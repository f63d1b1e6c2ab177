// A study is a folder of CSV files with fixed names. This is the only module that reads them.
import io
import ./classification { Classification }
import ./counts { Year }
import ./jumps { Changeover }
import ./records { Mistake }
import ./sheets { Pairing }
import ./succession { Succession }

// A file can't be read, or has a mistake in it.
pub data BadInput { message: Text }

// The two lists, what ties them together, and the sample that was coded under both.
pub data Study {
  folder: Path,
  old_list: Classification,
  new_list: Frozen<Classification>,
  was: Succession,         // This is blank if the column is missing, or wasn't read.
  missing_was: BadInput?,  // The mistake to name if a table can't do without that column.
  pairing: Pairing,
}

pub fn Study.load(folder: Path, reads_was: Bool) -> Study {
  old_list = parse_file(folder, "old-list.csv", text => classification.read(text))
  new_text = read_file(folder, "new-list.csv")
  new_list = Frozen.of(classification.read(new_text)) catch e { fail in_file("new-list.csv", e) }
  old_sheets = parse_file(folder, "old-sheets.csv", text => sheets.read(text, old_list))
  new_sheets = parse_file(folder, "new-sheets.csv", text => sheets.read(text, new_list))
  (was, missing_was) = if reads_was {
    read_was(new_text, old_list, new_list)
  } else {
    (Succession.blank(old_list, new_list), none)
  }

  Study {
    folder,
    old_list,
    new_list,
    was,
    missing_was,
    pairing: sheets.pair(old_sheets, new_sheets),
  }
}

// Fails for a mistake in the column, but returns the mistake if there's no such column.
fn read_was(
  text: Str,
  old_list: Classification,
  new_list: Frozen<Classification>,
) -> (Succession, BadInput?) {
  was = succession.read(text, old_list, new_list) catch e {
    mistake = in_file("new-list.csv", e)
    if succession.has_was_column(text) { fail mistake }
    return (Succession.blank(old_list, new_list), mistake)
  }

  (was, none)
}

// The counts are read only for the tables that need them, so a sample can be checked without any.
pub fn Study.old_years(self) -> List<Year> {
  parse_file(@folder, "old-counts.csv", text => counts.read(text, @old_list))
}

// Returns the two years to compare. Without `was`, no cause has an earlier count to compare with.
pub fn Study.changeover(self) -> Changeover {
  if @missing_was is some(mistake) { fail mistake }

  old_years = @old_years()
  new_years = parse_file(@folder, "new-counts.csv", text => counts.read(text, @new_list))
  jumps.changeover(old_years, new_years) else fail BadInput {
    message: "a jump needs a first year in new-counts.csv, and an earlier one in old-counts.csv",
  }
}

fn parse_file<T: Owned>(folder: Path, name: Str, parse: fn(Str) -> T fails Mistake) -> T {
  text = read_file(folder, name)
  parse(text) catch e { fail in_file(name, e) }
}

fn read_file(folder: Path, name: Str) -> Text {
  io.read_text("{folder}/{name}") catch e { fail BadInput { message: "{e.unquoted()}" } }
}

fn in_file(name: Str, mistake: Mistake) -> BadInput {
  BadInput { message: "{name}, line {mistake.line}: {mistake.message}" }
}
