// A study is a folder of CSV files with fixed names. This is the only module that reads them.
import io
import ./classification { Classification }
import ./counts { Year }
import ./jumps { Changeover }
import ./records { Mistake }
import ./sheets { Pairing }
import ./succession { Succession }

// A file can't be read, or has a mistake in it.
pub data BadInput { message: Text }

// The two lists, and the sample that was coded under both.
pub data Study { old_list: Classification, new_list: Classification, pairing: Pairing }

pub fn load(folder: Path) -> Study {
  old_list = parse_file(folder, "old-list.csv", text => classification.read(text))
  new_list = parse_file(folder, "new-list.csv", text => classification.read(text))
  old_sheets = parse_file(folder, "old-sheets.csv", text => sheets.read(text, old_list))
  new_sheets = parse_file(folder, "new-sheets.csv", text => sheets.read(text, new_list))
  Study { old_list, new_list, pairing: sheets.pair(old_sheets, new_sheets) }
}

// The counts are read only for the tables that need them, so a sample can be checked without any.
pub fn Study.old_years(self, folder: Path) -> List<Year> {
  parse_file(folder, "old-counts.csv", text => counts.read(text, @old_list))
}

pub fn Study.changeover(self, folder: Path) -> Changeover {
  old_years = @old_years(folder)
  new_years = parse_file(folder, "new-counts.csv", text => counts.read(text, @new_list))
  jumps.changeover(old_years, new_years) else fail BadInput {
    message: "a jump needs a first year in new-counts.csv, and an earlier one in old-counts.csv",
  }
}

pub fn Study.succession(self, folder: Path) -> Succession {
  parse_file(folder, "new-list.csv", text => succession.read(text, @old_list, @new_list))
}

// The same, or none if the new list has no `was` column.
pub fn Study.succession_if_given(self, folder: Path) -> Succession? {
  parse_file<Succession?>(folder, "new-list.csv", text => {
    if succession.has_was_column(text) { succession.read(text, @old_list, @new_list) } else { none }
  })
}

fn parse_file<T: Owned>(folder: Path, name: Str, parse: fn(Str) -> T fails Mistake) -> T {
  text = io.read_text("{folder}/{name}") catch e { fail BadInput { message: "{e.unquoted()}" } }
  parse(text) catch e {
    fail BadInput { message: "{name}, line {e.line}: {e.message}" }
  }
}
