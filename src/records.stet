// Reads the rows of a CSV file that a person made, finding its columns by name.
import csv
import unicode

// Something wrong in an input file.
pub data Mistake { line: Size, message: Text }

// `cells` has one cell for each column that was asked for, in that order.
pub data Record { line: Size, cells: List<Text> }

// Cells are trimmed, rows with nothing in them are left out, and other columns are ignored.
pub fn read(text: Str, columns: [Str]) -> List<Record> {
  read_records(text, columns) catch csv.ParseError(e) {
    fail Mistake { line: e.line, message: "{e.kind.message()}" }
  }
}

// Whether `read` would find all of these columns.
pub fn has_columns(text: Str, columns: [Str]) -> Bool { separator(text, columns) is not none }

// The library's named reader would refuse a repeated name even in a column that's ignored.
fn read_records(text: Str, columns: [Str]) -> List<Record> {
  // If no separator gives the columns, the likeliest one shows what the real mistake is.
  var reader = csv.reader(text, separator(text, columns) else csv.guess_separator(text))
  names = read_names(edit reader)
  var positions = List<Size>()
  for column in columns {
    position = names.find_where(name => name == column)
      else fail Mistake { line: reader.line, message: "there's no column called \"{column}\"" }
    if names.count(name => name == column) > 1 {
      fail csv.ParseError { line: reader.line, kind: :duplicate_column }
    }

    positions.push(position)
  }

  var records = List<Record>()
  while reader.next() {
    if reader.row.size != names.size {
      fail csv.ParseError { line: reader.line, kind: :wrong_cell_count }
    }

    if reader.row.all(cell => unicode.trim(cell).is_empty()) { continue }
    cells: List<Text> = positions.map(position => copy unicode.trim(reader.row[position]))
    records.push(Record { line: reader.line, cells })
  }

  records
}

// Returns the likeliest separator that gives the header these columns.
fn separator(text: Str, columns: [Str]) -> csv.Separator? {
  candidates: List<csv.Separator> = [csv.guess_separator(text), ',', ';', '\t', '|']
  for candidate in candidates {
    var reader = csv.reader(text, candidate)
    names = read_names(edit reader) catch csv.ParseError(_) { continue }
    if columns.all(column => names.any(name => name == column)) { return candidate }
  }

  none
}

fn read_names(edit reader: csv.Reader) -> List<Text> {
  if reader.next() { reader.row.map(name => unicode.trim(name).lower_ascii()) } else { [] }
}
