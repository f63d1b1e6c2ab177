// Reads the rows of a CSV file that a person made, finding its columns by name.
import csv
import unicode

// Something wrong in an input file.
pub data Mistake { line: Size, message: Text }

// `cells` has one cell for each column that was asked for, in that order.
pub data Record { line: Size, cells: List<Text> }

// Cells are trimmed, rows with nothing in them are left out, and other columns are ignored.
pub fn read(text: Str, columns: [Str]) -> List<Record> {
  read_records(text, columns) catch csv.ParseError(e) {
    fail Mistake { line: e.line, message: "{e.kind.message()}" }
  }
}

fn read_records(text: Str, columns: [Str]) -> List<Record> {
  var reader = csv.named_reader(text, csv.guess_separator(text))
  reader.rename_columns(name => unicode.trim(name).lower_ascii())
  var positions = List<Size>()
  for column in columns {
    position = reader.names.find_where(name => name == column)
      else fail Mistake { line: reader.line, message: "there's no column called \"{column}\"" }
    positions.push(position)
  }

  var records = List<Record>()
  while reader.next() {
    if reader.row.all(cell => unicode.trim(cell).is_empty()) { continue }
    cells: List<Text> = positions.map(position => copy unicode.trim(reader.row[position]))
    records.push(Record { line: reader.line, cells })
  }

  records
}
