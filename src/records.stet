// Reads the rows of a CSV file that a person made, finding its columns by name.
import csv
import scan
import unicode

// Something wrong in an input file.
pub data Mistake { line: Size, message: Text }

// `cells` has one cell for each column that was asked for, in that order.
pub data Record { line: Size, cells: List<Text> }

// Cells are trimmed, rows with nothing in them are left out, and other columns are ignored.
pub fn read(text: Str, columns: [Str]) -> List<Record> {
  read_records(text, columns) catch csv.ParseError(e) {
    fail Mistake { line: e.line, message: "{e.kind.message()}" }
  }
}

// Whether `read` would find all of these columns.
pub fn has_columns(text: Str, columns: [Str]) -> Bool { separator(text, columns) is not none }

// The library's named reader would refuse a repeated name even in a column that's ignored.
fn read_records(text: Str, columns: [Str]) -> List<Record> {
  // If no separator gives the columns, the likeliest one shows what the real mistake is.
  chosen = separator(text, columns) else csv.guess_separator(text)
  ditto = first_ditto(text, chosen)
  var reader = csv.reader(text, chosen)
  _ = next_row(edit reader, ditto)
  names = column_names(reader.row)
  var positions = List<Size>()
  for column in columns {
    position = names.find_where(name => name == column)
      else fail Mistake { line: reader.line, message: "there's no column called \"{column}\"" }
    if names.count(name => name == column) > 1 {
      fail csv.ParseError { line: reader.line, kind: :duplicate_column }
    }

    positions.push(position)
  }

  var records = List<Record>()
  while next_row(edit reader, ditto) {
    if reader.row.size != names.size {
      fail csv.ParseError { line: reader.line, kind: :wrong_cell_count }
    }

    if reader.row.all(cell => unicode.trim(cell).is_empty()) { continue }
    cells: List<Text> = positions.map(position => copy unicode.trim(reader.row[position]))
    records.push(Record { line: reader.line, cells })
  }

  records
}

// Returns the likeliest separator that gives the header these columns.
fn separator(text: Str, columns: [Str]) -> csv.Separator? {
  candidates: List<csv.Separator> = [csv.guess_separator(text), ',', ';', '\t', '|']
  for candidate in candidates {
    var reader = csv.reader(text, candidate)
    _ = reader.next() catch csv.ParseError(_) { continue }
    names = column_names(reader.row)
    if columns.all(column => names.any(name => name == column)) { return candidate }
  }

  none
}

fn column_names(header: [Text]) -> List<Text> {
  header.map(name => unicode.trim(name).lower_ascii())
}

// Stops at the row that runs past the line of a ditto mark, even if the library can't finish that
// row. A mistake that comes before the mark is named first.
fn next_row(edit reader: csv.Reader, ditto: Size?) -> Bool {
  line = ditto else return reader.next()
  mistake = Mistake {
    line,
    message: "a quote that looks like a ditto mark would join this row to the next",
  }

  has_row = reader.next() catch e {
    if e.line > line { fail mistake }
    fail e
  }

  if has_row and reader.line + reader.row.sum(cell => cell.count("\n")) > line { fail mistake }
  has_row
}

// To CSV, a lone quote opens a cell that takes in every row up to the next quote. Returns the line
// of the first quote that opens a cell of several lines, and looks like a whole cell by itself.
fn first_ditto(text: Str, separator: csv.Separator) -> Size? {
  var scanner = scan.new(text)
  loop {
    _ = scanner.eat_until('"')
    opening = scanner.offset()
    if scanner.is_at_end() { return none }

    // A doubled quote doesn't end the cell.
    while scanner.eat("\"") {
      _ = scanner.eat_until('"')
      _ = scanner.eat("\"")
    }

    (first_line, rest) = scanner.text_since(opening + 1).cut('\n')
    if rest is not none and unicode.trim(first_line.cut(separator).0).is_empty() {
      return text[..opening].count("\n") + 1
    }
  }
}
