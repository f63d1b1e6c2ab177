// Lays out a table for a terminal, or as CSV.
import csv
import printf
import unicode

pub data Column { heading: Text, align: unicode.Align }

pub data Table {
  title: Text,
  notes: List<Text>,  // What a reader needs to know to trust the rows.
  columns: List<Column>,
  rows: List<List<Text>>,
}

pub fn words(heading: Str) -> Column { Column { heading, align: :left } }

pub fn numbers(heading: Str) -> Column { Column { heading, align: :right } }

// How numbers are written. CSV has them plain, so that a spreadsheet or a program can use them.
pub type Style = terminal | csv

pub type Percent = Decimal(1)
pub type Ratio = Decimal(3)

pub fn Style.count(self, count: Int) -> Text {
  match self {
    :terminal => count.with_commas()
    :csv => "{count}"
  }
}

pub fn Style.change(self, change: Int) -> Text {
  if self is :terminal and change > 0 { "+{@count(change)}" } else { @count(change) }
}

// A value that may only be known to lie between two ends takes one column, or two in CSV.
pub fn Style.range_columns(self, heading: Str) -> List<Column> {
  match self {
    :terminal => [numbers(heading)]
    :csv => [numbers("{heading} low"), numbers("{heading} high")]
  }
}

pub fn Style.range_cells(self, low: Str, high: Str) -> List<Text> {
  match self {
    :terminal => if low == high { [low] } else { ["{low} to {high}"] }
    :csv => [low, high]
  }
}

pub fn Table.to_text(self) -> Text {
  var text = "{@title}\n{"=".repeat(@title.size)}\n{@notes_text()}"
  if not @rows.is_empty() {
    lines = [@headings()] + @rows
    text.add("\n{unicode.format_table(lines, @columns.map(column => column.align))}")
  }

  text
}

// This leaves out the title and the notes.
pub fn Table.to_csv(self) -> Text {
  var writer = csv.Writer.for_people(',', line_ending: :lf)
  writer.write_row(@headings())
  for row in @rows { writer.write_row(row) }
  writer.take_text()
}

pub fn Table.notes_text(self) -> Text {
  @notes.map(note => "{printf.replace_control_chars(note)}\n").join("")
}

fn Table.headings(self) -> List<Text> { @columns.map(column => column.heading) }
