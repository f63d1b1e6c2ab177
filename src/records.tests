test "columns are found by name, as a spreadsheet writes them" {
  text = "\u{feff}Cause ;coder; ID\r\n A1 ;ann;7\r\n;;\r\n\r\n\"B;2\";bo;8\r\n"
  expect read(text, ["id", "cause"])
    == [Record { line: 2, cells: ["7", "A1"] }, Record { line: 5, cells: ["8", "B;2"] }]
}

test "a file that isn't a table with those columns is refused" {
  expect read("", ["id"]) fails Mistake { line: 1, message: "there's no column called \"id\"" }
  expect read("id,ID\n1,2\n", ["id"]) fails Mistake { line: 1, .. }
  expect read("id,cause\n1,A\n2\n", ["id"]) fails Mistake { line: 3, .. }
  expect read("id,cause\n1,\"A\n", ["id"]) fails Mistake { line: 2, .. }
}

test "a column is found or missed whatever the separator" {
  expect has_columns("id;coder, site, date, note; Cause\n", ["id", "cause"])
  expect not has_columns(each("", "id,code\n", "id;note, cause, date\n"), ["id", "cause"])
}

test "a row isn't dropped or cut short because of what's in its other cells" {
  expect read("id,cause,note\n,,lost?\n#1,A,\n", ["id", "cause"])
    == [Record { line: 2, cells: ["", ""] }, Record { line: 3, cells: ["#1", "A"] }]
  expect read("year,deaths\n1998,1,200\n", ["deaths"]) fails Mistake { line: 2, .. }
  expect read("code,was\nA,B;C;D;E\n", ["was"]) == [Record { line: 2, cells: ["B;C;D;E"] }]
}

test "a column that's ignored may have any name" {
  text = each(
    "id,cause,note,note\n7,A,x,y\n",
    "id,Coder,cause,coder\n7,x,A,y\n",
    "id;cause;coder, site, date, note\n7;A;ann, ward 3\n",
  )

  expect read(text, ["id", "cause"]) == [Record { line: 2, cells: ["7", "A"] }]
}

// What a person might put in a column of their own, as its name or in a row.
const remarks: List<Text> = [
  "", "note", " Note", "a, b, c, d, e", "a;b;c;d;e", "a|b|c|d", "a\tb\tc\td",
]

type Remark = Int where 0 <= it < 7

data OtherColumn { position: u8, name: Remark, cell: Remark }

test "other columns change nothing that's read" (others: List<OtherColumn>) {
  var names: List<Text> = ["id", "cause"], cells: List<Text> = ["7", "A"]
  for other in others {
    at = Int(other.position) % (names.size + 1)
    names.insert(at, remarks[other.name])
    cells.insert(at, remarks[other.cell])
  }

  var writer = csv.Writer.for_programs(each(',', ';', '\t', '|'))
  writer.write_row(names)
  writer.write_row(cells)
  expect read(writer.take_text(), ["id", "cause"]) == [Record { line: 2, cells: ["7", "A"] }]
}

// What a person might type in a cell by hand. A bar stands for the separator.
table Typed           | text: Str {
  blank               | ""
  word                | "yearbook"
  ditto               | "\""
  ditto_and_spaces    | "\" \u{a0}"
  quoted_nothing      | "\"\""
  quoted_quote        | "\"\"\"\""
  quoted_separator    | "\"|\""
  two_lines           | "\"a|\nb\""
  quotes_on_two_lines | "\"\"\"\n\"\"|\"\"\n\""
}

data TypedRow { first: Typed, last: Typed }

test "every row that was typed is read, or else the first ditto mark is named" (
  rows: List<TypedRow>,
) {
  line_end = each("\n", "\r\n")
  var text = "first|id|last{line_end}", expected = List<Record>(), ditto: Size? = none
  for id, row in rows {
    expected.push(Record { line: text.count("\n") + 1, cells: ["{id}"] })
    for (cell, after) in [(row.first, "|{id}|"), (row.last, "{line_end}")] {
      if ditto is none and cell is :ditto | :ditto_and_spaces { ditto = text.count("\n") + 1 }
      text.add(cell.text + after)
    }
  }

  file = text.replace("|", each(",", ";", "\t", "|"))
  if ditto is some(first) {
    named = {
      _ = read(file, ["id"])
      0
    } catch mistake {
      mistake.line
    }

    expect named == first
  } else {
    expect read(file, ["id"]) == expected
  }
}

test "a ditto mark is refused in a header, in a blank row, and before spaces" {
  expect read("id,\"\n1,\"\n2,\n", ["id"]) fails Mistake { line: 1, .. }
  expect read("id\n\n\"\n\"\n", ["id"]) fails Mistake { line: 3, .. }
  expect read("id,a,b\n1,\" \t,x\n2,\",y\n", ["id"]) fails Mistake { line: 2, .. }
}

test "a mistake that comes before a ditto mark is named first" {
  expect read("id,note\n1\n2,\"\n3,\"\n", ["id"]) fails Mistake { line: 2, .. }
  expect read("id,note\n1,5\"\n2,\"\n", ["id"]) fails Mistake {
    line: 2,
    message: "an unquoted cell contains a quote",
  }
}

test "only the file's own separator makes a quote a ditto mark" {
  expect read("id;note\n1;\", and\nmore\"\n", ["id"]) == [Record { line: 2, cells: ["1"] }]
}
