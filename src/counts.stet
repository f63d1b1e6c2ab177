// Yearly counts of deaths, as they were published under one list.
import ./classification { Cause, Classification }
import ./records { Mistake, Record }

// Many times the whole world's deaths. Restating counts in billionths, which have to fit in an Int.
pub const max_deaths_a_year = 1_000_000_000

// `deaths` has a count for each category of the list, which leaves out the categories under it.
pub data Year { number: Int, deaths: List<Size> }

// Reads the columns year, cause and deaths, and returns the years in order. A cause that has no row
// in a year had no deaths.
pub fn read(text: Str, list: Classification) -> List<Year> {
  var rows_by_year = Map<Int, List<Record>>()
  for row in records.read(text, ["year", "cause", "deaths"]) {
    rows_by_year.get_or_insert(whole_number(row, 0, "the year", 9999), []).push(row)
  }

  var years = List<Year>()
  for number, rows in rows_by_year { years.push(read_year(number, rows, list)) }
  years.sort_by(year => year.number)
  years
}

spec fn deaths_on(row: Record) -> Int {
  if row.cells.get(2) is some(cell) and cell.parse_digits(10) is some(count) { count } else { 0 }
}

fn read_year(number: Int, rows: [Record], list: Classification) -> Year {
  // Each row is counted once, and none replaces another.
  claim if succeeds {
    result.number == number
      and result.deaths.sum() == rows.sum(row => deaths_on(row))
      and result.deaths.sum() <= max_deaths_a_year
  }

  var deaths = List.filled(list.size(), Size(0)), lines = Map<Cause, Size>(), total = 0
  for at, row in rows {
    invariant total == deaths.sum() and total == rows[..at].sum(done => deaths_on(done))
    invariant every cause, count in deaths { count == 0 or lines.has(cause) }

    code = row.cells[1]
    cause = list.resolve(code, row.line)
    if lines.get(cause) is some(first) {
      fail Mistake { line: row.line, message: "\"{code}\" in {number} is already on line {first}" }
    }

    lines[cause] = row.line
    deaths[cause] = whole_number(row, 2, "the number of deaths", max_deaths_a_year)
    total += deaths[cause]
    if total > max_deaths_a_year {
      fail Mistake { line: row.line, message: "{number} has more than a billion deaths" }
    }
  }

  Year { number, deaths }
}

fn whole_number(row: Record, column: Size, what: Str, highest: Size) -> Size {
  cell = row.cells[column]
  if cell.parse_digits(10) is some(number) and number <= highest { return Size(number) }
  fail Mistake {
    line: row.line,
    message: "{what} has to be a whole number from 0 to {highest}, not \"{cell}\"",
  }
}

// A heading's count is taken as deaths coded to the heading itself. If it's as large as all that's
// under it, it's more likely a subtotal, or from a table that's coarser than the sample's coding.
pub fn likely_subtotals(list: Classification, years: [Year]) -> Set<Cause> {
  headings = Set.of(list.categories.filter_map(category => category.parent))
  var found = Set<Cause>()
  for year in years {
    totals = list.roll_up(year.deaths.map(count => Int(count)))
    for heading in headings {
      own = year.deaths[heading]
      if own > 0 and own >= totals[heading] - own { found.add(heading) }
    }
  }

  found
}
