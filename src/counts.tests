fn years_of(rows: Str) -> List<Year> {
  read("year,cause,deaths\n{rows}", classification.read("code,title,parent\nA,,\nB,,\n"))
}

test "years are put in order, and a missing row is no deaths" {
  expect years_of("1998,B,5\n1997,B,0\n1998,A,999999995\n")
    == [Year { number: 1997, deaths: [0, 0] }, Year { number: 1998, deaths: [999_999_995, 5] }]
}

test "a count is a whole number, and a suppressed one isn't taken for 0" {
  cell = each("", "-1", "1.5", "<5", "1 200", "1000000001", "99999999999999999999999")
  message = "the number of deaths has to be a whole number from 0 to 1000000000, not \"{cell}\""
  expect years_of("1998,A,{cell}\n") fails Mistake { line: 2, message: message }
}

test "other mistakes in the counts are refused" {
  expect years_of("19988,A,1\n") fails Mistake { line: 2, .. }
  expect years_of("1998,Total,1\n") fails Mistake { line: 2, .. }
  expect years_of("1998,A,0\n1997,A,1\n1998,A,1\n") fails Mistake {
    line: 4,
    message: "\"A\" in 1998 is already on line 2",
  }

  expect years_of("1998,A,1000000000\n1998,B,1\n") fails Mistake {
    line: 3,
    message: "1998 has more than a billion deaths",
  }
}

test "a heading with at least as many deaths as are under it is a likely subtotal" {
  list = classification.read("code,title,parent\nA,,\nA1,,A\nA2,,A\n")
  expect likely_subtotals(list, [Year { number: 1998, deaths: [5, each(0, 2), 3] }]) == Set.of([0])
  expect likely_subtotals(list, [Year { number: 1998, deaths: [4, 2, 3] }]).is_empty()
  expect likely_subtotals(list, [Year { number: 1998, deaths: [0, 0, 0] }]).is_empty()
}
