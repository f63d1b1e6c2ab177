import ./sheets

fn years_numbered(numbers: [Int]) -> List<Year> {
  numbers.map(number => Year { number, deaths: [] })
}

test "the jump is into the first new year, from the last old year before it" {
  years = changeover(years_numbered([1996, 1997, 1999]), years_numbered([1999, 2000]))
  expect years?.before.number == 1997 and years?.after.number == 1999
  expect changeover(years_numbered([1999]), years_numbered([1999])) is none
  expect changeover(years_numbered([1999]), []) is none
}

// The old list is A, B and C, and the new one is the heading H, over P (was A), Q (was B) and R.
fn jumps_of(sample: [(Str, [Cause])], before: [Size], after: [Size]) -> List<Jump> {
  text = "code,title,parent,was\nH,,,\nP,,H,A\nQ,,H,B\nR,,H,\n"
  new_list = classification.read(text)
  old_list = classification.read("code,title,parent\nA,,\nB,,\nC,,\n")
  years = Changeover {
    before: Year { number: 1998, deaths: before },
    after: Year { number: 1999, deaths: after },
  }

  was = succession.read(text, old_list, Frozen.of(new_list))
  measured = bridge.measure(old_list, was.successors, sheets.pairs_of(old_list, sample), 2)
  explain(measured, old_list, new_list, was.heirs_of, years)
}

// Returns the jump, and the two ends of its recoding and of its real change.
fn Jump.parts(self) -> List<Int> {
  [@size(), @recoding().low, @recoding().high, @real_change().low, @real_change().high]
}

test "a jump is split into recoding and real change, and a heading nets out moves inside it" {
  jumps = jumps_of([("A", [1, 3]), ("B", [2, 2])], [100, 40, 0], [0, 45, 40, 58])
  expect jumps[0].parts() == [3, 0, 0, 3, 3]
  expect jumps[1].parts() == [-55, -50, -50, -5, -5]
  expect jumps[2].parts() == [0, 0, 0, 0, 0]
  expect jumps[3].parts() == [58, 50, 50, 8, 8]
}

test "unsupported deaths widen the answer for their heir, and where their one pair went" {
  jumps = jumps_of([("A", [1, 1]), ("B", [3])], [100, 40, 0], [0, 100, 5, 35])
  expect jumps.map(jump => jump.range_width) == [40, 0, 40, 40]
  expect jumps[2].parts() == [-35, -40, 0, -35, 5]
  expect jumps[3].parts() == [35, 0, 40, -5, 35]
}

test "unsupported deaths that nothing traces widen every answer" {
  jumps = jumps_of([("A", [1, 1])], [100, 0, 9], [0, 100, 0, 9])
  expect jumps.map(jump => jump.range_width) == [9, 9, 9, 9]
}
