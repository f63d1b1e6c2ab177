fn list_of(rows: Str) -> Classification { read("code,title,parent\n{rows}") }

test "categories are put in outline order" {
  list = list_of("A2,Second,A\nB,Other,\nA,Chapter,\nA1,First,A\nA2x,Detail,A2\n")
  expect list.categories == [
    Category { code: "B", title: "Other", parent: none },
    Category { code: "A", title: "Chapter", parent: none },
    Category { code: "A2", title: "Second", parent: 1 },
    Category { code: "A2x", title: "Detail", parent: 2 },
    Category { code: "A1", title: "First", parent: 1 },
  ]
  expect list.resolve("A1", 9) == 4
  expect list.resolve("a1", 9) fails Mistake {
    line: 9,
    message: "\"a1\" isn't in the list of causes",
  }
}

test "a list that isn't an outline is refused" {
  expect list_of(",Blank,\n") fails Mistake { line: 2, message: "the code is blank" }
  expect list_of("A,,\nA,,\n") fails Mistake { line: 3, message: "\"A\" is already on line 2" }
  expect list_of("A,,Z\n") fails Mistake { line: 2, message: "the parent \"Z\" isn't in this list" }
  expect list_of("A,,A\n") fails Mistake { line: 2, message: "the parents of \"A\" form a circle" }
  expect list_of("A,,\nB,,C\nC,,B\n") fails Mistake { line: 3, .. }
}

test "a heading includes every level under it" {
  list = list_of("A,,\nA1,,A\nA1x,,A1\nA2,,A\nB,,\n")
  expect list.ancestors(2) == [1, 0] and list.ancestors(4) == []
  expect list.descendants() == [[1, 2, 3], [2], [], [], []]
  expect list.roll_up([1, 10, 100, 1000, 5]) == [1111, 110, 100, 1000, 5]
}
