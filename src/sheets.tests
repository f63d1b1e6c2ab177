// Makes up a sample for any module's tests. Each entry is an old code, and the new cause of each of
// its pairs.
pub fn pairs_of(old_list: Classification, entries: [(Str, [Cause])]) -> Map<Text, Pair> {
  var pairs = Map<Text, Pair>()
  for (code, new_causes) in entries {
    for new_cause in new_causes {
      pairs["{pairs.size}"] = Pair { old_cause: old_list.resolve(code, 1), new_cause }
    }
  }

  pairs
}

fn sheets_of(rows: Str) -> Sheets {
  read("id,cause\n{rows}", classification.read("code,title,parent\nA,,\nB,,\n"))
}

test "sheets are paired by id, and the rest are kept apart" {
  pairing = pair(sheets_of("1,A\n2,B\n3,A\n4,\n6,\n"), sheets_of("5,A\n4,B\n3,\n1,B\n"))
  expect pairing.pairs == Map.of_pairs([("1", Pair { old_cause: 0, new_cause: 1 })])
  expect pairing.unpaired == Map.of_pairs([
    ("2", Unpaired { old_cause: 1, new_cause: none }),
    ("3", Unpaired { old_cause: 0, new_cause: none }),
    ("4", Unpaired { old_cause: none, new_cause: 1 }),
    ("5", Unpaired { old_cause: none, new_cause: 0 }),
    ("6", Unpaired { old_cause: none, new_cause: none }),
  ])
}

test "a sheet needs an id of its own, and a cause from the list" {
  expect sheets_of(",A\n") fails Mistake { line: 2, message: "the id is blank" }
  expect sheets_of("1,\n2,A\n1,A\n") fails Mistake {
    line: 4,
    message: "sheet \"1\" is already on line 2",
  }

  expect sheets_of("1,C\n") fails Mistake { line: 2, message: "\"C\" isn't in the list of causes" }
}
