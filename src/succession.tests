import ./records { Mistake }

// Returns the heirs of the old categories A, A1, A2 and B, with a bar after each.
fn heirs_in(new_rows: Str) -> Text {
  text = "code,title,parent,was\n{new_rows}"
  new_list = classification.read(text)
  old_list = classification.read("code,title,parent\nA,,\nA1,,A\nA2,,A\nB,,\n")
  var shown = ""
  for causes in read(text, old_list, new_list) {
    shown.add("{causes.keys().sorted().map(cause => new_list.categories[cause].code).join(" ")}|")
  }

  shown
}

test "categories may be merged, split, dropped or new" {
  expect heirs_in("P,,,A1; A2\nQ,,,A2\nB,,,\n") == "|P|P Q||"
}

test "an old heading stands for all that's under it, once" {
  expect heirs_in("P,,,A;A1;A\n") == "P|P|P||"
}

test "a new heading was what its categories were, unless it says otherwise" {
  expect heirs_in("P,,,\nP1,,P,A1\nP2,,P,B\n") == "|P P1||P P2|"
  expect heirs_in("P,,,A\nP1,,P,A1\nP2,,P,B\n") == "P|P P1|P|P2|"
}

test "an unknown old code is refused" {
  expect heirs_in("P,,,A\nQ,,,P\n") fails Mistake { line: 3, .. }
}

test "the codes in `was` are trimmed as cells are" {
  expect heirs_in("P,,,A1\u{a0};\u{a0};\u{3000}A2\n") == "|P|P||"
}
