import ./records { Mistake }

fn old_categories() -> Classification {
  classification.read("code,title,parent\nA,,\nA1,,A\nA2,,A\nB,,\n")
}

fn read_rows(new_rows: Str) -> Succession {
  text = "code,title,parent,was\n{new_rows}"
  new_list = Frozen.of(classification.read(text))
  read(text, old_categories(), new_list)
}

// Returns the codes of each old category's causes, with a bar after each.
fn codes_of(causes_of: [Set<Cause>], new_list: Classification) -> Text {
  var shown = ""
  for causes in causes_of {
    shown.add("{causes.keys().sorted().map(cause => new_list.categories[cause].code).join(" ")}|")
  }

  shown
}

fn heirs_in(new_rows: Str) -> Text {
  was = read_rows(new_rows)
  codes_of(was.heirs_of, was.new_list)
}

fn nearest_in(new_rows: Str) -> Text {
  was = read_rows(new_rows)
  codes_of(was.nearest.map(causes => copy causes.value), was.new_list)
}

// The same for their successors.
fn successors_in(new_rows: Str) -> Text {
  was = read_rows(new_rows)
  var shown = ""
  for successor in was.successors {
    if successor is some(cause) { shown.add(was.new_list.categories[cause].code) }
    shown.add("|")
  }

  shown
}

test "categories may be merged, split, dropped or new" {
  expect heirs_in("P,,,A1; A2\nQ,,,A2\nB,,,\n") == "|P|P Q||"
}

test "an old heading stands for all that's under it, once" {
  expect heirs_in("P,,,A;A1;A\n") == "P|P|P||"
}

test "a new heading was what its categories were, unless it says otherwise" {
  expect heirs_in("P,,,\nP1,,P,A1\nP2,,P,B\n") == "|P P1||P P2|"
  expect heirs_in("P,,,A\nP1,,P,A1\nP2,,P,B\n") == "P|P P1|P|P2|"
}

test "having no column says what a blank one does" {
  was = read_rows("P,,,\nP1,,P,\n")
  expect Succession.blank(old_categories(), was.new_list) == was
}

test "an unknown old code is refused" {
  expect heirs_in("P,,,A\nQ,,,P\n") fails Mistake { line: 3, .. }
}

test "the codes in `was` are trimmed as cells are" {
  expect heirs_in("P,,,A1\u{a0};\u{a0};\u{3000}A2\n") == "|P|P||"
}

test "merged categories share a successor, and one that was split or dropped has none" {
  expect successors_in("P,,,A\n") == "P|P|P||"
  expect successors_in("P,,,A1;A2\nQ,,,A2\n") == "|P|||"
  expect successors_in("P,,,\nP1,,P,B\nP2,,P,B\n") == "||||"
}

test "the headings above a successor are left aside, and no others" {
  expect successors_in("P,,,\nP1,,P,\nP11,,P1,A1\n") == "|P11|||"
  expect successors_in("P,,,A\nP1,,P,A1\nQ,,,A2\n") == "|P1|Q||"
  expect successors_in("P,,,A1\nP1,,P,A1\nQ,,,A2\nR,,,\nR1,,R,A2\n") == "|P1|||"
}

test "a cause that has anything under it isn't a successor" {
  expect successors_in("P,,,B\nP1,,P,\n") == "||||"
}

test "the nearest causes name the first code that's named, going up" {
  expect nearest_in("P,,,A\nQ,,,A\nR,,,A1\n") == "P Q|R|P Q||"
  expect nearest_in("P,,,A1\nP1,,P,A\n") == "P1|P|P1||"
  expect successors_in("P,,,A1\nP1,,P,A\n") == "P1||P1||"
}

test "a heading isn't a nearest cause if one under it names the same code, or if it names none" {
  expect nearest_in("P,,,B\nP1,,P,\nP11,,P1,B\nQ,,,B;B\nQ1,,Q,\n") == "|||P11 Q|"
  expect nearest_in("P,,,\nP1,,P,B\n") == "|||P1|"
}
