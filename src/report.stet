// The tables that the command prints.
import ./classification { Cause, Classification }
import ./layout { Table, words }
import ./sheets { Unpaired }
import ./study { Study }

pub fn unpaired(sample: Study) -> Table {
  var rows = List<List<Text>>()
  for id, sheet in sample.pairing.unpaired {
    old_code = code_or_blank(sample.old_list, sheet.old_cause)
    new_code = code_or_blank(sample.new_list, sheet.new_cause)
    rows.push([id, coded_by(sheet), old_code, new_code])
  }

  Table {
    title: "Unpaired sheets",
    notes: [pairing_note(sample)],
    columns: [words("id"), words("coded by"), words("old"), words("new")],
    rows,
  }
}

fn coded_by(sheet: Unpaired) -> Str {
  if sheet.old_cause is not none { return "old team only" }
  if sheet.new_cause is not none { "new team only" } else { "neither team" }
}

fn pairing_note(sample: Study) -> Text {
  paired = sample.pairing.pairs.size.with_commas()
  left_out = sample.pairing.unpaired.size.with_commas()
  "Sheets coded by both teams: {paired}. Unpaired, and left out of all proportions: {left_out}."
}

fn code_or_blank(list: Classification, cause: Cause?) -> Text {
  if cause is some(at) { list.categories[at].code } else { "" }
}
