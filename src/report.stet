// The tables that the command prints.
import ./bridge { Bridge }
import ./classification { Cause, Classification }
import ./layout { Percent, Style, Table, numbers, words }
import ./sheets { Unpaired }
import ./study { Study }

pub fn unpaired(sample: Study) -> Table {
  var rows = List<List<Text>>()
  for id, sheet in sample.pairing.unpaired {
    old_code = code_or_blank(sample.old_list, sheet.old_cause)
    new_code = code_or_blank(sample.new_list, sheet.new_cause)
    rows.push([id, coded_by(sheet), old_code, new_code])
  }

  Table {
    title: "Unpaired sheets",
    notes: [pairing_note(sample)],
    columns: [words("id"), words("coded by"), words("old"), words("new")],
    rows,
  }
}

fn coded_by(sheet: Unpaired) -> Str {
  if sheet.old_cause is not none { return "old team only" }
  if sheet.new_cause is not none { "new team only" } else { "neither team" }
}

// Says what each old category's proportions rest on.
pub fn support(sample: Study, measured: Bridge, style: Style) -> Table {
  var rows = List<List<Text>>()
  for cause, category in sample.old_list.categories {
    pairs = style.count(measured.seen[cause].size)
    pool_cells: List<Text> = if measured.pool(cause) is some(pool) {
      [sample.old_list.categories[pool.head].code, style.count(pool.cases)]
    } else {
      ["", ""]
    }

    rows.push([category.code, category.title, pairs, measured.support(cause).name] + pool_cells)
  }

  Table {
    title: "Support for each old category",
    notes: [
      "A category with fewer than {measured.min_pairs.with_noun("pair", "pairs")} is pooled with "
        + "its parent. If no pool gets that many, it's unsupported.",
    ],
    columns: [
      words("old"),
      words("title"),
      numbers("pairs"),
      words("support"),
      words("pool"),
      numbers("pool pairs"),
    ],
    rows,
  }
}

pub fn flows(sample: Study, measured: Bridge, style: Style) -> Table {
  var rows = List<List<Text>>()
  for pool in measured.pools {
    source = sample.old_list.categories[pool.head]
    for flow in pool.flows {
      target = sample.new_list.categories[flow.new_cause]
      rows.push([
        source.code,
        source.title,
        measured.support(pool.head).name,
        target.code,
        target.title,
        style.count(flow.cases),
        "{percent(flow.cases, pool.cases)}",
      ])
    }
  }

  Table {
    title: "Flows from old categories to new ones",
    notes: [pairing_note(sample)],
    columns: [
      words("old"),
      words("old title"),
      words("support"),
      words("new"),
      words("new title"),
      numbers("pairs"),
      numbers("percent"),
    ],
    rows,
  }
}

fn percent(part: Int, whole: Int) -> Percent {
  require whole != 0

  Percent.from_ratio(100 * part, whole, :half_up) else panic("a count's percentage fits")
}

fn pairing_note(sample: Study) -> Text {
  paired = sample.pairing.pairs.size.with_commas()
  left_out = sample.pairing.unpaired.size.with_commas()
  "Sheets coded by both teams: {paired}. Unpaired, and left out of all proportions: {left_out}."
}

fn code_or_blank(list: Classification, cause: Cause?) -> Text {
  if cause is some(at) { list.categories[at].code } else { "" }
}
