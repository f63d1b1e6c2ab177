// Puts what was worked out into the tables that the command prints.
import ./bridge { Support }
import ./classification { Cause, Classification }
import ./findings { Assessment, Comparison, Restatement }
import ./jumps { Jump, Range }
import ./layout { Column, Percent, Ratio, Style, Table, numbers, words }
import ./margins { Margins }
import ./sheets { Unpaired }
import ./strays { Sifted }
import ./study { Study }

pub fn unpaired(study: Study) -> Table {
  var rows = List<List<Text>>()
  for id, sheet in study.pairing.unpaired {
    old_code = code_or_blank(study.old_list, sheet.old_cause)
    new_code = code_or_blank(study.new_list, sheet.new_cause)
    rows.push([id, coded_by(sheet), old_code, new_code])
  }

  Table {
    title: "Unpaired sheets",
    notes: [pairing_note(study)],
    columns: [words("id"), words("coded by"), words("old"), words("new")],
    rows,
  }
}

fn coded_by(sheet: Unpaired) -> Str {
  if sheet.old_cause is not none { return "old team only" }
  if sheet.new_cause is not none { "new team only" } else { "neither team" }
}

// Says what each old category's proportions rest on. Its counts of pairs include strays.
pub fn support(study: Study, sifted: Sifted, style: Style) -> Table {
  measured = sifted.measured
  pool_pairs = sifted.all_pool_pairs()
  var rows = List<List<Text>>()
  for cause, category in study.old_list.categories {
    pairs = sifted.all_pairs[cause]
    pool_cells: List<Text> = if measured.pool_of[cause] is some(at) {
      head = study.old_list.categories[measured.pools[at].head]
      [Support.in_pool(pairs, pool_pairs[at]).name, head.code, style.count(pool_pairs[at])]
    } else {
      [Support.unsupported.name, "", ""]
    }

    rows.push([category.code, category.title, style.count(pairs)] + pool_cells)
  }

  Table {
    title: "Support for each old category",
    notes: [
      "A category with fewer than {measured.min_pairs.with_noun("pair", "pairs")} is pooled with "
        + "its parent. If no pool gets that many, it's unsupported.",
    ] + thinned_notes(study, sifted),
    columns: [
      words("old"),
      words("title"),
      numbers("pairs"),
      words("support"),
      words("pool"),
      numbers("pool pairs"),
    ],
    rows,
  }
}

pub fn flows(study: Study, sifted: Sifted, style: Style) -> Table {
  measured = sifted.measured
  var rows = List<List<Text>>()
  for pool in measured.pools {
    source = study.old_list.categories[pool.head]
    for flow in pool.flows {
      target = study.new_list.categories[flow.new_cause]
      rows.push([
        source.code,
        source.title,
        measured.support(pool.head).name,
        target.code,
        target.title,
        style.count(flow.pairs),
        "{percent(flow.pairs, pool.pairs)}",
        style.count(flow.stayed),
      ])
    }
  }

  Table {
    title: "Flows from old categories to new ones",
    notes: sample_notes(study, sifted),
    columns: [
      words("old"),
      words("old title"),
      words("support"),
      words("new"),
      words("new title"),
      numbers("pairs"),
      numbers("percent"),
      numbers("stayed"),
    ],
    rows,
  }
}

// Has a column for each year, and a row for each new category that gets any deaths.
pub fn restated(study: Study, sifted: Sifted, found: Restatement, style: Style) -> Table {
  years = found.years
  var rows = List<List<Text>>()
  for cause, category in study.new_list.categories {
    deaths = years.map(year => year.counts.deaths[cause])
    if deaths.any(count => count > 0) {
      rows.push(yearly_row(category.code, category.title, deaths, style))
    }
  }

  // No category has a blank code, so these rows can't be mistaken for one. CSV has no total, which
  // would double the sum of a column.
  rows.push(yearly_row("", "(unsupported)", years.map(year => year.counts.unsupported), style))
  if style is :terminal {
    rows.push(yearly_row("", "(total)", years.map(year => year.counts.total()), style))
  }

  Table {
    title: "Earlier counts, restated under the new list",
    notes: sample_notes(study, sifted)
      + unsupported_notes(study, found.unsupported)
      + subtotal_notes("old", study.old_list, found.old_subtotals),
    columns: [words("new"), words("title")] + years.map(year => numbers("{year.number}")),
    rows,
  }
}

fn yearly_row(code: Str, title: Str, deaths: [Int], style: Style) -> List<Text> {
  labels: List<Text> = [code, title]
  labels + deaths.map(count => style.count(count))
}

// The notes that the tables of jumps and of margins share.
pub fn comparison_notes(study: Study, sifted: Sifted, compared: Comparison) -> List<Text> {
  dropped_lead = "Old categories with deaths that no new one continues"
  sample_notes(study, sifted)
    + unsupported_notes(study, compared.unsupported)
    + codes_note(dropped_lead, study.old_list, compared.dropped)
    + subtotal_notes("old", study.old_list, compared.old_subtotals)
    + subtotal_notes("new", study.new_list, compared.new_subtotals)
}

pub fn explained_jumps(
  study: Study,
  compared: Comparison,
  notes: List<Text>,
  style: Style,
) -> Table {
  var columns: List<Column> = [words("new"), words("title"), words("parent")]
  columns.extend([numbers("before"), numbers("after"), numbers("jump")])
  for heading in ["recoding", "real change", "explained %"] {
    columns.append(style.range_columns(heading))
  }

  columns.push(words("caveat"))

  Table {
    title: "Jumps from {compared.years.before.number} to {compared.years.after.number}",
    notes,
    columns,
    rows: compared.rows.map(((cause, jump)) => {
      label_cells(study.new_list, cause) + jump_cells(jump, style)
    }),
  }
}

fn label_cells(list: Classification, cause: Cause) -> List<Text> {
  category = list.categories[cause]
  [category.code, category.title, code_or_blank(list, category.parent)]
}

fn jump_cells(jump: Jump, style: Style) -> List<Text> {
  var cells: List<Text> = [style.count(jump.before), style.count(jump.after)]
  cells.push(style.change(jump.size()))
  for range in [jump.recoding(), jump.real_change()] {
    cells.append(style.range_cells(style.change(range.low), style.change(range.high)))
  }

  if jump.size() == 0 {
    cells.append(style.range_cells("", ""))
  } else {
    // For a fall, the low end of the recoding is the high end of its share.
    first = percent(jump.recoding().low, jump.size())
    second = percent(jump.recoding().high, jump.size())
    cells.append(style.range_cells("{min(first, second)}", "{max(first, second)}"))
  }

  cells + [caveat(jump, style)]
}

pub fn margins_of_error(
  study: Study,
  compared: Comparison,
  assessed: Assessment,
  notes: List<Text>,
  style: Style,
) -> Table {
  var rows = List<List<Text>>()
  for at, (cause, jump) in compared.rows {
    rows.push(label_cells(study.new_list, cause) + margin_cells(jump, assessed.margins[at], style))
  }

  Table {
    title: "Margins from {compared.years.before.number} to {compared.years.after.number}",
    notes: notes + ["Margins are at {assessed.confidence.percent}% confidence."],
    columns: [words("new"), words("title"), words("parent")]
      + style.range_columns("restated")
      + [numbers("sampling margin")]
      + style.range_columns("ratio")
      + style.range_columns("interval")
      + style.range_columns("real change")
      + [numbers("change margin"), words("verdict"), words("caveat")],
    rows,
  }
}

fn margin_cells(jump: Jump, found: Margins, style: Style) -> List<Text> {
  restated = jump.restated_range()
  real_change = jump.real_change()
  style.range_cells(style.count(restated.low), style.count(restated.high))
    + [style.count(found.sampling)]
    + ratio_cells(restated, jump.before, style)
    + ratio_cells(found.interval, jump.before, style)
    + style.range_cells(style.change(real_change.low), style.change(real_change.high))
    + [style.count(found.change), found.verdict.name, caveat(jump, style)]
}

fn ratio_cells(deaths: Range, before: Int, style: Style) -> List<Text> {
  if before == 0 { return style.range_cells("", "") }
  style.range_cells("{ratio(deaths.low, before)}", "{ratio(deaths.high, before)}")
}

fn caveat(jump: Jump, style: Style) -> Text {
  var caveats = List<Text>()
  if not jump.is_linked { caveats.push("unlinked") }
  if jump.is_pooled { caveats.push("pooled") }
  if jump.range_width > 0 { caveats.push("{style.count(jump.range_width)} unsupported") }
  if jump.unplaced > 0 { caveats.push("{style.count(jump.unplaced)} unplaced") }
  caveats.join(" and ")
}

fn unsupported_notes(study: Study, unsupported: Set<Cause>) -> List<Text> {
  lead = "Old categories whose deaths are unsupported, and not restated"
  codes_note(lead, study.old_list, unsupported)
}

// Without this, a category could seem to have enough pairs, and yet not head a pool.
fn thinned_notes(study: Study, sifted: Sifted) -> List<Text> {
  lead = "Old categories with too few pairs once strays are left out"
  codes_note(lead, study.old_list, sifted.thinned)
}

fn subtotal_notes(side: Str, list: Classification, headings: Set<Cause>) -> List<Text> {
  lead =
    "Warning: {side} headings whose counts look like subtotals, but are taken as their own deaths"
  codes_note(lead, list, headings)
}

// Returns a note that names these categories in their list's order, or no note if there are none.
fn codes_note(lead: Str, list: Classification, causes: Set<Cause>) -> List<Text> {
  codes = causes.keys().sorted().map(cause => list.categories[cause].code[..])
  if codes.is_empty() { [] } else { ["{lead}: {codes.join(", ")}."] }
}

fn percent(part: Int, whole: Int) -> Percent {
  require whole != 0

  Percent.from_ratio(100 * part, whole, :half_up) else panic("a count's percentage fits")
}

fn ratio(part: Int, whole: Int) -> Ratio {
  require whole != 0

  Ratio.from_ratio(part, whole, :half_up) else panic("a ratio of counts fits")
}

// Says which sheets a table of figures rests on.
fn sample_notes(study: Study, sifted: Sifted) -> List<Text> {
  var notes: List<Text> = [pairing_note(study)]
  if sifted.left_out is some(count) { notes.push("Stray pairs left out: {count.with_commas()}.") }
  notes
}

fn pairing_note(study: Study) -> Text {
  paired = study.pairing.pairs.size.with_commas()
  left_out = study.pairing.unpaired.size.with_commas()
  "Sheets coded by both teams: {paired}. Unpaired, and left out of all proportions: {left_out}."
}

fn code_or_blank(list: Classification, cause: Cause?) -> Text {
  if cause is some(at) { list.categories[at].code } else { "" }
}
