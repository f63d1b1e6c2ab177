// The tables that the command prints.
import ./bridge { Bridge, Support }
import ./classification { Cause, Classification }
import ./counts { Year }
import ./jumps { Changeover, Jump, Range }
import ./layout { Column, Percent, Ratio, Style, Table, numbers, words }
import ./margins { Confidence, Margins }
import ./restate { restate }
import ./sampling
import ./sheets { Unpaired }
import ./strays { Sifted }
import ./study { Study }

pub fn unpaired(sample: Study) -> Table {
  var rows = List<List<Text>>()
  for id, sheet in sample.pairing.unpaired {
    old_code = code_or_blank(sample.old_list, sheet.old_cause)
    new_code = code_or_blank(sample.new_list, sheet.new_cause)
    rows.push([id, coded_by(sheet), old_code, new_code])
  }

  Table {
    title: "Unpaired sheets",
    notes: [pairing_note(sample)],
    columns: [words("id"), words("coded by"), words("old"), words("new")],
    rows,
  }
}

fn coded_by(sheet: Unpaired) -> Str {
  if sheet.old_cause is not none { return "old team only" }
  if sheet.new_cause is not none { "new team only" } else { "neither team" }
}

// Says what each old category's proportions rest on. Its counts of pairs include strays.
pub fn support(sample: Study, sifted: Sifted, style: Style) -> Table {
  measured = sifted.measured
  var pool_pairs = List.filled(measured.pools.size, 0)
  for cause, pairs in sifted.all_pairs {
    if measured.pool_of[cause] is some(at) { pool_pairs[at] += pairs }
  }

  var rows = List<List<Text>>()
  for cause, category in sample.old_list.categories {
    pairs = sifted.all_pairs[cause]
    pool_cells: List<Text> = if measured.pool_of[cause] is some(at) {
      head = sample.old_list.categories[measured.pools[at].head]
      [Support.in_pool(pairs, pool_pairs[at]).name, head.code, style.count(pool_pairs[at])]
    } else {
      [Support.unsupported.name, "", ""]
    }

    rows.push([category.code, category.title, style.count(pairs)] + pool_cells)
  }

  Table {
    title: "Support for each old category",
    notes: [
      "A category with fewer than {measured.min_pairs.with_noun("pair", "pairs")} is pooled with "
        + "its parent. If no pool gets that many, it's unsupported.",
    ] + thinned_notes(sample, sifted),
    columns: [
      words("old"),
      words("title"),
      numbers("pairs"),
      words("support"),
      words("pool"),
      numbers("pool pairs"),
    ],
    rows,
  }
}

pub fn flows(sample: Study, sifted: Sifted, style: Style) -> Table {
  measured = sifted.measured
  var rows = List<List<Text>>()
  for pool in measured.pools {
    source = sample.old_list.categories[pool.head]
    for flow in pool.flows {
      target = sample.new_list.categories[flow.new_cause]
      rows.push([
        source.code,
        source.title,
        measured.support(pool.head).name,
        target.code,
        target.title,
        style.count(flow.pairs),
        "{percent(flow.pairs, pool.pairs)}",
        style.count(flow.stayed),
      ])
    }
  }

  Table {
    title: "Flows from old categories to new ones",
    notes: sample_notes(sample, sifted),
    columns: [
      words("old"),
      words("old title"),
      words("support"),
      words("new"),
      words("new title"),
      numbers("pairs"),
      numbers("percent"),
      numbers("stayed"),
    ],
    rows,
  }
}

// Has a column for each year, and a row for each new category that gets any deaths.
pub fn restated(sample: Study, sifted: Sifted, years: [Year], style: Style) -> Table {
  measured = sifted.measured
  results = years.map(year => restate(measured, year.deaths, sample.new_list))
  var rows = List<List<Text>>()
  for cause, category in sample.new_list.categories {
    deaths = results.map(each => each.deaths[cause])
    if deaths.any(count => count > 0) {
      rows.push(yearly_row(category.code, category.title, deaths, style))
    }
  }

  // No category has a blank code, so these rows can't be mistaken for one. CSV has no total, which
  // would double the sum of a column.
  rows.push(yearly_row("", "(unsupported)", results.map(each => each.unsupported), style))
  if style is :terminal {
    totals = results.map(each => each.deaths.sum() + each.unsupported)
    rows.push(yearly_row("", "(total)", totals, style))
  }

  Table {
    title: "Earlier counts, restated under the new list",
    notes: sample_notes(sample, sifted)
      + unsupported_notes(sample, measured, years)
      + subtotal_notes("old", sample.old_list, years),
    columns: [words("new"), words("title")] + years.map(year => numbers("{year.number}")),
    rows,
  }
}

fn yearly_row(code: Str, title: Str, deaths: [Int], style: Style) -> List<Text> {
  labels: List<Text> = [code, title]
  labels + deaths.map(count => style.count(count))
}

// The years on each side of the change, with the rows and notes of any table that compares them.
pub data Comparison { years: Changeover, rows: List<(Cause, Jump)>, notes: List<Text> }

// Has a row for each new category that has deaths in either year, under either list.
pub fn compare(sample: Study, sifted: Sifted, years: Changeover) -> Comparison {
  measured = sifted.measured
  var rows = List<(Cause, Jump)>()
  for cause, jump in jumps.explain(
    measured, sample.old_list, sample.new_list, sample.was.heirs_of, years,
  ) {
    if jump.before > 0 or jump.restated > 0 or jump.after > 0 { rows.push((cause, jump)) }
  }

  notes = sample_notes(sample, sifted)
    + unsupported_notes(sample, measured, [years.before])
    + dropped_notes(sample, years.before)
    + subtotal_notes("old", sample.old_list, [years.before])
    + subtotal_notes("new", sample.new_list, [years.after])
  Comparison { years, rows, notes }
}

pub fn explained_jumps(sample: Study, compared: Comparison, style: Style) -> Table {
  var columns: List<Column> = [words("new"), words("title"), words("parent")]
  columns.extend([numbers("before"), numbers("after"), numbers("jump")])
  for heading in ["recoding", "real change", "explained %"] {
    columns.append(style.range_columns(heading))
  }

  columns.push(words("caveat"))

  Table {
    title: "Jumps from {compared.years.before.number} to {compared.years.after.number}",
    notes: compared.notes,
    columns,
    rows: compared.rows.map(((cause, jump)) => {
      label_cells(sample.new_list, cause) + jump_cells(jump, style)
    }),
  }
}

fn label_cells(list: Classification, cause: Cause) -> List<Text> {
  category = list.categories[cause]
  [category.code, category.title, code_or_blank(list, category.parent)]
}

fn jump_cells(jump: Jump, style: Style) -> List<Text> {
  var cells: List<Text> = [style.count(jump.before), style.count(jump.after)]
  cells.push(style.change(jump.size()))
  for range in [jump.recoding(), jump.real_change()] {
    cells.append(style.range_cells(style.change(range.low), style.change(range.high)))
  }

  if jump.size() == 0 {
    cells.append(style.range_cells("", ""))
  } else {
    // For a fall, the low end of the recoding is the high end of its share.
    first = percent(jump.recoding().low, jump.size())
    second = percent(jump.recoding().high, jump.size())
    cells.append(style.range_cells("{min(first, second)}", "{max(first, second)}"))
  }

  cells + [caveat(jump, style)]
}

pub fn margins_of_error(
  sample: Study,
  measured: Bridge,
  compared: Comparison,
  confidence: Confidence,
  style: Style,
) -> Table {
  variances = sampling.variances(measured, compared.years.before.deaths, sample.new_list)
  Table {
    title: "Margins from {compared.years.before.number} to {compared.years.after.number}",
    notes: compared.notes + ["Margins are at {confidence.percent}% confidence."],
    columns: [words("new"), words("title"), words("parent")]
      + style.range_columns("restated")
      + [numbers("sampling margin")]
      + style.range_columns("ratio")
      + style.range_columns("interval")
      + style.range_columns("real change")
      + [numbers("change margin"), words("verdict"), words("caveat")],
    rows: compared.rows.map(((cause, jump)) => {
      found = margins.assess(jump, variances[cause], confidence)
      label_cells(sample.new_list, cause) + margin_cells(jump, found, style)
    }),
  }
}

fn margin_cells(jump: Jump, found: Margins, style: Style) -> List<Text> {
  restated = jump.restated_range()
  real_change = jump.real_change()
  style.range_cells(style.count(restated.low), style.count(restated.high))
    + [style.count(found.sampling)]
    + ratio_cells(restated, jump.before, style)
    + ratio_cells(found.interval, jump.before, style)
    + style.range_cells(style.change(real_change.low), style.change(real_change.high))
    + [style.count(found.change), found.verdict.name, caveat(jump, style)]
}

fn ratio_cells(deaths: Range, before: Int, style: Style) -> List<Text> {
  if before == 0 { return style.range_cells("", "") }
  style.range_cells("{ratio(deaths.low, before)}", "{ratio(deaths.high, before)}")
}

fn caveat(jump: Jump, style: Style) -> Text {
  var caveats = List<Text>()
  if not jump.is_linked { caveats.push("unlinked") }
  if jump.is_pooled { caveats.push("pooled") }
  if jump.range_width > 0 { caveats.push("{style.count(jump.range_width)} unsupported") }
  if jump.unplaced > 0 { caveats.push("{style.count(jump.unplaced)} unplaced") }
  caveats.join(" and ")
}

// A code that was forgotten in the `was` column would show as a jump that recoding explains.
fn dropped_notes(sample: Study, year: Year) -> List<Text> {
  codes_note("Old categories with deaths that no new one continues", sample.old_list, cause => {
    year.deaths[cause] > 0 and sample.was.heirs_of[cause].is_empty()
  })
}

fn unsupported_notes(sample: Study, measured: Bridge, years: [Year]) -> List<Text> {
  lead = "Old categories whose deaths are unsupported, and not restated"
  codes_note(lead, sample.old_list, cause => {
    measured.support(cause) is :unsupported and years.any(year => year.deaths[cause] > 0)
  })
}

// Without this, a category could seem to have enough pairs, and yet not head a pool.
fn thinned_notes(sample: Study, sifted: Sifted) -> List<Text> {
  lead = "Old categories with too few pairs once strays are left out"
  codes_note(lead, sample.old_list, cause => sifted.thinned.has(cause))
}

fn subtotal_notes(side: Str, list: Classification, years: [Year]) -> List<Text> {
  headings = counts.likely_subtotals(list, years)
  lead =
    "Warning: {side} headings whose counts look like subtotals, but are taken as their own deaths"
  codes_note(lead, list, cause => headings.has(cause))
}

// Returns a note that names the categories it applies to, or no note if there are none.
fn codes_note(lead: Str, list: Classification, applies: fn(Cause) -> Bool) -> List<Text> {
  var codes = List<Text>()
  for cause, category in list.categories {
    if applies(cause) { codes.push(category.code) }
  }

  if codes.is_empty() { [] } else { ["{lead}: {codes.join(", ")}."] }
}

fn percent(part: Int, whole: Int) -> Percent {
  require whole != 0

  Percent.from_ratio(100 * part, whole, :half_up) else panic("a count's percentage fits")
}

fn ratio(part: Int, whole: Int) -> Ratio {
  require whole != 0

  Ratio.from_ratio(part, whole, :half_up) else panic("a ratio of counts fits")
}

// Says which sheets a table of figures rests on.
fn sample_notes(sample: Study, sifted: Sifted) -> List<Text> {
  var notes: List<Text> = [pairing_note(sample)]
  if sifted.left_out is some(count) { notes.push("Stray pairs left out: {count.with_commas()}.") }
  notes
}

fn pairing_note(sample: Study) -> Text {
  paired = sample.pairing.pairs.size.with_commas()
  left_out = sample.pairing.unpaired.size.with_commas()
  "Sheets coded by both teams: {paired}. Unpaired, and left out of all proportions: {left_out}."
}

fn code_or_blank(list: Classification, cause: Cause?) -> Text {
  if cause is some(at) { list.categories[at].code } else { "" }
}
