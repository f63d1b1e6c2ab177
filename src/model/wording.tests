// Puts the model's answers into the rows and notes that the command should print.
import ./world { Death, Figures, Outline, World }

pub fn jump_row(world: World, code: Int, figures: Figures) -> List<Text> {
  Figures { before, after, low, high, .. } = figures
  jump = after - before
  var row = labels_of(world, code)
  for number in [before, after, jump, low - before, high - before, after - high, after - low] {
    row.push("{number}")
  }

  for end in if jump > 0 { [low, high] } else { [high, low] } {
    row.push(if jump == 0 { "" } else { percent(end - before, jump) })
  }

  row.push(caveat(figures))
  row
}

// `sampling` and `change` are the two margins.
pub fn margin_row(
  world: World,
  code: Int,
  figures: Figures,
  sampling: Int,
  change: Int,
) -> List<Text> {
  Figures { before, after, low, high, .. } = figures
  var row = labels_of(world, code)
  row.append([low, high, sampling].map(count => "{count}"))
  row.append([low, high, max(low - sampling, 0), high + sampling].map(end => ratio(end, before)))
  row.append([after - high, after - low, change].map(count => "{count}"))
  row.extend([figures.verdict(change), caveat(figures)])
  row
}

fn labels_of(world: World, code: Int) -> List<Text> {
  ["N{code}", "New {code}", named("N", world.new_list.parent(code))]
}

fn caveat(figures: Figures) -> Text {
  var caveats = List<Text>()
  if figures.is_unlinked { caveats.push("unlinked") }
  if figures.is_pooled { caveats.push("pooled") }
  if figures.high > figures.low { caveats.push("{figures.high - figures.low} unsupported") }
  if figures.unplaced > 0 { caveats.push("{figures.unplaced} unplaced") }
  caveats.join(" and ")
}

// Returns a line that names the categories it applies to, or nothing if there are none.
pub fn codes_note(list: Outline, lead: Str, side: Str, applies: fn(Int) -> Bool) -> Text {
  found = list.order().filter(code => applies(code)).map(code => named(side, code))
  if found.is_empty() { "" } else { "{lead}: {found.join(", ")}.\n" }
}

pub fn pairing_note(world: World) -> Text {
  paired = world.deaths().count(death => death.is_paired())
  sheets =
    world.deaths().count(death => death != Death { old_team: :no_sheet, new_team: :no_sheet })
  "Sheets coded by both teams: {paired}. "
    + "Unpaired, and left out of all proportions: {sheets - paired}.\n"
}

pub fn unsupported_note(world: World, years: [Int]) -> Text {
  lead = "Old categories whose deaths are unsupported, and not restated"
  codes_note(world.old_list, lead, "O", code => {
    world.pool(code) is none and years.any(year => world.counts(year)[code] > 0)
  })
}

pub fn old_subtotal_note(world: World, years: [Int]) -> Text {
  codes_note(world.old_list, "Warning: old {subtotal_words}", "O", code => {
    years.any(year => world.old_list.looks_like_subtotal(world.counts(year), code))
  })
}

pub const subtotal_words =
  "headings whose counts look like subtotals, but are taken as their own deaths"

pub fn named(side: Str, code: Int?) -> Text { code.map(number => "{side}{number}") else "" }

// To one decimal place, with a half going away from 0.
pub fn percent(part: Int, whole: Int) -> Text {
  tenths = (2000 * part.abs() + whole.abs()) / (2 * whole.abs())
  sign = if tenths > 0 and (part < 0) != (whole < 0) { "-" } else { "" }
  "{sign}{tenths / 10}.{tenths % 10}"
}

// To three decimal places, with a half going up.
fn ratio(part: Int, whole: Int) -> Text {
  if whole == 0 { return "" }
  thousandths = (2000 * part + whole) / (2 * whole)
  "{thousandths / 1000}.{(thousandths % 1000).zero_pad(3)}"
}
