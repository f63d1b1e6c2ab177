// Runs the whole command on generated studies, and compares it with a slow model of the rules in
// README.md and NOTES.md. It counts in exact fractions, and calls none of the program's code.
import csv
import server/scenarios { run_command, write_file }
import ./main

// Old category n is called On, and new category n is called Nn.
type Code = Int where 0 <= it < 5

type Minimum = Int where 1 <= it <= 4
type MinFlow = Int where 2 <= it <= 4
type Copies = Int where 1 <= it <= 3

// Five of these make the most deaths that a year may have.
type Count = Int where 0 <= it <= 200_000_000

type Yearly = [Count; 5]
type FirstNewYear = Int where 1997 <= it <= 2000

type Was = List<Code> where it.size <= 3

const codes: List<Int> = [0, 1, 2, 3, 4]

// These are out of order, and some may be as late as the new list's first year.
const old_years: List<Int> = [1998, 1999, 1996]

// A category's entry is its parent, if that's a higher number than its own. The files go by number,
// so they aren't in outline order.
data Outline { parents: [Code; 5] }

// What one team has for a death.
type Coding = coded(Code) | blank | no_sheet

data Death { old_team: Coding, new_team: Coding }

// Several deaths that both teams coded, and alike.
data Batch { old_code: Code, new_code: Code, copies: Copies }

data World {
  old_list: Outline,
  new_list: Outline,
  was: [Was; 5],
  batches: List<Batch>,
  others: List<Death>,      // Most of these are unpaired.
  old_counts: [Yearly; 3],  // For each of `old_years`.
  first_new_year: FirstNewYear,
  after: Yearly,
  later: Yearly,  // For the year after that, which no table uses.
  minimum: Minimum,
}

fn Outline.parent(self, code: Int) -> Int? {
  if @parents[code] > code { @parents[code] } else { none }
}

fn Outline.is_within(self, code: Int, heading: Int) -> Bool {
  code == heading or (@parent(code) is some(parent) and @is_within(parent, heading))
}

// Lists what's under a heading, or with none the whole list, in outline order.
fn Outline.order(self, heading: Int? = none) -> List<Int> {
  var order = List<Int>()
  for code in codes {
    if @parent(code) == heading {
      order.push(code)
      order.append(@order(code))
    }
  }

  order
}

fn Coding.code(self) -> Int? {
  if self is :coded(code) { code } else { none }
}

fn Death.is_paired(self) -> Bool { @old_team is :coded(_) and @new_team is :coded(_) }

// A death's id is its position here.
fn World.deaths(self) -> List<Death> {
  var deaths = copy @others
  for batch in @batches {
    death = Death { old_team: :coded(batch.old_code), new_team: :coded(batch.new_code) }
    deaths.grow_by(batch.copies, death)
  }

  deaths
}

// The new code of each pair of an old category.
fn World.own_pairs(self, code: Int) -> List<Int> {
  @deaths().filter(death => death.old_team.code() == code).filter_map(each => each.new_team.code())
}

// The same, with those of its thin children.
fn World.gathered(self, code: Int) -> List<Int> {
  var pairs = @own_pairs(code)
  for child in codes.filter(each => @old_list.parent(each) == code) {
    below = @gathered(child)
    if below.size < @minimum { pairs.append(below) }
  }

  pairs
}

fn World.pool(self, code: Int) -> Int? {
  if @gathered(code).size >= @minimum { code } else { @pool(try @old_list.parent(code)) }
}

// A category stands alone if its proportions come from its own pairs and no others.
fn World.support(self, code: Int) -> Str {
  pool = @pool(code) else return "unsupported"
  if pool == code and @gathered(code) == @own_pairs(code) { "own" } else { "pooled" }
}

fn World.counts(self, year: Int) -> Yearly {
  @old_counts[old_years.find(year) else panic("it's one of the old years")]
}

// The last old year before the change.
fn World.year_before(self) -> Int {
  old_years.filter(year => year < @first_new_year).max() else panic("1996 is before them all")
}

fn World.unsupported(self, year: Int) -> Int {
  codes.filter(code => @pool(code) is none).sum(code => Int(@counts(year)[code]))
}

// Where each of its pool's pairs sends an old category's deaths.
fn World.destinations(self, code: Int, pool: Int) -> List<Int> {
  successor = @successor(code) else return @gathered(pool)
  if @support(code) == "own" { return @gathered(pool) }
  codes.filter(member => @pool(member) == pool).flat_map(member => {
    @own_pairs(member).map(to => if @successor(member) == to { successor } else { to })
  })
}

// Returns each new category's exact share of a year's deaths, in parts of which `whole` make a
// death.
fn World.exact(self, year: Int) -> (List<i128>, i128) {
  var whole = i128(1)
  for code in codes.filter(each => @pool(each) == each) { whole *= @gathered(code).size }
  var shares = List.filled(5, i128(0))
  for code in codes {
    pool = @pool(code) else continue
    pairs = @destinations(code, pool)
    for to in pairs { shares[to] += whole / pairs.size * @counts(year)[code] }
  }

  (shares, whole)
}

// The same in billionths, as NOTES.md has it. These only decide between equal remainders.
fn World.billionths(self, year: Int) -> List<Int> {
  var totals = List.filled(5, 0)
  for pool in codes.filter(each => @pool(each) == each) {
    var deaths = 0, shares = List.filled(5, i128(0))
    for code in codes.filter(each => @pool(each) == pool) {
      deaths += @counts(year)[code]
      for to in @destinations(code, pool) { shares[to] += @counts(year)[code] * 1_000_000_000 }
    }

    parts = @rounded(shares, @gathered(pool).size, deaths * 1_000_000_000, [0; 5])
    for to, part in parts { totals[to] += part }
  }

  totals
}

// Rounds each new category's `share / whole` down, and hands out the rest of the total by largest
// remainder. A tie goes to the higher `edge`, and then to the category that's first in the outline.
fn World.rounded(self, shares: [i128], whole: i128, total: Int, edge: [Int]) -> List<Int> {
  var counts = shares.map(share => Int(share / whole))
  left = total - counts.sum()
  ranked = @new_list.order().sorted_by(to => (-Int(shares[to] % whole), -edge[to]))
  for to in ranked[..left] { counts[to] += 1 }
  counts
}

fn World.restated(self, year: Int) -> List<Int> {
  deaths = @counts(year).sum(each => Int(each)) - @unsupported(year)
  var counts = List.filled(5, 0)
  @share_down(year, none, deaths, edit counts)
  counts
}

// Shares a heading's deaths between itself and its children, and then theirs likewise. With none,
// it shares the year's deaths among the categories at the top.
fn World.share_down(self, year: Int, heading: Int?, deaths: Int, edit counts: List<Int>) {
  (shares, whole) = @exact(year)
  billionths = @billionths(year)
  parts = codes.map(to => codes.filter(each => {
    if to == heading { return each == to }
    @new_list.parent(to) == heading and @new_list.is_within(each, to)
  }))

  exact = parts.map(part => part.sum(each => shares[each]))
  edge = parts.map(part => part.sum(each => billionths[each]) % 1_000_000_000)
  for to, count in @rounded(exact, whole, deaths, edge) {
    if to == heading {
      counts[to] = count
    } else if @new_list.parent(to) == heading {
      @share_down(year, to, count, edit counts)
    }
  }
}

// Whether a new category's earlier figure includes an old one's deaths.
fn World.continues(self, to: Int, code: Int) -> Bool {
  if @was[to].is_empty() {
    codes.any(child => @new_list.parent(child) == to and @continues(child, code))
  } else {
    @was[to].any(heading => @old_list.is_within(code, heading))
  }
}

// The new categories that continue an old one, apart from the headings above any that do.
fn World.lowest_heirs(self, code: Int) -> List<Int> {
  heirs = codes.filter(each => @continues(each, code))
  heirs.filter(heir => heirs.count(other => @new_list.is_within(other, heir)) == 1)
}

fn World.nearest(self, code: Int) -> List<Int> {
  naming = codes.filter(to => @was[to].any(named => named == code))
  if naming.is_empty() and @old_list.parent(code) is some(parent) { return @nearest(parent) }
  naming.filter(to => naming.count(other => @new_list.is_within(other, to)) == 1)
}

fn World.is_near(self, code: Int, to: Int) -> Bool {
  @nearest(code).any(cause => @new_list.is_within(to, cause))
}

fn World.successor(self, code: Int) -> Int? {
  [only] = @nearest(code) else return none
  if codes.any(each => @new_list.parent(each) == only) { none } else { only }
}

// The new code of each of a pool's pairs that stayed.
fn World.stayed(self, pool: Int) -> List<Int> {
  codes
    .filter(code => @pool(code) == pool)
    .flat_map(code => @own_pairs(code).filter(to => @successor(code) == to))
}

fn World.is_stray(self, death: Death, min_flow: Int) -> Bool {
  (:coded(code), :coded(to)) = (death.old_team, death.new_team) else return false
  pool = @pool(code) else return false
  moved = @gathered(pool).count(each => each == to) - @stayed(pool).count(each => each == to)
  @successor(code) != to and not @is_near(code, to) and moved < min_flow
}

// The same study, with its strays' sheets deleted by hand.
fn World.without_strays(self, min_flow: Int) -> World {
  World { ..self, batches: [], others: @deaths().filter(death => not @is_stray(death, min_flow)) }
}

// Whether the list or the sample points from an old category to a new one.
fn World.points_to(self, code: Int, to: Int) -> Bool {
  @continues(to, code)
    or @lowest_heirs(code).any(heir => @new_list.is_within(to, heir))
    or @own_pairs(code).has(to)
}

fn World.may_belong(self, code: Int, heading: Int) -> Bool {
  codes.filter(kind => @old_list.is_within(kind, code)).any(kind => {
    targets = codes.filter(to => @points_to(kind, to))
    targets.is_empty() or targets.any(to => @new_list.is_within(to, heading))
  })
}

// Whether an old category is pooled, and a new one continues it or gets a flow from its pool.
fn World.pools_into(self, code: Int, to: Int) -> Bool {
  pool = @pool(code) else return false
  @support(code) == "pooled" and (@continues(to, code) or @gathered(pool).has(to))
}

fn World.unplaced(self, row: Int) -> Int {
  counts = @counts(@year_before())
  within = codes.filter(each => @new_list.is_within(each, row))
  var unplaced = 0
  for pool in codes {
    members = codes.filter(code => {
      @pool(code) == pool and (counts[code] > 0 or not @own_pairs(code).is_empty())
    })

    if members.any(code => counts[code] > 0 and within.any(to => @pools_into(code, to)))
        and members.any(code => @successor(code) is none) {
      unplaced += members.sum(code => Int(counts[code]))
    }
  }

  restated = @restated(@year_before())
  headings = codes.filter(code => code != row and @new_list.is_within(row, code))
  unplaced + headings.sum(heading => max(restated[heading] - @after[heading], 0))
}

fn World.is_unlinked(self, heading: Int) -> Bool {
  codes.all(code => {
    not @continues(heading, code)
      and not @own_pairs(code).any(to => @new_list.is_within(to, heading))
  })
}

// A new category's figures, with all that's under it. `low` and `high` are the ends of its restated
// count.
data Figures {
  before: Int,
  after: Int,
  low: Int,
  high: Int,
  unplaced: Int,
  is_pooled: Bool,
  is_unlinked: Bool,
}

// Returns none if the category has no row in the table of jumps.
fn World.figures(self, code: Int) -> Figures? {
  counts = @counts(@year_before())
  sources = codes.filter(source => counts[source] > 0)
  within = codes.filter(each => @new_list.is_within(each, code))
  restated = @restated(@year_before())

  before = sources.filter(source => @continues(code, source)).sum(source => Int(counts[source]))
  after = within.sum(each => Int(@after[each]))
  low = within.sum(each => restated[each])
  if before == 0 and after == 0 and low == 0 { return none }
  range_width = sources
    .filter(source => @pool(source) is none and @may_belong(source, code))
    .sum(source => Int(counts[source]))

  Figures {
    before,
    after,
    low,
    high: low + range_width,
    unplaced: @unplaced(code),
    is_pooled: sources.any(source => within.any(to => @pools_into(source, to))),
    is_unlinked: @is_unlinked(code),
  }
}

fn Figures.verdict(self, change_margin: Int) -> Str {
  if @is_unlinked { return "unclear" }
  if @after - @high > change_margin + @unplaced { return "rise" }
  if @after - @low < -change_margin - @unplaced { "fall" } else { "unclear" }
}

// For each of a pool's pairs, how many of its deaths a row would get if all were like that one.
fn World.values(self, pool: Int, row: Int) -> List<Int> {
  counts = @counts(@year_before())
  members = codes.filter(code => @pool(code) == pool)
  var values = List<Int>()
  for code in members {
    for to in @own_pairs(code) {
      has_stayed = @successor(code) == to
      sent = members.filter(member => {
        destination = if has_stayed { @successor(member) else to } else { to }
        @new_list.is_within(destination, row)
      })

      values.push(sent.sum(member => Int(counts[member])))
    }
  }

  values
}

// Over five pools, floats are good to far less than a thousandth of a death.
fn World.variance(self, row: Int) -> F64 {
  counts = @counts(@year_before())
  var variance = 0.0
  for pool in codes.filter(code => @pool(code) == code) {
    members = codes.filter(code => @pool(code) == pool)
    has_share = members.any(code => {
      counts[code] > 0 and @destinations(code, pool).any(to => @new_list.is_within(to, row))
    })

    if not has_share { continue }

    values = @values(pool, row) + [0, members.sum(code => Int(counts[code]))]
    mean = F64(values.sum()) / F64(values.size)
    for value in values {
      variance += (F64(value) - mean).powi(2) / F64(values.size).powi(2)
    }
  }

  variance
}

// Few drawn studies pool categories that have successors. This one has the same outline on both
// sides, all under one heading, and a small sample. Each Nn was On, unless that's a heading.
fn World.matched(self) -> World {
  var world = World { ..self, batches: copy @batches.first_items(3), minimum: max(@minimum, 3) }
  for code in codes {
    if @old_list.parent(code) is none { world.old_list.parents[code] = 4 }
  }

  world.new_list = world.old_list
  for code in codes {
    is_heading = codes.any(each => world.old_list.parent(each) == code)
    world.was[code] = if is_heading { [] } else { [Code(code)] }
  }

  world
}

fn jump_row(world: World, code: Int, figures: Figures) -> List<Text> {
  Figures { before, after, low, high, .. } = figures
  jump = after - before
  var row = labels_of(world, code)
  for number in [before, after, jump, low - before, high - before, after - high, after - low] {
    row.push("{number}")
  }

  for end in if jump > 0 { [low, high] } else { [high, low] } {
    row.push(if jump == 0 { "" } else { percent(end - before, jump) })
  }

  row.push(caveat(figures))
  row
}

// `sampling` and `change` are the two margins.
fn margin_row(world: World, code: Int, figures: Figures, sampling: Int, change: Int) -> List<Text> {
  Figures { before, after, low, high, .. } = figures
  var row = labels_of(world, code)
  row.append([low, high, sampling].map(count => "{count}"))
  row.append([low, high, max(low - sampling, 0), high + sampling].map(end => ratio(end, before)))
  row.append([after - high, after - low, change].map(count => "{count}"))
  row.extend([figures.verdict(change), caveat(figures)])
  row
}

fn labels_of(world: World, code: Int) -> List<Text> {
  ["N{code}", "New {code}", named("N", world.new_list.parent(code))]
}

fn caveat(figures: Figures) -> Text {
  var caveats = List<Text>()
  if figures.is_unlinked { caveats.push("unlinked") }
  if figures.is_pooled { caveats.push("pooled") }
  if figures.high > figures.low { caveats.push("{figures.high - figures.low} unsupported") }
  if figures.unplaced > 0 { caveats.push("{figures.unplaced} unplaced") }
  caveats.join(" and ")
}

fn Outline.looks_like_subtotal(self, counts: Yearly, heading: Int) -> Bool {
  under = codes.filter(code => code != heading and @is_within(code, heading))
  not under.is_empty() and counts[heading] >= max(1, under.sum(code => Int(counts[code])))
}

// Returns a line that names the categories it applies to, or nothing if there are none.
fn Outline.note(self, lead: Str, side: Str, applies: fn(Int) -> Bool) -> Text {
  found = @order().filter(code => applies(code)).map(code => named(side, code))
  if found.is_empty() { "" } else { "{lead}: {found.join(", ")}.\n" }
}

fn World.pairing_note(self) -> Text {
  paired = @deaths().count(death => death.is_paired())
  sheets = @deaths().count(death => death != Death { old_team: :no_sheet, new_team: :no_sheet })
  "Sheets coded by both teams: {paired}. "
    + "Unpaired, and left out of all proportions: {sheets - paired}.\n"
}

fn World.unsupported_note(self, years: [Int]) -> Text {
  @old_list.note("Old categories whose deaths are unsupported, and not restated", "O", code => {
    @pool(code) is none and years.any(year => @counts(year)[code] > 0)
  })
}

fn World.old_subtotal_note(self, years: [Int]) -> Text {
  @old_list.note("Warning: old {subtotal_words}", "O", code => {
    years.any(year => @old_list.looks_like_subtotal(@counts(year), code))
  })
}

const subtotal_words =
  "headings whose counts look like subtotals, but are taken as their own deaths"

fn named(side: Str, code: Int?) -> Text { code.map(number => "{side}{number}") else "" }

// To one decimal place, with a half going away from 0.
fn percent(part: Int, whole: Int) -> Text {
  tenths = (2000 * part.abs() + whole.abs()) / (2 * whole.abs())
  sign = if tenths > 0 and (part < 0) != (whole < 0) { "-" } else { "" }
  "{sign}{tenths / 10}.{tenths % 10}"
}

// To three decimal places, with a half going up.
fn ratio(part: Int, whole: Int) -> Text {
  if whole == 0 { return "" }
  thousandths = (2000 * part + whole) / (2 * whole)
  "{thousandths / 1000}.{(thousandths % 1000).zero_pad(3)}"
}

// A count of 0 is left out, apart from the first, without which the year might have no row.
fn count_rows(year: Int, side: Str, counts: Yearly) -> Text {
  listed = codes.filter(code => code == 0 or counts[code] > 0)
  listed.map(code => "{year},{side}{code},{counts[code]}\n").join("")
}

fn World.write(self) {
  var old_list = "code,title,parent\n", new_list = "code,title,parent,was\n"
  for code in codes {
    old_list.add("O{code},Old {code},{named("O", @old_list.parent(code))}\n")
    was = @was[code].map(source => "O{source}").join(";")
    new_list.add("N{code},New {code},{named("N", @new_list.parent(code))},{was}\n")
  }

  var old_counts = "year,cause,deaths\n"
  for year in old_years { old_counts.add(count_rows(year, "O", @counts(year))) }
  new_counts = "year,cause,deaths\n"
    + count_rows(@first_new_year + 1, "N", @later)
    + count_rows(@first_new_year, "N", @after)

  var old_sheets = "id,cause\n", new_sheets = "id,cause\n"
  for id, death in @deaths() {
    if death.old_team is not :no_sheet {
      old_sheets.add("{id},{named("O", death.old_team.code())}\n")
    }
  }

  for id, death in reverse @deaths() {
    if death.new_team is not :no_sheet {
      new_sheets.add("{id},{named("N", death.new_team.code())}\n")
    }
  }

  write_file("s/old-list.csv", old_list)
  write_file("s/new-list.csv", new_list)
  write_file("s/old-sheets.csv", old_sheets)
  write_file("s/new-sheets.csv", new_sheets)
  write_file("s/old-counts.csv", old_counts)
  write_file("s/new-counts.csv", new_counts)
}

// A row that the command printed, with its table's headings.
data Row { headings: List<Text>, cells: List<Text> }

fn Row.text(self, column: Str) -> Text {
  @cells[@headings.find_where(heading => heading == column) else panic("the table has that column")]
}

fn Row.number(self, column: Str) -> Int {
  @text(column).to_int() else panic("a count is a whole number")
}

// A table that the command printed as CSV.
data Printed { rows: List<Row>, notes: Text }

// `section` is a table's name, and then any other options.
fn printed(world: World, section: Str) -> Printed {
  outcome = run_command("s --min-pairs {world.minimum} --only {section} --csv")
  expect outcome.exit_code == 0
  lines = csv.rows(outcome.stdout, ',')
  Printed {
    rows: lines[1..].map(cells => Row { headings: lines[0], cells }),
    notes: outcome.stderr,
  }
}

fn Printed.cells(self) -> List<List<Text>> { @rows.map(row => copy row.cells) }

// The same, with just these columns.
fn Printed.columns(self, names: [Str]) -> List<List<Text>> {
  @rows.map(row => names.map(name => row.text(name)))
}

// Returns a figure of a new cause, or with none of the unsupported deaths. A table has no row for a
// cause whose figures are all 0.
fn Printed.figure(self, code: Int?, column: Str) -> Int {
  row = @rows.first_where(each => each.text("new") == named("N", code)) else return 0
  row.number(column)
}

fn with_world(world: World, scene: fn()) {
  scenarios.run(main.main, autostart: false, () => {
    world.write()
    scene()
  })
}

test "every sheet that isn't paired is listed, with what each team gave" (world: World)
    with scenarios {
  var rows = List<List<Text>>()
  for id, death in world.deaths() {
    team = match (death.old_team, death.new_team) {
      (:coded(_), :coded(_)) | (:no_sheet, :no_sheet) => continue
      (:coded(_), _) => "old team only"
      (_, :coded(_)) => "new team only"
      else => "neither team"
    }

    rows.push(["{id}", team, named("O", death.old_team.code()), named("N", death.new_team.code())])
  }

  with_world(world, () => {
    expect printed(world, "unpaired").cells().sorted() == rows.sorted()
  })
}

test "the support and flows tables are the model's" (drawn: World) with scenarios {
  world = each(drawn, drawn.matched())
  var support = List<List<Text>>(), flows = List<List<Text>>()
  for code in world.old_list.order() {
    labels: List<Text> = ["O{code}", "Old {code}"]
    pool = world.pool(code)
    support.push(
      labels + [
        "{world.own_pairs(code).size}",
        world.support(code),
        named("O", pool),
        pool.map(head => "{world.gathered(head).size}") else "",
      ]
    )
    if pool != code { continue }
    pairs = world.gathered(code)
    for to in world.new_list.order().filter(each => pairs.has(each)) {
      count = pairs.count(each => each == to)
      share = percent(count, pairs.size)
      stayed = world.stayed(code).count(each => each == to)
      flows.push(labels + [world.support(code), "N{to}", "New {to}", "{count}", share, "{stayed}"])
    }
  }

  with_world(world, () => {
    expect printed(world, "support").cells() == support
    expect printed(world, "flows").cells() == flows
  })
}

test "restated counts are the exact ones rounded, and keep the total" (drawn: World)
    with scenarios {
  world = each(drawn, drawn.matched())
  with_world(world, () => {
    shown = printed(world, "restated")
    for year in old_years {
      counts = codes.map(code => shown.figure(code, "{year}"))
      (shares, whole) = world.exact(year)
      expect codes.all(to => shares[to] - whole < whole * counts[to] < shares[to] + whole)
      expect counts.sum() + shown.figure(none, "{year}")
        == world.counts(year).sum(each => Int(each))
    }
  })
}

test "if every pair in a pool stayed, its categories go wholly to their successors" (drawn: World)
    with scenarios {
  var world = World { ..each(drawn, drawn.matched()), others: [] }
  world.batches = world.batches.filter_map(batch => {
    Batch { ..batch, new_code: Code(try world.successor(batch.old_code)) }
  })

  // Only the categories that the rule is about have deaths.
  var expected = List.filled(5, 0)
  for code in codes {
    if world.pool(code) is some(pool)
        and world.stayed(pool).size == world.gathered(pool).size
        and world.successor(code) is some(to) {
      expected[to] += world.old_counts[0][code]
    } else {
      world.old_counts[0][code] = 0
    }
  }

  with_world(world, () => {
    shown = printed(world, "restated")
    expect codes.map(code => shown.figure(code, "{old_years[0]}")) == expected
  })
}

test "rounding moves no row of the jumps by a whole death, even a heading's" (drawn: World)
    with scenarios {
  world = each(drawn, drawn.matched())
  (shares, whole) = world.exact(world.year_before())
  with_world(world, () => {
    shown = printed(world, "jumps")
    for heading in codes {
      share = codes.filter(to => world.new_list.is_within(to, heading)).sum(to => shares[to])
      before_and_recoding = shown.figure(heading, "before") + shown.figure(heading, "recoding low")
      expect share - whole < whole * before_and_recoding < share + whole
    }
  })
}

test "the restated table is the model's, by largest remainder" (drawn: World) with scenarios {
  world = each(drawn, drawn.matched())
  years = old_years.sorted()
  restated = years.map(year => world.restated(year))
  var rows = List<List<Text>>()
  for code in world.new_list.order().filter(to => restated.any(counts => counts[to] > 0)) {
    labels: List<Text> = ["N{code}", "New {code}"]
    rows.push(labels + restated.map(counts => "{counts[code]}"))
  }

  last_labels: List<Text> = ["", "(unsupported)"]
  rows.push(last_labels + years.map(year => "{world.unsupported(year)}"))
  with_world(world, () => { expect printed(world, "restated").cells() == rows })
}

test "the jumps table is the model's" (drawn: World) with scenarios {
  world = each(drawn, drawn.matched())
  rows = world.new_list.order().filter_map(code => jump_row(world, code, try world.figures(code)))
  with_world(world, () => { expect printed(world, "jumps").cells() == rows })
}

test "a row is marked unlinked just if neither the list nor the sample links it" (
  drawn: World,
  new_cause: Code,
) with scenarios {
  // Every cause has a row. One has a blank `was`, and only unpaired sheets of its own.
  var world = World { ..drawn, after: [1; 5] }
  world.was[new_cause] = []
  world.batches.retain(batch => batch.new_code != new_cause)
  world.others.retain(death => not death.is_paired())
  with_world(world, () => {
    unlinked =
      printed(world, "jumps").rows.filter(row => row.text("caveat").starts_with("unlinked"))
    expect unlinked.map(row => row.text("new"))
      == world.new_list.order().filter(code => world.is_unlinked(code)).map(code => "N{code}")
  })
}

test "the margins table is the model's" (drawn: World) with scenarios {
  world = each(drawn, drawn.matched())
  (confidence, multiplier) = each((90, 1.645), (95, 1.96), (99, 2.576))
  with_world(world, () => {
    shown = printed(world, "margins --confidence {confidence}")
    var expected = List<List<Text>>()
    for code in world.new_list.order() {
      figures = world.figures(code) else continue

      // Within a thousandth of a half either way will do, and the rest goes by what was printed.
      sampling = shown.figure(code, "sampling margin")
      change = shown.figure(code, "change margin")
      variance = world.variance(code)
      counted = F64(figures.high + figures.after)
      expect (F64(sampling) - multiplier * variance.sqrt()).abs() <= 0.501
      expect (F64(change) - multiplier * (variance + counted).sqrt()).abs() <= 0.501
      expected.push(margin_row(world, code, figures, sampling, change))
    }

    expect shown.cells() == expected
  })
}

test "the margins agree with the restated counts and the jumps, as printed" (drawn: World)
    with scenarios {
  world = each(drawn, drawn.matched())
  year = "{world.year_before()}"
  in_both = ["new", "title", "parent", "real change low", "real change high", "caveat"]
  with_world(world, () => {
    shown = printed(world, "margins")
    expect shown.columns(in_both) == printed(world, "jumps").columns(in_both)

    restated = printed(world, "restated")
    for heading in codes {
      within = codes.filter(code => world.new_list.is_within(code, heading))
      expect shown.figure(heading, "restated low") == within.sum(to => restated.figure(to, year))
    }
  })
}

// Returns the two ends of what each new category would have shown in the year before the change.
fn printed_ranges(world: World) -> List<(Int, Int)> {
  shown = printed(world, "jumps")
  codes.map(code => {
    before = shown.figure(code, "before")
    (before + shown.figure(code, "recoding low"), before + shown.figure(code, "recoding high"))
  })
}

test "counts published by an unsupported heading give ranges that hold the detailed answer" (
  drawn: World,
) with scenarios {
  // Every new cause has a death afterward, so each has a row in both tables.
  world = World { ..drawn, after: [1; 5] }
  year = world.year_before()
  with_world(world, () => {
    detailed = printed_ranges(world)
    for heading in codes.filter(code => world.pool(code) is none) {
      merged = codes.filter(code => world.old_list.is_within(code, heading))
      var counts = "year,cause,deaths\n"
      counts.add("{year},O{heading},{merged.sum(code => Int(world.counts(year)[code]))}\n")
      for code in codes.filter(each => not merged.has(each)) {
        counts.add("{year},O{code},{world.counts(year)[code]}\n")
      }

      write_file("s/old-counts.csv", counts)
      for code, (low, high) in printed_ranges(world) {
        // The two tables are rounded apart, so they may differ by one death.
        expect low <= detailed[code].0 + 1 and detailed[code].1 - 1 <= high
      }
    }
  })
}

test "the notes name each category that a reader should know about" (world: World) with scenarios {
  year = world.year_before()
  dropped = world.old_list.note(
    "Old categories with deaths that no new one continues",
    "O",
    code => {
      world.counts(year)[code] > 0 and not codes.any(to => world.continues(to, code))
    },
  )

  new_subtotals = world.new_list.note("Warning: new {subtotal_words}", "N", code => {
    world.new_list.looks_like_subtotal(world.after, code)
  })

  with_world(world, () => {
    expect printed(world, "restated").notes
      == world.pairing_note()
        + world.unsupported_note(old_years)
        + world.old_subtotal_note(old_years)
    expect printed(world, "jumps").notes
      == world.pairing_note()
        + world.unsupported_note([year])
        + dropped
        + world.old_subtotal_note([year])
        + new_subtotals
    expect printed(world, "margins").notes
      == printed(world, "jumps").notes + "Margins are at 95% confidence.\n"
  })
}

test "neither unpaired sheets nor the order of sheets changes a figure" (world: World)
    with scenarios {
  others = world.others.filter(death => death.is_paired())
  sections = ["support", "flows", "restated", "jumps", "margins"]
  with_world(world, () => {
    tables = sections.map(section => printed(world, section).cells())
    World { ..world, batches: world.batches.reversed(), others: others.reversed() }.write()
    expect sections.map(section => printed(world, section).cells()) == tables
  })
}

test "leaving strays out is like deleting their sheets, and the note counts them" (
  drawn: World,
  min_flow: MinFlow,
) with scenarios {
  world = each(drawn, drawn.matched())
  rest = world.without_strays(min_flow)
  note = "Stray pairs left out: {world.deaths().size - rest.deaths().size}.\n"
  sections = ["flows", "restated", "jumps", "margins"]
  with_world(rest, () => {
    tables = sections.map(section => printed(rest, section))
    world.write()
    for at, section in sections {
      shown = printed(world, "{section} --min-flow {min_flow}")
      expect shown.rows == tables[at].rows
      expect shown.notes
        == world.pairing_note() + note + tables[at].notes.trim_prefix(rest.pairing_note())
    }

    expect printed(world, "unpaired --min-flow {min_flow}").cells()
      == printed(world, "unpaired").cells()
  })
}

test "support counts strays, and changes only if they leave a pool too thin" (
  drawn: World,
  min_flow: MinFlow,
) with scenarios {
  world = each(drawn, drawn.matched())
  rest = world.without_strays(min_flow)
  var rows = List<List<Text>>()
  for code in world.old_list.order() {
    own = world.own_pairs(code).size
    var row: List<Text> = ["O{code}", "Old {code}", "{own}"]
    if rest.pool(code) is some(pool) {
      pairs = codes.filter(each => rest.pool(each) == pool).sum(each => world.own_pairs(each).size)
      row.extend([if pairs == own { "own" } else { "pooled" }, "O{pool}", "{pairs}"])
    } else {
      row.extend(["unsupported", "", ""])
    }

    rows.push(row)
  }

  lead = "Old categories with too few pairs once strays are left out"
  note =
    world.old_list.note(lead, "O", code => world.pool(code) == code and rest.pool(code) != code)
  section = "support --min-flow {min_flow}"
  with_world(world, () => {
    (shown, plain) = (printed(world, section), printed(world, "support"))
    expect shown.cells() == rows
    expect shown.notes == plain.notes + note
    if note.is_empty() { expect rows == plain.cells() }
  })
}

test "no printed proportion rests on too few pairs, once strays are left out" (
  drawn: World,
  min_flow: MinFlow,
) with scenarios {
  world = each(drawn, drawn.matched())
  with_world(world, () => {
    flows = printed(world, "flows --min-flow {min_flow}")
    for _, rows in flows.rows.group_by(row => row.text("old")) {
      expect rows.sum(row => row.number("pairs")) >= world.minimum
    }
  })
}

// The same study, but nothing really changed, and the sample is an exact miniature. Each of a
// category's pairs stands for as many deaths, which the later year has under that pair's new cause.
// A category with no pairs has them under a cause that continues it.
fn World.unchanged(self) -> World {
  var before: Yearly = [0; 5], after: Yearly = [0; 5]
  for code in codes {
    var targets = @own_pairs(code)
    if targets.is_empty() and (@successor(code) else @lowest_heirs(code).first()) is some(heir) {
      targets.push(heir)
    }

    for to in targets {
      deaths = @old_counts[0][code] / (5 * targets.size)
      before[code] += deaths
      after[to] += deaths
    }
  }

  World { ..self, old_counts: [before; 3], after }
}

// Returns the new categories that are called a rise or a fall.
fn printed_changes(world: World) -> List<Text> {
  changes = printed(world, "margins").rows.filter(row => row.text("verdict") != "unclear")
  changes.map(row => row.text("new"))
}

test "if nothing changed, pooling with a category that has no successor reports no change" (
  drawn: World,
  split: Code,
) with scenarios {
  var world = World { ..drawn.matched(), others: [] }
  if each(false, true) { world = World { ..drawn, others: [] } }
  world.was[0] = [split]
  world.was[1] = [split]

  // The categories that have a successor weren't recoded, so they lend their pools no recoding.
  world.batches = world.batches.map(batch => {
    Batch { ..batch, new_code: Code(world.successor(batch.old_code) else batch.new_code) }
  })

  study = world.unchanged()
  with_world(study, () => { expect printed_changes(study) == [] })
}

test "if nothing changed, sheets that are coded to headings report no change" (
  drawn: World,
  steps_up: [Code; 5],
) with scenarios {
  // Every category with deaths has pairs and stands alone, so nothing else could mislead.
  var world = World { ..each(drawn, drawn.matched()), others: [], minimum: 1 }
  for code in codes.filter(each => world.own_pairs(each).is_empty()) {
    world.old_counts[0][code] = 0
  }

  var study = world.unchanged()
  for at in 0..study.batches.size {
    edit batch = study.batches[at]
    for _ in 0..steps_up[at % 5] {
      if world.new_list.parent(batch.new_code) is some(heading) { batch.new_code = Code(heading) }
    }
  }

  with_world(study, () => { expect printed_changes(study) == [] })
}

test "a category whose pairs all went to the one cause that names it keeps its count" (
  drawn: World,
  homes: [Code; 5],
) with scenarios {
  // Any cause may also name old headings, which have no deaths or pairs of their own.
  var world = World { ..drawn, old_list: drawn.matched().old_list, batches: [], others: [] }
  old_headings = codes.filter_map(code => world.old_list.parent(code))
  new_headings = codes.filter_map(code => world.new_list.parent(code))
  for to in codes {
    world.was[to] = drawn.was[to].filter(code => old_headings.has(code))
  }

  var expected = List.filled(5, 0)
  for code, home in homes {
    if old_headings.has(code) or new_headings.has(home) or world.was[home].size == 3 {
      world.old_counts[0][code] = 0
      continue
    }

    world.was[home] = world.was[home] + [Code(code)]
    for batch in drawn.batches.filter(each => each.old_code == code).first_items(1) {
      world.batches.push(Batch { ..batch, new_code: home })
    }
  }

  for code in codes.filter(each => world.pool(each) is not none) {
    expected[homes[code]] += world.old_counts[0][code]
  }

  with_world(world, () => {
    shown = printed(world, "restated")
    expect codes.map(code => shown.figure(code, "{old_years[0]}")) == expected
  })
}

test "every pair that kept to its category's nearest causes is still in the flows" (
  drawn: World,
  min_flow: MinFlow,
) with scenarios {
  world = each(drawn, drawn.matched())
  with_world(world, () => {
    support = printed(world, "support --min-flow {min_flow}").rows
    flows = printed(world, "flows --min-flow {min_flow}").rows
    for pool in codes {
      in_pool = support.filter(row => row.text("pool") == "O{pool}")
      members = codes.filter(code => in_pool.any(row => row.text("old") == "O{code}"))
      kept = members.flat_map(code => world.own_pairs(code).filter(to => world.is_near(code, to)))
      for to in codes {
        flow = flows.first_where(row => row.text("old") == "O{pool}" and row.text("new") == "N{to}")
        expect (flow?.number("pairs") else 0) >= kept.count(each => each == to)
      }
    }
  })
}
