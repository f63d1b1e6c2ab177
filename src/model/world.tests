// A slow model of the rules in README.md and NOTES.md, for a study with five causes on each side.
// It counts in exact fractions, and calls none of the program's code.

// Old category n is called On, and new category n is called Nn.
pub type Code = Int where 0 <= it < 5

pub type Minimum = Int where 1 <= it <= 4
pub type MinFlow = Int where 2 <= it <= 4
pub type Copies = Int where 1 <= it <= 3

// Five of these make the most deaths that a year may have.
pub type Count = Int where 0 <= it <= 200_000_000

pub type Yearly = [Count; 5]
pub type FirstNewYear = Int where 1997 <= it <= 2000

pub type Was = List<Code> where it.size <= 3

pub const codes: List<Int> = [0, 1, 2, 3, 4]

// These are out of order, and some may be as late as the new list's first year.
pub const old_years: List<Int> = [1998, 1999, 1996]

// A category's entry is its parent, if that's a higher number than its own. The files go by number,
// so they aren't in outline order.
pub data Outline { parents: [Code; 5] }

// What one team has for a death.
pub type Coding = coded(Code) | blank | no_sheet

pub data Death { old_team: Coding, new_team: Coding }

// Several deaths that both teams coded, and alike.
pub data Batch { old_code: Code, new_code: Code, copies: Copies }

// A generated study.
pub data World {
  old_list: Outline,
  new_list: Outline,
  was: [Was; 5],
  batches: List<Batch>,
  others: List<Death>,      // Most of these are unpaired.
  old_counts: [Yearly; 3],  // For each of `old_years`.
  first_new_year: FirstNewYear,
  after: Yearly,
  later: Yearly,  // For the year after that, which no table uses.
  minimum: Minimum,
}

pub fn Outline.parent(self, code: Int) -> Int? {
  if @parents[code] > code { @parents[code] } else { none }
}

pub fn Outline.is_within(self, code: Int, heading: Int) -> Bool {
  code == heading or (@parent(code) is some(parent) and @is_within(parent, heading))
}

// Lists what's under a heading, or with none the whole list, in outline order.
pub fn Outline.order(self, heading: Int? = none) -> List<Int> {
  var order = List<Int>()
  for code in codes {
    if @parent(code) == heading {
      order.push(code)
      order.append(@order(code))
    }
  }

  order
}

pub fn Outline.looks_like_subtotal(self, counts: Yearly, heading: Int) -> Bool {
  under = codes.filter(code => code != heading and @is_within(code, heading))
  not under.is_empty() and counts[heading] >= max(1, under.sum(code => Int(counts[code])))
}

pub fn Coding.code(self) -> Int? {
  if self is :coded(code) { code } else { none }
}

pub fn Death.is_paired(self) -> Bool { @old_team is :coded(_) and @new_team is :coded(_) }

// A death's id is its position here.
pub fn World.deaths(self) -> List<Death> {
  var deaths = copy @others
  for batch in @batches {
    death = Death { old_team: :coded(batch.old_code), new_team: :coded(batch.new_code) }
    deaths.grow_by(batch.copies, death)
  }

  deaths
}

// The new code of each pair of an old category.
pub fn World.own_pairs(self, code: Int) -> List<Int> {
  @deaths().filter(death => death.old_team.code() == code).filter_map(each => each.new_team.code())
}

// The same, with those of its thin children.
pub fn World.gathered(self, code: Int) -> List<Int> {
  var pairs = @own_pairs(code)
  for child in codes.filter(each => @old_list.parent(each) == code) {
    below = @gathered(child)
    if below.size < @minimum { pairs.append(below) }
  }

  pairs
}

pub fn World.pool(self, code: Int) -> Int? {
  if @gathered(code).size >= @minimum { code } else { @pool(try @old_list.parent(code)) }
}

// A category stands alone if its proportions come from its own pairs and no others.
pub fn World.support(self, code: Int) -> Str {
  pool = @pool(code) else return "unsupported"
  if pool == code and @gathered(code) == @own_pairs(code) { "own" } else { "pooled" }
}

pub fn World.counts(self, year: Int) -> Yearly {
  @old_counts[old_years.find(year) else panic("it's one of the old years")]
}

// The last old year before the change.
pub fn World.year_before(self) -> Int {
  old_years.filter(year => year < @first_new_year).max() else panic("1996 is before them all")
}

pub fn World.unsupported(self, year: Int) -> Int {
  codes.filter(code => @pool(code) is none).sum(code => Int(@counts(year)[code]))
}

// Where each of its pool's pairs sends an old category's deaths.
fn World.destinations(self, code: Int, pool: Int) -> List<Int> {
  successor = @successor(code) else return @gathered(pool)
  if @support(code) == "own" { return @gathered(pool) }
  codes.filter(member => @pool(member) == pool).flat_map(member => {
    @own_pairs(member).map(to => if @successor(member) == to { successor } else { to })
  })
}

// Returns each new category's exact share of a year's deaths, in parts of which `whole` make a
// death.
pub fn World.exact(self, year: Int) -> (List<i128>, i128) {
  var whole = i128(1)
  for code in codes.filter(each => @pool(each) == each) { whole *= @gathered(code).size }
  var shares = List.filled(5, i128(0))
  for code in codes {
    pool = @pool(code) else continue
    pairs = @destinations(code, pool)
    for to in pairs { shares[to] += whole / pairs.size * @counts(year)[code] }
  }

  (shares, whole)
}

// The same in billionths, as NOTES.md has it. These only decide between equal remainders.
fn World.billionths(self, year: Int) -> List<Int> {
  var totals = List.filled(5, 0)
  for pool in codes.filter(each => @pool(each) == each) {
    var deaths = 0, shares = List.filled(5, i128(0))
    for code in codes.filter(each => @pool(each) == pool) {
      deaths += @counts(year)[code]
      for to in @destinations(code, pool) { shares[to] += @counts(year)[code] * 1_000_000_000 }
    }

    parts = @rounded(shares, @gathered(pool).size, deaths * 1_000_000_000, [0; 5])
    for to, part in parts { totals[to] += part }
  }

  totals
}

// Rounds each new category's `share / whole` down, and hands out the rest of the total by largest
// remainder. A tie goes to the higher `edge`, and then to the category that's first in the outline.
fn World.rounded(self, shares: [i128], whole: i128, total: Int, edge: [Int]) -> List<Int> {
  var counts = shares.map(share => Int(share / whole))
  left = total - counts.sum()
  ranked = @new_list.order().sorted_by(to => (-Int(shares[to] % whole), -edge[to]))
  for to in ranked[..left] { counts[to] += 1 }
  counts
}

pub fn World.restated(self, year: Int) -> List<Int> {
  deaths = @counts(year).sum(each => Int(each)) - @unsupported(year)
  var counts = List.filled(5, 0)
  @share_down(year, none, deaths, edit counts)
  counts
}

// Shares a heading's deaths between itself and its children, and then theirs likewise. With none,
// it shares the year's deaths among the categories at the top.
fn World.share_down(self, year: Int, heading: Int?, deaths: Int, edit counts: List<Int>) {
  (shares, whole) = @exact(year)
  billionths = @billionths(year)
  parts = codes.map(to => codes.filter(each => {
    if to == heading { return each == to }
    @new_list.parent(to) == heading and @new_list.is_within(each, to)
  }))

  exact = parts.map(part => part.sum(each => shares[each]))
  edge = parts.map(part => part.sum(each => billionths[each]) % 1_000_000_000)
  for to, count in @rounded(exact, whole, deaths, edge) {
    if to == heading {
      counts[to] = count
    } else if @new_list.parent(to) == heading {
      @share_down(year, to, count, edit counts)
    }
  }
}

// Whether a new category's earlier figure includes an old one's deaths.
pub fn World.continues(self, to: Int, code: Int) -> Bool {
  if @was[to].is_empty() {
    codes.any(child => @new_list.parent(child) == to and @continues(child, code))
  } else {
    @was[to].any(heading => @old_list.is_within(code, heading))
  }
}

// The new categories that continue an old one, apart from the headings above any that do.
pub fn World.lowest_heirs(self, code: Int) -> List<Int> {
  heirs = codes.filter(each => @continues(each, code))
  heirs.filter(heir => heirs.count(other => @new_list.is_within(other, heir)) == 1)
}

fn World.nearest(self, code: Int) -> List<Int> {
  naming = codes.filter(to => @was[to].any(named => named == code))
  if naming.is_empty() and @old_list.parent(code) is some(parent) { return @nearest(parent) }
  naming.filter(to => naming.count(other => @new_list.is_within(other, to)) == 1)
}

pub fn World.is_near(self, code: Int, to: Int) -> Bool {
  @nearest(code).any(cause => @new_list.is_within(to, cause))
}

pub fn World.successor(self, code: Int) -> Int? {
  [only] = @nearest(code) else return none
  if codes.any(each => @new_list.parent(each) == only) { none } else { only }
}

// The new code of each of a pool's pairs that stayed.
pub fn World.stayed(self, pool: Int) -> List<Int> {
  codes
    .filter(code => @pool(code) == pool)
    .flat_map(code => @own_pairs(code).filter(to => @successor(code) == to))
}

fn World.is_stray(self, death: Death, min_flow: Int) -> Bool {
  (:coded(code), :coded(to)) = (death.old_team, death.new_team) else return false
  pool = @pool(code) else return false
  moved = @gathered(pool).count(each => each == to) - @stayed(pool).count(each => each == to)
  @successor(code) != to and not @is_near(code, to) and moved < min_flow
}

// The same study, with its strays' sheets deleted by hand.
pub fn World.without_strays(self, min_flow: Int) -> World {
  World { ..self, batches: [], others: @deaths().filter(death => not @is_stray(death, min_flow)) }
}

// Whether the list or the sample points from an old category to a new one.
fn World.points_to(self, code: Int, to: Int) -> Bool {
  @continues(to, code)
    or @lowest_heirs(code).any(heir => @new_list.is_within(to, heir))
    or @own_pairs(code).has(to)
}

fn World.may_belong(self, code: Int, heading: Int) -> Bool {
  codes.filter(kind => @old_list.is_within(kind, code)).any(kind => {
    targets = codes.filter(to => @points_to(kind, to))
    targets.is_empty() or targets.any(to => @new_list.is_within(to, heading))
  })
}

// Whether an old category is pooled, and a new one continues it or gets a flow from its pool.
fn World.pools_into(self, code: Int, to: Int) -> Bool {
  pool = @pool(code) else return false
  @support(code) == "pooled" and (@continues(to, code) or @gathered(pool).has(to))
}

fn World.unplaced(self, row: Int) -> Int {
  counts = @counts(@year_before())
  within = codes.filter(each => @new_list.is_within(each, row))
  var unplaced = 0
  for pool in codes {
    members = codes.filter(code => {
      @pool(code) == pool and (counts[code] > 0 or not @own_pairs(code).is_empty())
    })

    if members.any(code => counts[code] > 0 and within.any(to => @pools_into(code, to)))
        and members.any(code => @successor(code) is none) {
      unplaced += members.sum(code => Int(counts[code]))
    }
  }

  restated = @restated(@year_before())
  headings = codes.filter(code => code != row and @new_list.is_within(row, code))
  unplaced + headings.sum(heading => max(restated[heading] - @after[heading], 0))
}

pub fn World.is_unlinked(self, heading: Int) -> Bool {
  codes.all(code => {
    not @continues(heading, code)
      and not @own_pairs(code).any(to => @new_list.is_within(to, heading))
  })
}

// A new category's figures, with all that's under it. `low` and `high` are the ends of its restated
// count.
pub data Figures {
  before: Int,
  after: Int,
  low: Int,
  high: Int,
  unplaced: Int,
  is_pooled: Bool,
  is_unlinked: Bool,
}

// Returns none if the category has no row in the table of jumps.
pub fn World.figures(self, code: Int) -> Figures? {
  counts = @counts(@year_before())
  sources = codes.filter(source => counts[source] > 0)
  within = codes.filter(each => @new_list.is_within(each, code))
  restated = @restated(@year_before())

  before = sources.filter(source => @continues(code, source)).sum(source => Int(counts[source]))
  after = within.sum(each => Int(@after[each]))
  low = within.sum(each => restated[each])
  if before == 0 and after == 0 and low == 0 { return none }
  range_width = sources
    .filter(source => @pool(source) is none and @may_belong(source, code))
    .sum(source => Int(counts[source]))

  Figures {
    before,
    after,
    low,
    high: low + range_width,
    unplaced: @unplaced(code),
    is_pooled: sources.any(source => within.any(to => @pools_into(source, to))),
    is_unlinked: @is_unlinked(code),
  }
}

pub fn Figures.verdict(self, change_margin: Int) -> Str {
  if @is_unlinked { return "unclear" }
  if @after - @high > change_margin + @unplaced { return "rise" }
  if @after - @low < -change_margin - @unplaced { "fall" } else { "unclear" }
}

// For each of a pool's pairs, how many of its deaths a row would get if all were like that one.
fn World.values(self, pool: Int, row: Int) -> List<Int> {
  counts = @counts(@year_before())
  members = codes.filter(code => @pool(code) == pool)
  var values = List<Int>()
  for code in members {
    for to in @own_pairs(code) {
      has_stayed = @successor(code) == to
      sent = members.filter(member => {
        destination = if has_stayed { @successor(member) else to } else { to }
        @new_list.is_within(destination, row)
      })

      values.push(sent.sum(member => Int(counts[member])))
    }
  }

  values
}

// Over five pools, floats are good to far less than a thousandth of a death.
pub fn World.variance(self, row: Int) -> F64 {
  counts = @counts(@year_before())
  var variance = 0.0
  for pool in codes.filter(code => @pool(code) == code) {
    members = codes.filter(code => @pool(code) == pool)
    has_share = members.any(code => {
      counts[code] > 0 and @destinations(code, pool).any(to => @new_list.is_within(to, row))
    })

    if not has_share { continue }

    values = @values(pool, row) + [0, members.sum(code => Int(counts[code]))]
    mean = F64(values.sum()) / F64(values.size)
    for value in values {
      variance += (F64(value) - mean).powi(2) / F64(values.size).powi(2)
    }
  }

  variance
}
