// Runs the whole command on generated studies, and compares it with a slow model of README.md's
// rules. The model counts in exact fractions, and calls none of the program's code.
import csv
import server/scenarios { run_command, write_file }
import ./main

type Code = Int where 0 <= it < 5
type Minimum = Int where 1 <= it <= 4
type Copies = Int where 1 <= it <= 3

// Several deaths that were coded alike. A team that has no code here has no sheet for them.
data Batch { old_code: Code?, new_code: Code?, copies: Copies }

data World {
  parents: [Code; 5],  // An old category's parent, if that's a higher number than its own.
  batches: List<Batch>,
  before: [u16; 5],
  after: [u16; 5],
  minimum: Minimum,
}

fn World.parent(self, code: Int) -> Int? {
  if @parents[code] > code { @parents[code] } else { none }
}

fn World.is_within(self, code: Int, heading: Int) -> Bool {
  code == heading or (@parent(code) is some(parent) and @is_within(parent, heading))
}

// The paired cases of an old category that went to a new one, with those of its thin children.
fn World.gathered(self, code: Int, target: Int) -> Int {
  var cases = 0
  for batch in @batches {
    if batch.old_code == Code(code) and batch.new_code == Code(target) { cases += batch.copies }
  }

  for child in 0..5 {
    if @parent(child) == code and @pool_size(child) < @minimum { cases += @gathered(child, target) }
  }

  cases
}

fn World.pool_size(self, code: Int) -> Int { [0, 1, 2, 3, 4].sum(to => @gathered(code, to)) }

fn World.pool(self, code: Int) -> Int? {
  if @pool_size(code) >= @minimum { code } else { @pool(try @parent(code)) }
}

// The deaths that a new category should get, as a numerator and a denominator.
fn World.exact(self, target: Int) -> (i128, i128) {
  var top = i128(0), bottom = i128(1)
  for code in 0..5 {
    pool = @pool(code) else continue
    top = top * @pool_size(pool) + bottom * @before[code] * @gathered(pool, target)
    bottom *= @pool_size(pool)
  }

  (top, bottom)
}

// Old category n is called On, and new category Nn continues it and all that's under it.
fn World.write(self) {
  var old_list = "code,title,parent\n", new_list = "code,title,parent,was\n"
  var old_counts = "year,cause,deaths\n", new_counts = "year,cause,deaths\n"
  for code in 0..5 {
    old_list.add("O{code},,{@parent(code).map(parent => "O{parent}") else ""}\n")
    new_list.add("N{code},,,O{code}\n")
    old_counts.add("1998,O{code},{@before[code]}\n")
    new_counts.add("1999,N{code},{@after[code]}\n")
  }

  var old_sheets = "id,cause\n", new_sheets = "id,cause\n"
  for at, batch in @batches {
    for n in 0..batch.copies {
      if batch.old_code is some(code) { old_sheets.add("{at}.{n},O{code}\n") }
      if batch.new_code is some(code) { new_sheets.add("{at}.{n},N{code}\n") }
    }
  }

  write_file("s/old-list.csv", old_list)
  write_file("s/new-list.csv", new_list)
  write_file("s/old-sheets.csv", old_sheets)
  write_file("s/new-sheets.csv", new_sheets)
  write_file("s/old-counts.csv", old_counts)
  write_file("s/new-counts.csv", new_counts)
}

// Returns a table's rows, without its headings.
fn World.printed(self, section: Str) -> List<List<Text>> {
  outcome = run_command("s --min-pairs {@minimum} --only {section} --csv")
  expect outcome.exit_code == 0
  copy csv.rows(outcome.stdout, ',')[1..]
}

// A table has no row for a cause whose figures are all 0.
fn figure(rows: [List<Text>], code: Str, column: Int) -> Int {
  row = rows.first_where(cells => cells[0] == code) else return 0
  row[column].to_int() else panic("a count is a whole number")
}

fn with_world(world: World, scene: fn()) {
  scenarios.run(main.main, autostart: false, () => {
    world.write()
    scene()
  })
}

test "restated counts are the exact ones rounded, and keep the total" (world: World)
    with scenarios {
  with_world(world, () => {
    rows = world.printed("restated")
    var unsupported = 0, total = 0, restated = 0
    for code in 0..5 {
      total += world.before[code]
      if world.pool(code) is none { unsupported += world.before[code] }
      (top, bottom) = world.exact(code)
      count = figure(rows, "N{code}", 2)
      expect top - bottom < bottom * count < top + bottom
      restated += count
    }

    expect figure(rows, "", 2) == unsupported
    expect restated + unsupported == total
  })
}

test "jumps agree with the restated counts" (world: World) with scenarios {
  with_world(world, () => {
    restated = world.printed("restated")
    rows = world.printed("jumps")
    for code in 0..5 {
      var before = 0, doubtful = 0
      for source in 0..5 {
        if world.is_within(source, code) { before += world.before[source] }
        is_linked = world.is_within(source, code)
          or world.batches.any(
            each => each.old_code == Code(source) and each.new_code == Code(code)
          )
        if world.pool(source) is none and is_linked { doubtful += world.before[source] }
      }

      after = Int(world.after[code])
      low = figure(restated, "N{code}", 2)
      high = low + doubtful
      if before == 0 and after == 0 and low == 0 {
        expect not rows.any(cells => cells[0] == "N{code}")
        continue
      }

      expect [3, 4, 5, 6, 7, 8, 9].map(column => figure(rows, "N{code}", column))
        == [before, after, after - before, low - before, high - before, after - high, after - low]
    }
  })
}

test "unpaired sheets are listed, and neither they nor the order of sheets changes a figure" (
  world: World,
) with scenarios {
  paired = world.batches.filter(each => each.old_code is not none and each.new_code is not none)
  lone = world.batches.filter(each => (each.old_code is none) != (each.new_code is none))
  sections = ["support", "flows", "restated", "jumps"]
  with_world(world, () => {
    expect world.printed("unpaired").size == lone.sum(each => Int(each.copies))
    tables = sections.map(section => world.printed(section))
    World { ..world, batches: paired.reversed() }.write()
    expect sections.map(section => world.printed(section)) == tables
  })
}
