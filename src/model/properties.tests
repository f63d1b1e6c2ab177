// Runs the command on generated studies, and checks what has to hold of any answer.
import server/scenarios
import ../small_study { SmallStudy }
import ./running { files_of, printed }
import ./shapes { matched, unchanged }
import ./wording { pairing_note }
import ./world { Batch, Code, MinFlow, World, codes, old_years }

test "neither unpaired sheets nor the order of sheets changes a figure" (world: World)
    with scenarios {
  others = world.others.filter(death => death.is_paired())
  sections = ["support", "flows", "restated", "jumps", "margins"]
  files_of(world).run(() => {
    tables = sections.map(section => printed(world, section).cells())
    files_of(World { ..world, batches: world.batches.reversed(), others: others.reversed() })
      .write()
    expect sections.map(section => printed(world, section).cells()) == tables
  })
}

test "restated counts are the exact ones rounded, and keep the total" (drawn: World)
    with scenarios {
  world = each(drawn, matched(drawn))
  files_of(world).run(() => {
    shown = printed(world, "restated")
    for year in old_years {
      counts = codes.map(code => shown.figure(code, "{year}"))
      (shares, whole) = world.exact(year)
      expect codes.all(to => shares[to] - whole < whole * counts[to] < shares[to] + whole)
      expect counts.sum() + shown.figure(none, "{year}")
        == world.counts(year).sum(each => Int(each))
    }
  })
}

test "rounding moves no row of the jumps by a whole death, even a heading's" (drawn: World)
    with scenarios {
  world = each(drawn, matched(drawn))
  (shares, whole) = world.exact(world.year_before())
  files_of(world).run(() => {
    shown = printed(world, "jumps")
    for heading in codes {
      share = codes.filter(to => world.new_list.is_within(to, heading)).sum(to => shares[to])
      before_and_recoding = shown.figure(heading, "before") + shown.figure(heading, "recoding low")
      expect share - whole < whole * before_and_recoding < share + whole
    }
  })
}

test "if every pair in a pool stayed, its categories go wholly to their successors" (drawn: World)
    with scenarios {
  var world = World { ..each(drawn, matched(drawn)), others: [] }
  world.batches = world.batches.filter_map(batch => {
    Batch { ..batch, new_code: Code(try world.successor(batch.old_code)) }
  })

  // Only the categories that the rule is about have deaths.
  var expected = List.filled(5, 0)
  for code in codes {
    if world.pool(code) is some(pool)
        and world.stayed(pool).size == world.gathered(pool).size
        and world.successor(code) is some(to) {
      expected[to] += world.old_counts[0][code]
    } else {
      world.old_counts[0][code] = 0
    }
  }

  files_of(world).run(() => {
    shown = printed(world, "restated")
    expect codes.map(code => shown.figure(code, "{old_years[0]}")) == expected
  })
}

test "a category whose pairs all went to the one cause that names it keeps its count" (
  drawn: World,
  homes: [Code; 5],
) with scenarios {
  // Any cause may also name old headings, which have no deaths or pairs of their own.
  var world = World { ..drawn, old_list: matched(drawn).old_list, batches: [], others: [] }
  old_headings = codes.filter_map(code => world.old_list.parent(code))
  new_headings = codes.filter_map(code => world.new_list.parent(code))
  for to in codes {
    world.was[to] = drawn.was[to].filter(code => old_headings.has(code))
  }

  var expected = List.filled(5, 0)
  for code, home in homes {
    if old_headings.has(code) or new_headings.has(home) or world.was[home].size == 3 {
      world.old_counts[0][code] = 0
      continue
    }

    world.was[home] = world.was[home] + [Code(code)]
    for batch in drawn.batches.filter(each => each.old_code == code).first_items(1) {
      world.batches.push(Batch { ..batch, new_code: home })
    }
  }

  for code in codes.filter(each => world.pool(each) is not none) {
    expected[homes[code]] += world.old_counts[0][code]
  }

  files_of(world).run(() => {
    shown = printed(world, "restated")
    expect codes.map(code => shown.figure(code, "{old_years[0]}")) == expected
  })
}

// Returns the two ends of what each new category would have shown in the year before the change.
fn printed_ranges(world: World) -> List<(Int, Int)> {
  shown = printed(world, "jumps")
  codes.map(code => {
    before = shown.figure(code, "before")
    (before + shown.figure(code, "recoding low"), before + shown.figure(code, "recoding high"))
  })
}

test "counts published by an unsupported heading give ranges that hold the detailed answer" (
  drawn: World,
) with scenarios {
  // Every new cause has a death afterward, so each has a row in both tables.
  world = World { ..drawn, after: [1; 5] }
  year = world.year_before()
  files_of(world).run(() => {
    detailed = printed_ranges(world)
    for heading in codes.filter(code => world.pool(code) is none) {
      merged = codes.filter(code => world.old_list.is_within(code, heading))
      var counts = "{year},O{heading},{merged.sum(code => Int(world.counts(year)[code]))}\n"
      for code in codes.filter(each => not merged.has(each)) {
        counts.add("{year},O{code},{world.counts(year)[code]}\n")
      }

      SmallStudy { ..files_of(world), old_counts: counts }.write()
      for code, (low, high) in printed_ranges(world) {
        // The two tables are rounded apart, so they may differ by one death.
        expect low <= detailed[code].0 + 1 and detailed[code].1 - 1 <= high
      }
    }
  })
}

test "the margins agree with the restated counts and the jumps, as printed" (drawn: World)
    with scenarios {
  world = each(drawn, matched(drawn))
  year = "{world.year_before()}"
  in_both = ["new", "title", "parent", "real change low", "real change high", "caveat"]
  files_of(world).run(() => {
    shown = printed(world, "margins")
    expect shown.columns(in_both) == printed(world, "jumps").columns(in_both)

    restated = printed(world, "restated")
    for heading in codes {
      within = codes.filter(code => world.new_list.is_within(code, heading))
      expect shown.figure(heading, "restated low") == within.sum(to => restated.figure(to, year))
    }
  })
}

// Returns the new categories that are called a rise or a fall.
fn printed_changes(world: World) -> List<Text> {
  changes = printed(world, "margins").rows.filter(row => row.text("verdict") != "unclear")
  changes.map(row => row.text("new"))
}

test "if nothing changed, pooling with a category that has no successor reports no change" (
  drawn: World,
  split: Code,
) with scenarios {
  var world = World { ..matched(drawn), others: [] }
  if each(false, true) { world = World { ..drawn, others: [] } }
  world.was[0] = [split]
  world.was[1] = [split]

  // The categories that have a successor weren't recoded, so they lend their pools no recoding.
  world.batches = world.batches.map(batch => {
    Batch { ..batch, new_code: Code(world.successor(batch.old_code) else batch.new_code) }
  })

  study = unchanged(world)
  files_of(study).run(() => { expect printed_changes(study) == [] })
}

test "if nothing changed, sheets that are coded to headings report no change" (
  drawn: World,
  steps_up: [Code; 5],
) with scenarios {
  // Every category with deaths has pairs and stands alone, so nothing else could mislead.
  var world = World { ..each(drawn, matched(drawn)), others: [], minimum: 1 }
  for code in codes.filter(each => world.own_pairs(each).is_empty()) {
    world.old_counts[0][code] = 0
  }

  var study = unchanged(world)
  for at in 0..study.batches.size {
    edit batch = study.batches[at]
    for _ in 0..steps_up[at % 5] {
      if world.new_list.parent(batch.new_code) is some(heading) { batch.new_code = Code(heading) }
    }
  }

  files_of(study).run(() => { expect printed_changes(study) == [] })
}

test "leaving strays out is like deleting their sheets, and the note counts them" (
  drawn: World,
  min_flow: MinFlow,
) with scenarios {
  world = each(drawn, matched(drawn))
  rest = world.without_strays(min_flow)
  note = "Stray pairs left out: {world.deaths().size - rest.deaths().size}.\n"
  sections = ["flows", "restated", "jumps", "margins"]
  files_of(rest).run(() => {
    tables = sections.map(section => printed(rest, section))
    files_of(world).write()
    for at, section in sections {
      shown = printed(world, "{section} --min-flow {min_flow}")
      expect shown.rows == tables[at].rows
      expect shown.notes
        == pairing_note(world) + note + tables[at].notes.trim_prefix(pairing_note(rest))
    }

    expect printed(world, "unpaired --min-flow {min_flow}").cells()
      == printed(world, "unpaired").cells()
  })
}

test "no printed proportion rests on too few pairs, once strays are left out" (
  drawn: World,
  min_flow: MinFlow,
) with scenarios {
  world = each(drawn, matched(drawn))
  files_of(world).run(() => {
    flows = printed(world, "flows --min-flow {min_flow}")
    for _, rows in flows.rows.group_by(row => row.text("old")) {
      expect rows.sum(row => row.number("pairs")) >= world.minimum
    }
  })
}

test "every pair that kept to its category's nearest causes is still in the flows" (
  drawn: World,
  min_flow: MinFlow,
) with scenarios {
  world = each(drawn, matched(drawn))
  files_of(world).run(() => {
    support = printed(world, "support --min-flow {min_flow}").rows
    flows = printed(world, "flows --min-flow {min_flow}").rows
    for pool in codes {
      in_pool = support.filter(row => row.text("pool") == "O{pool}")
      members = codes.filter(code => in_pool.any(row => row.text("old") == "O{code}"))
      kept = members.flat_map(code => world.own_pairs(code).filter(to => world.is_near(code, to)))
      for to in codes {
        flow = flows.first_where(row => row.text("old") == "O{pool}" and row.text("new") == "N{to}")
        expect (flow?.number("pairs") else 0) >= kept.count(each => each == to)
      }
    }
  })
}
