// Runs the command on generated studies, and compares each table with the model's.
import server/scenarios
import ./running { files_of, printed }
import ./shapes { matched }
import ./wording {
  codes_note, jump_row, margin_row, named, old_subtotal_note, pairing_note, percent, subtotal_words,
  unsupported_note,
}
import ./world { Code, MinFlow, World, codes, old_years }

test "every sheet that isn't paired is listed, with what each team gave" (world: World)
    with scenarios {
  var rows = List<List<Text>>()
  for id, death in world.deaths() {
    team = match (death.old_team, death.new_team) {
      (:coded(_), :coded(_)) | (:no_sheet, :no_sheet) => continue
      (:coded(_), _) => "old team only"
      (_, :coded(_)) => "new team only"
      else => "neither team"
    }

    rows.push(["{id}", team, named("O", death.old_team.code()), named("N", death.new_team.code())])
  }

  files_of(world).run(() => {
    expect printed(world, "unpaired").cells().sorted() == rows.sorted()
  })
}

test "the support and flows tables are the model's" (drawn: World) with scenarios {
  world = each(drawn, matched(drawn))
  var support = List<List<Text>>(), flows = List<List<Text>>()
  for code in world.old_list.order() {
    labels: List<Text> = ["O{code}", "Old {code}"]
    pool = world.pool(code)
    support.push(
      labels + [
        "{world.own_pairs(code).size}",
        world.support(code),
        named("O", pool),
        pool.map(head => "{world.gathered(head).size}") else "",
      ]
    )
    if pool != code { continue }
    pairs = world.gathered(code)
    for to in world.new_list.order().filter(each => pairs.has(each)) {
      count = pairs.count(each => each == to)
      share = percent(count, pairs.size)
      stayed = world.stayed(code).count(each => each == to)
      flows.push(labels + [world.support(code), "N{to}", "New {to}", "{count}", share, "{stayed}"])
    }
  }

  files_of(world).run(() => {
    expect printed(world, "support").cells() == support
    expect printed(world, "flows").cells() == flows
  })
}

test "support counts strays, and changes only if they leave a pool too thin" (
  drawn: World,
  min_flow: MinFlow,
) with scenarios {
  world = each(drawn, matched(drawn))
  rest = world.without_strays(min_flow)
  var rows = List<List<Text>>()
  for code in world.old_list.order() {
    own = world.own_pairs(code).size
    var row: List<Text> = ["O{code}", "Old {code}", "{own}"]
    if rest.pool(code) is some(pool) {
      pairs = codes.filter(each => rest.pool(each) == pool).sum(each => world.own_pairs(each).size)
      row.extend([if pairs == own { "own" } else { "pooled" }, "O{pool}", "{pairs}"])
    } else {
      row.extend(["unsupported", "", ""])
    }

    rows.push(row)
  }

  lead = "Old categories with too few pairs once strays are left out"
  note = codes_note(
    world.old_list,
    lead,
    "O",
    code => world.pool(code) == code and rest.pool(code) != code,
  )
  section = "support --min-flow {min_flow}"
  files_of(world).run(() => {
    (shown, plain) = (printed(world, section), printed(world, "support"))
    expect shown.cells() == rows
    expect shown.notes == plain.notes + note
    if note.is_empty() { expect rows == plain.cells() }
  })
}

test "the restated table is the model's, by largest remainder" (drawn: World) with scenarios {
  world = each(drawn, matched(drawn))
  years = old_years.sorted()
  restated = years.map(year => world.restated(year))
  var rows = List<List<Text>>()
  for code in world.new_list.order().filter(to => restated.any(counts => counts[to] > 0)) {
    labels: List<Text> = ["N{code}", "New {code}"]
    rows.push(labels + restated.map(counts => "{counts[code]}"))
  }

  last_labels: List<Text> = ["", "(unsupported)"]
  rows.push(last_labels + years.map(year => "{world.unsupported(year)}"))
  files_of(world).run(() => { expect printed(world, "restated").cells() == rows })
}

test "the jumps table is the model's" (drawn: World) with scenarios {
  world = each(drawn, matched(drawn))
  rows = world.new_list.order().filter_map(code => jump_row(world, code, try world.figures(code)))
  files_of(world).run(() => { expect printed(world, "jumps").cells() == rows })
}

test "a row is marked unlinked just if neither the list nor the sample links it" (
  drawn: World,
  new_cause: Code,
) with scenarios {
  // Every cause has a row. One has a blank `was`, and only unpaired sheets of its own.
  var world = World { ..drawn, after: [1; 5] }
  world.was[new_cause] = []
  world.batches.retain(batch => batch.new_code != new_cause)
  world.others.retain(death => not death.is_paired())
  files_of(world).run(() => {
    unlinked =
      printed(world, "jumps").rows.filter(row => row.text("caveat").starts_with("unlinked"))
    expect unlinked.map(row => row.text("new"))
      == world.new_list.order().filter(code => world.is_unlinked(code)).map(code => "N{code}")
  })
}

test "the margins table is the model's" (drawn: World) with scenarios {
  world = each(drawn, matched(drawn))
  (confidence, multiplier) = each((90, 1.645), (95, 1.96), (99, 2.576))
  files_of(world).run(() => {
    shown = printed(world, "margins --confidence {confidence}")
    var expected = List<List<Text>>()
    for code in world.new_list.order() {
      figures = world.figures(code) else continue

      // Within a thousandth of a half either way will do, and the rest goes by what was printed.
      sampling = shown.figure(code, "sampling margin")
      change = shown.figure(code, "change margin")
      variance = world.variance(code)
      counted = F64(figures.high + figures.after)
      expect (F64(sampling) - multiplier * variance.sqrt()).abs() <= 0.501
      expect (F64(change) - multiplier * (variance + counted).sqrt()).abs() <= 0.501
      expected.push(margin_row(world, code, figures, sampling, change))
    }

    expect shown.cells() == expected
  })
}

test "the notes name each category that a reader should know about" (world: World) with scenarios {
  year = world.year_before()
  lead = "Old categories with deaths that no new one continues"
  dropped = codes_note(world.old_list, lead, "O", code => {
    world.counts(year)[code] > 0 and not codes.any(to => world.continues(to, code))
  })

  new_subtotals = codes_note(world.new_list, "Warning: new {subtotal_words}", "N", code => {
    world.new_list.looks_like_subtotal(world.after, code)
  })

  files_of(world).run(() => {
    expect printed(world, "restated").notes
      == pairing_note(world)
        + unsupported_note(world, old_years)
        + old_subtotal_note(world, old_years)
    expect printed(world, "jumps").notes
      == pairing_note(world)
        + unsupported_note(world, [year])
        + dropped
        + old_subtotal_note(world, [year])
        + new_subtotals
    expect printed(world, "margins").notes
      == printed(world, "jumps").notes + "Margins are at 95% confidence.\n"
  })
}
