// Reshapes a generated study into a kind that's seldom drawn.
import ./world { Code, World, Yearly, codes }

// Few drawn studies pool categories that have successors. This one has the same outline on both
// sides, all under one heading, and a small sample. Each Nn was On, unless that's a heading.
pub fn matched(world: World) -> World {
  var shaped = World {
    ..world,
    batches: copy world.batches.first_items(3),
    minimum: max(world.minimum, 3),
  }

  for code in codes {
    if world.old_list.parent(code) is none { shaped.old_list.parents[code] = 4 }
  }

  shaped.new_list = shaped.old_list
  for code in codes {
    is_heading = codes.any(each => shaped.old_list.parent(each) == code)
    shaped.was[code] = if is_heading { [] } else { [Code(code)] }
  }

  shaped
}

// The same study, but nothing really changed, and the sample is an exact miniature. Each of a
// category's pairs stands for as many deaths, which the later year has under that pair's new cause.
// A category with no pairs has them under a cause that continues it.
pub fn unchanged(world: World) -> World {
  var before: Yearly = [0; 5], after: Yearly = [0; 5]
  for code in codes {
    var targets = world.own_pairs(code)
    if targets.is_empty()
        and (world.successor(code) else world.lowest_heirs(code).first()) is some(heir) {
      targets.push(heir)
    }

    for to in targets {
      deaths = world.old_counts[0][code] / (5 * targets.size)
      before[code] += deaths
      after[to] += deaths
    }
  }

  World { ..world, old_counts: [before; 3], after }
}
