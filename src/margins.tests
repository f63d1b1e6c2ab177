fn linked_jump(restated: Int, range_width: Size, after: Int) -> Jump {
  Jump {
    before: 1000,
    restated,
    range_width,
    unplaced: 0,
    after,
    is_pooled: false,
    is_linked: true,
  }
}

test "a margin is the multiplier times the root of the variance, to the nearest death" {
  expect Confidence.all.map(level => margin(1_000_000 * variance_unit, level)) == [1645, 1960, 2576]
  expect margin(0, each(Confidence.all)) == 0

  // 1.645 times 100 is 164.5.
  expect margin(10_000 * variance_unit, :ninety) == 165
  expect margin(9_999 * variance_unit, :ninety) == 164
}

test "the largest variance that a billion deaths could have still has a margin" {
  variance = Variance(100_000_000_000_000_000) * variance_unit
  found = assess(linked_jump(1_000_000_000, 0, 1_000_000_000), variance, :ninety_nine)
  expect found.sampling == 814_602_725 and found.change == 814_602_733
}

test "the interval covers the unsupported deaths, and stops at 0" {
  expect assess(linked_jump(100, 200, 20), 2_500 * variance_unit, :ninety_five) == Margins {
    sampling: 98,
    interval: Range { low: 2, high: 398 },
    change: 104,
    verdict: :unclear,
  }

  expect assess(linked_jump(90, 0, 90), 2_500 * variance_unit, :ninety_five).interval
    == Range { low: 0, high: 188 }
}

test "a verdict needs the whole of the real change to be outside the margin" {
  verdicts = [89, 90, 130, 131].map(after => verdict(linked_jump(100, 20, after), 10))
  expect verdicts[..] == [:fall, :unclear, :unclear, :rise]
}

test "a verdict has to clear the unplaced deaths as well" {
  verdicts = [84, 85, 135, 136].map(after => {
    verdict(Jump { ..linked_jump(100, 20, after), unplaced: 5 }, 10)
  })

  expect verdicts[..] == [:fall, :unclear, :unclear, :rise]
}

test "an unlinked row is always unclear" {
  expect verdict(Jump { ..linked_jump(100, 0, each(0, 500)), is_linked: false }, 10) == :unclear
}
