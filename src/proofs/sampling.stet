// Why counting a pool's pairs in three groups gives the variance of their values.
part of sampling

spec fn moved_into(flows: [Flow], list: Classification, row: Cause) -> Int {
  flows.sum(flow => if list.is_within(flow.new_cause, row) { flow.pairs - flow.stayed } else { 0 })
}

spec fn stayed_in(flows: [Flow], list: Classification, row: Cause) -> Int {
  flows.sum(flow => if list.is_within(flow.new_cause, row) { flow.stayed } else { 0 })
}

spec fn succeeded_in(sources: [Source], list: Classification, row: Cause) -> Int {
  sources.sum(source => {
    if source.successor is some(to) and list.is_within(to, row) { source.deaths } else { 0 }
  })
}

spec fn with_no_successor(sources: [Source]) -> Int {
  sources.sum(source => if source.successor is none { source.deaths } else { 0 })
}

// A pool's variance, from the sum of its pairs' values and that of their squares.
spec fn from_sums(sum: Int, squares: Int, pairs: Size, deaths: Int) -> Int {
  if sum == 0 { return 0 }
  count = pairs + 2
  spread = count * (squares + deaths * deaths) - (sum + deaths) * (sum + deaths)
  (spread * trillion).floor_div(count * count * count)
}

proof fn is_by_groups(pool: Pool, sources: [Source], list: Classification, row: Cause) {
  spec moved = moved_into(pool.flows, list, row)
  spec here = stayed_in(pool.flows, list, row)
  spec elsewhere = pool.all_stayed() - here
  spec deaths = sources.sum(source => source.deaths)
  spec low = succeeded_in(sources, list, row)
  spec high = low + with_no_successor(sources)
  spec sum = moved * deaths + here * high + elsewhere * low
  spec squares = moved * deaths * deaths + here * high * high + elsewhere * low * low
  claim from_pool(pool, sources, list, row) == from_sums(sum, squares, pool.pairs, deaths)

  count = pool.pairs + 2
  total = sum + deaths
  sum_of_four(
    pool.flows,
    list,
    row,
    (to, has_stayed) => value(sources, list, row, to, has_stayed),
    deaths,
    0,
    high,
    low,
  )
  sum_of_four(
    pool.flows,
    list,
    row,
    (to, has_stayed) => deviation(value(sources, list, row, to, has_stayed), count, total),
    deviation(deaths, count, total),
    deviation(0, count, total),
    deviation(high, count, total),
    deviation(low, count, total),
  )
  deviations_add_up(count, moved, here, elsewhere, deaths, high, low)
  cancel(count * (squares + deaths * deaths) - total * total, count)
}

proof fn sum_of_four(
  flows: [Flow],
  list: Classification,
  row: Cause,
  f: fn(Cause, Bool) -> Int,
  moved_in: Int,
  moved_out: Int,
  stayed_here: Int,
  stayed_out: Int,
) {
  require every flow in flows {
    f(flow.new_cause, false)
        == (if list.is_within(flow.new_cause, row) { moved_in } else { moved_out })
      and f(flow.new_cause, true)
        == if list.is_within(flow.new_cause, row) { stayed_here } else { stayed_out }
  }

  decreases flows.size

  spec stayed = flows.sum(flow => flow.stayed)
  claim over_pairs(flows, f)
    == moved_into(flows, list, row) * moved_in
      + (flows.sum(flow => flow.pairs) - stayed - moved_into(flows, list, row)) * moved_out
      + stayed_in(flows, list, row) * stayed_here
      + (stayed - stayed_in(flows, list, row)) * stayed_out

  if flows.size > 0 {
    sum_of_four(flows[..flows.size - 1], list, row, f, moved_in, moved_out, stayed_here, stayed_out)
  }
}

proof fn deviations_add_up(
  count: Int,
  moved: Int,
  here: Int,
  elsewhere: Int,
  deaths: Int,
  high: Int,
  low: Int,
) {
  spec total = moved * deaths + here * high + elsewhere * low + deaths
  spec squares = moved * deaths * deaths + here * high * high + elsewhere * low * low
  claim (moved + 1) * deviation(deaths, count, total)
      + (count - moved - 1 - here - elsewhere) * deviation(0, count, total)
      + here * deviation(high, count, total)
      + elsewhere * deviation(low, count, total)
    == count * (count * (squares + deaths * deaths) - total * total)
}

proof fn cancel(spread: Int, count: Int) {
  require count >= 1
  claim (count * spread * trillion).floor_div(count * count * count * count)
    == (spread * trillion).floor_div(count * count * count)

  spec cube = count * count * count
  spec quotient = (spread * trillion).floor_div(cube)
  prove quotient * cube <= spread * trillion < (quotient + 1) * cube
}
