// Rounds shares of deaths to whole ones, so that headings stay as close as single causes do.
import ./classification { Cause, Classification }

part proofs/rounding

pub const parts_per_death = 1_000_000_000

// Whether a count is a number of parts, rounded up or down.
pub spec fn is_rounded(count: Int, parts: Int) -> Bool {
  parts - parts_per_death < count * parts_per_death < parts + parts_per_death
}

// `parts` has each category's own share. Rounding those side by side would let their errors pile up
// in a heading. So the top of the list is rounded first, and each heading then shares out its
// count.
pub fn round_to_deaths(list: Classification, parts: [Int], deaths: Int) -> List<Int> {
  proved require parts.size == list.categories.size, parts.sum() == deaths * parts_per_death
  claim result.size == parts.size and result.sum() == deaths
  claim every cause, count in result { is_rounded(count, parts[cause]) }
  claim every heading in 0..parts.size {
    is_rounded(list.total_within(result, heading), list.total_within(parts, heading))
  }

  exact = list.roll_up(parts)
  var totals = List.filled(parts.size, 0), counts = List<Int>()
  proof classification.total_by_top(list, parts)
  _ = share_out(deaths, 0, list.top(), exact, edit totals)
  for heading, children in list.children() {
    invariant counts.size == heading and totals.size == parts.size
    invariant list.children_of(none).sum(top => totals[top]) == deaths
    invariant every cause, count in counts { is_rounded(count, parts[cause]) }
    invariant every cause, total in totals {
      (list.parent(cause) is some(parent) and parent >= heading) or is_rounded(total, exact[cause])
    }

    invariant adds_up(list, counts, totals)

    spec before = totals
    proof classification.total_by_children(list, parts, heading)
    own = share_out(totals[heading], parts[heading], children, exact, edit totals)
    proof step_adds_up(list, counts, own, before, totals)
    counts.push(own)
  }

  prove every heading, total in totals { total == list.total_within(counts, heading) } by {
    totals_are_within(list, counts, totals, heading)
  }

  proof classification.total_by_top(list, counts)
  counts
}

// Divides a heading's deaths between its own share and its children's exact totals. Sets the
// children's rounded totals, and returns what the heading keeps.
fn share_out(
  deaths: Int,
  own: Int,
  children: [Cause],
  exact: [Int],
  edit totals: List<Int>,
) -> Int {
  proved require totals.size == exact.size, every child in children { child < exact.size }
  proved require every i in 0..children.size {
    every j in 0..i { children[j] < children[i] }
  }

  proved require is_rounded(deaths, own + children.sum(child => exact[child]))
  claim totals.size == exact.size
  claim is_rounded(result, own) and result + children.sum(child => totals[child]) == deaths
  claim every cause, total in totals {
    if children.has(cause) { is_rounded(total, exact[cause]) } else { total == (old totals)[cause] }
  }

  counts = largest_remainder([own] + children.map(child => exact[child]), deaths)
  for at, child in children {
    invariant every i in 0..at { totals[children[i]] == counts[i + 1] }

    totals[child] = counts[at + 1]
  }

  prove children.sum(child => totals[child]) == counts[1..].sum()
  counts[0]
}

// Of equal remainders, the first is rounded up first.
fn largest_remainder(parts: [Int], deaths: Int) -> List<Int> {
  proved require is_rounded(deaths, parts.sum())
  claim result.size == parts.size and result.sum() == deaths
  claim every at, count in result { is_rounded(count, parts[at]) }

  var counts = parts.map(part => part.floor_div(parts_per_death))
  var left = deaths - counts.sum()
  positions = List.filled_by(parts.size, at => at)
  ranked = positions.sorted_by(at => -parts[at].floor_mod(parts_per_death))
  for done, at in ranked {
    invariant counts.size == parts.size and left >= 0 and counts.sum() + left == deaths
    invariant every each, count in counts { is_rounded(count, parts[each]) }
    invariant left == 0
      or every each in ranked[..done] { counts[each] * parts_per_death >= parts[each] }

    if left > 0 and counts[at] * parts_per_death < parts[at] {
      counts[at] += 1
      left -= 1
    }
  }

  prove left == 0 or every each, count in counts { count * parts_per_death >= parts[each] }

  counts
}
