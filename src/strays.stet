// Leaves out the pairs of flows so rare that they may be a coder's slip, and measures the rest.
import ./bridge { Bridge, MinPairs }
import ./classification { Cause, Classification }
import ./sheets { Pair }
import ./succession { Successors }

pub type MinFlow = Int where it >= 1, "has to be at least 1"

pub data Sifted {
  measured: Bridge,       // From the pairs that remain.
  left_out: Size?,        // How many pairs were strays, or none if they weren't looked for.
  all_pairs: List<Size>,  // For each old category, how many pairs it has, with its strays.
  thinned: Set<Cause>,    // The categories that would head a pool, but for losing strays.
}

// The pairs that remain are pooled afresh, since a pool may have too few without its strays.
pub fn sift(
  old_list: Classification,
  successors: Successors,
  pairs: Map<Text, Pair>,
  min_pairs: MinPairs,
  min_flow: MinFlow,
) -> Sifted {
  whole = bridge.measure(old_list, successors, pairs, min_pairs)
  all_pairs: List<Size> = whole.seen.map(cases => cases.size)
  if min_flow == 1 {
    return Sifted { measured: whole, left_out: none, all_pairs, thinned: Set() }
  }

  remaining = without_strays(whole, pairs, min_flow)
  measured = bridge.measure(old_list, successors, remaining, min_pairs)
  thinned = heads(whole).difference(heads(measured))
  Sifted { measured, left_out: pairs.size - remaining.size, all_pairs, thinned }
}

fn heads(measured: Bridge) -> Set<Cause> { Set.of(measured.pools.map(pool => pool.head)) }

// `whole` was measured from all these pairs.
fn without_strays(whole: Bridge, pairs: Map<Text, Pair>, min_flow: MinFlow) -> Map<Text, Pair> {
  common = whole.pools.map(pool => common_flows(pool, min_flow))
  var remaining = Map<Text, Pair>()
  for id, pair in pairs {
    is_left_out = whole.pool_of[pair.old_cause] is some(at)
      and whole.successors[pair.old_cause] != pair.new_cause
      and not common[at].has(pair.new_cause)
    if not is_left_out { remaining[id] = pair }
  }

  remaining
}

// Returns the new causes that enough of a pool's pairs moved to.
fn common_flows(pool: bridge.Pool, min_flow: MinFlow) -> Set<Cause> {
  var causes = Set<Cause>()
  for flow in pool.flows {
    if flow.cases - flow.stayed >= min_flow { causes.add(flow.new_cause) }
  }

  causes
}
