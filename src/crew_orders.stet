// Lists and counts the orders in which the whole crew can stand. A permutation is any of them,
// workable or not.
import ./lineup { Lineup, is_whole_crew }
import ./slowness
import ./workable { is_workable }
import ./yard { Positive, Yard }

// Returns the order with one painter moved to another place, and those between shifted along.
pub fn moved(yard: Yard, order: Lineup, from: Int, to: Int) -> Lineup {
  claim if is_whole_crew(order, yard) { is_whole_crew(result, yard) }

  var changed: List<Int> = order, at = from
  while at != to {
    next = if at < to { at + 1 } else { at - 1 }
    changed.swap(at, next)
    at = next
  }

  changed
}

pub spec fn is_workable_order(lineup: [Int], yard: Yard) -> Bool {
  is_whole_crew(lineup, yard) and is_workable(lineup, yard)
}

// Returns `limit` different workable orders of the whole crew, or all of them if there are fewer.
// Each place is offered first to the painter whose training ends soonest.
pub fn workable_by_last_stage(yard: Yard, limit: Positive) -> List<Lineup> {
  claim result.size <= limit
  claim every lineup in result { is_workable_order(lineup, yard) }

  crew = yard.painters
  by_last_stage: Lineup = slowness.slowest_first(yard)
    .sorted_by(painter => (crew[painter].end_stage(), crew[painter].first_stage))
  var found = List<Lineup>()
  complete(yard, by_last_stage, 0, limit, edit found)
  found
}

// Adds the workable orders that begin with the first `placed` painters of `order`. The rest of it
// is sorted by last stage.
//
// If the order can be completed with some painter next, then it can with anybody who may come next
// and whose training ends no later, since that leaves a longer reach for afterward. So a dead end
// rules out the choices after it too, and the time doesn't depend on how many orders don't work.
fn complete(yard: Yard, order: Lineup, placed: Size, limit: Int, edit found: List<Lineup>) {
  proved require is_whole_crew(order, yard), found.size < limit
  proved require every lineup in found { is_workable_order(lineup, yard) }

  claim found.size <= limit
  claim every lineup in found { is_workable_order(lineup, yard) }

  if placed == order.size {
    if workable.find_fault(yard, order) is none { found.push(order) }
    return
  }

  // The next painter can't start past the last one's reach, or past all of a later one's stages.
  crew = yard.painters
  reach = if placed == 0 { 0 } else { crew[order[placed - 1]].end_stage() }
  latest_start = min(reach, crew[order[placed]].end_stage() - 1)
  for next in placed..order.size {
    if crew[order[next]].first_stage > latest_start { continue }
    count_before = found.size
    complete(yard, moved(yard, order, next, placed), placed + 1, limit, edit found)
    if found.size == count_before or found.size == limit { return }
  }
}

// Returns every workable order of the whole crew. Slowest first is the order that balances itself,
// so this starts there, and goes on to those that are one swap of neighbors away, then two, and so
// on. The sequence matters because the first that was tried wins a tie.
pub fn workable_by_fewest_swaps(yard: Yard, tries: Positive) -> List<Lineup> {
  require has_tries_for_every_permutation(yard, tries)

  claim result.size <= tries
  claim every lineup in result { is_workable_order(lineup, yard) }

  var slowness_ranks = List.filled(yard.painters.size, 0)
  for rank, painter in slowness.slowest_first(yard) { slowness_ranks[painter] = rank }
  workable_by_last_stage(yard, tries).sorted_by(order => place_in_sequence(order, slowness_ranks))
}

// Counts the swaps of neighbors that lead from slowest first to this order. There's one for each
// time that a painter has a slower one ahead. Of orders that take as many, the first is the one in
// which the second slowest has the most slower painters ahead, then the third slowest, and so on.
//
// The painter of rank `r` has from 0 to `r` slower ones ahead, so that count is a digit in base
// `r + 1`. `tie_break` is the number with those digits, from the slowest painter's to the
// quickest's, and comparing two such numbers compares their digits in turn. It's negative so that
// the larger sorts first. Its size is less than the number of permutations, which the tries cover,
// so it fits.
fn place_in_sequence(order: Lineup, slowness_ranks: [Int]) -> (Int, Int) {
  var places = List.filled(order.size, 0), swaps = 0, tie_break = 0
  for place, painter in order { places[slowness_ranks[painter]] = place }
  for rank, place in places {
    slower_ahead = places[..rank].count(other => other > place)
    swaps += slower_ahead
    tie_break = tie_break * (rank + 1) - slower_ahead
  }

  (swaps, tie_break)
}

// It's none if there are more than an Int holds.
fn permutation_count(yard: Yard) -> Int? {
  var count = 1
  for size in 1..=yard.painters.size { count = try count.checked_mul(size) }
  count
}

pub fn has_tries_for_every_permutation(yard: Yard, tries: Positive) -> Bool {
  permutation_count(yard) is some(count) and count <= tries
}

// Returns whether these lineups, which are all different, include every permutation of the crew.
pub fn has_every_permutation(yard: Yard, lineups: [Lineup]) -> Bool {
  permutation_count(yard) == lineups.count(lineup => lineup.size == yard.painters.size)
}

// Returns a workable order of the whole crew that isn't one of these lineups, if there is one.
pub fn workable_not_among(yard: Yard, lineups: [Lineup]) -> Lineup? {
  claim if result is some(order) { is_workable_order(order, yard) and not lineups.has(order) }

  // If there are more orders than lineups, then one more than the lineups is enough to find it.
  seen = Set.of(lineups)
  workable_by_last_stage(yard, lineups.size + 1).first_where(order => not seen.has(order))
}
