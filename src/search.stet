// Looks for better lineups, when there are too many orders to try them all.
import random
import ./brigade { is_within_limits, was_measured }
import ./crew_orders { is_workable_order }
import ./lineup { Lineup, is_whole_crew }
import ./ranking { Ranking }
import ./slowness
import ./workable
import ./yard { Positive, Yard }

// One swap can change the output a lot, so varying just the best lineup soon gets stuck.
const parent_count = 16

// Few changes may be both workable and new, so a round only makes this many draws for each lineup.
const draws_per_lineup = 50

// Returns the lineups that a search starts from, or none of them if no order is workable.
pub fn opening(yard: Yard, tries: Positive) -> List<Lineup> {
  claim result.size <= tries
  claim every lineup in result { is_workable_order(lineup, yard) }

  slowest_first = slowness.slowest_first(yard)
  wanted: List<Lineup> = [slowest_first, slowest_first.reversed()]
  var found = List<Lineup>()
  for lineup in wanted + crew_orders.workable_by_last_stage(yard, 1) {
    if found.size < tries and workable.find_fault(yard, lineup) is none {
      found.push_unique(lineup)
    }
  }

  found
}

// Measures the `first` lineups, and then rounds of others until it has made `tries` in all.
pub fn run(yard: Yard, first: [Lineup], tries: Int, panels: Positive) -> Ranking {
  require first.size >= 1
  proved require is_within_limits(yard, panels)
  proved require every lineup in first { is_workable_order(lineup, yard) }

  // The first lineups are all ranked. Any others are orders of the whole crew, within the tries.
  claim every lineup in first {
    any score in result.scores { score.lineup == lineup }
  }

  claim result.scores.size <= max(first.size, tries)
  claim every score in result.scores {
    is_workable_order(score.lineup, yard) and (first.has(score.lineup) or first.size < tries)
  }

  // Each is ranked by its own time on the whole order.
  claim before brigade.measure(in_yard, _, order_size) { in_yard == yard and order_size == panels }
  claim every score in result.scores { was_measured(score.lineup, score.seconds) }

  // Nothing that was measured in any round was quicker than the recommended lineup.
  claim every brigade.measure(_, _, _) returned found {
    every seconds in found { result.recommended().seconds <= seconds }
  }

  var tried = copy first, times = brigade.measure(yard, first, panels)
  loop {
    invariant every index, lineup in tried {
      is_workable_order(lineup, yard) and was_measured(lineup, times[index])
    }

    invariant every brigade.measure(_, _, _) returned found {
      every seconds in found { times.has(seconds) }
    }

    ranked = Ranking.new(tried, times)
    if tried.size >= tries { return ranked }
    round = next_round(yard, ranked, min(round_size(yard, tried.size), tries - tried.size))
    if round.is_empty() { return ranked }
    times.append(brigade.measure(yard, round, panels))
    tried.append(round)
  }
}

// Small rounds learn sooner. But a thread that has fewer lineups sleeps more often, which is slow
// in a large crew, and each round ranks all that came before, which is slow in a long search.
fn round_size(yard: Yard, tried_count: Size) -> Positive {
  max(48, max(yard.painters.size, tried_count / 8))
}

// Returns `size` workable orders that aren't in the ranking, or all of them if there are fewer.
fn next_round(yard: Yard, ranked: Ranking, size: Positive) -> List<Lineup> {
  proved require every score in ranked.scores { is_whole_crew(score.lineup, yard) }

  claim result.size <= size
  claim every lineup in result { is_workable_order(lineup, yard) }

  scores = ranked.scores
  var round = List<Lineup>(), seen = Set.of(scores.map(score => score.lineup))
  var rng = random.new(scores.size)
  for draw in 0..size * draws_per_lineup {
    // A miss suggests that there's little left near the best, so every few add another parent.
    misses = draw - round.size
    parent = scores[rng.below(min(parent_count + misses / 8, scores.size))].lineup
    child = vary(yard, parent, edit rng)
    if workable.find_fault(yard, child) is none and seen.add(child) { round.push(child) }
    if round.size == size { return round }
  }

  for order in crew_orders.workable_by_last_stage(yard, scores.size + size) {
    if round.size < size and seen.add(order) { round.push(order) }
  }

  round
}

// Moves one painter to another place, or swaps two.
fn vary(yard: Yard, parent: Lineup, edit rng: random.Rng) -> Lineup {
  claim if is_whole_crew(parent, yard) { is_whole_crew(result, yard) }

  (from, to) = (rng.below(parent.size), rng.below(parent.size))
  if rng.below(2) == 0 { return crew_orders.moved(yard, parent, from, to) }
  var swapped: List<Int> = parent
  swapped.swap(from, to)
  swapped
}
