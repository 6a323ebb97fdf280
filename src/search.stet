// Measures lineups, and looks for better ones when there are too many orders to try them all.
import random
import ./brigade { Lineup }
import ./lineups { is_workable_order }
import ./ranking { Ranking }
import ./workable { is_workable }
import ./yard { Positive, Yard }

// One swap can change the output a lot, so varying just the best lineup soon gets stuck.
const parent_count = 16

// Few changes may be both workable and new, so a round only makes this many draws for each lineup.
const draws_per_lineup = 50

// Returns the lineups that a search starts from, or none of them if no order is workable.
pub fn opening(yard: Yard, tries: Positive) -> List<Lineup> {
  claim result.size <= tries
  claim every lineup in result { is_workable_order(lineup, yard) }

  slowest_first = lineups.slowest_first(yard)
  wanted: List<Lineup> = [slowest_first, slowest_first.reversed()]
  var found = List<Lineup>()
  for lineup in wanted + lineups.workable_orders(yard, 1) {
    if found.size < tries and workable.find_fault(yard, lineup) is none {
      found.push_unique(lineup)
    }
  }

  found
}

// Measures the `first` lineups, and then rounds of others until it has made `tries` in all.
pub fn run(yard: Yard, first: [Lineup], tries: Int, panels: Positive) -> Ranking {
  require first.size >= 1

  var tried = copy first, times = brigade.measure(yard, first, panels)
  loop {
    ranked = Ranking.new(tried, times)
    if tried.size >= tries { return ranked }
    round = next_round(yard, ranked, min(round_size(yard, tried.size), tries - tried.size))
    if round.is_empty() { return ranked }
    times.append(brigade.measure(yard, round, panels))
    tried.append(round)
  }
}

// Small rounds learn sooner. But a thread that has fewer lineups sleeps more often, which is slow
// in a large crew, and each round ranks all that came before, which is slow in a long search.
fn round_size(yard: Yard, tried_count: Size) -> Positive {
  max(48, max(yard.painters.size, tried_count / 8))
}

// Returns `size` workable orders that aren't in the ranking, or all of them if there are fewer.
fn next_round(yard: Yard, ranked: Ranking, size: Positive) -> List<Lineup> {
  scores = ranked.scores
  var round = List<Lineup>(), seen = Set.of(scores.map(score => score.lineup))
  var rng = random.new(scores.size)
  for draw in 0..size * draws_per_lineup {
    // A miss suggests that there's little left near the best, so every few add another parent.
    misses = draw - round.size
    parent = scores[rng.below(min(parent_count + misses / 8, scores.size))].lineup
    child = vary(yard, parent, edit rng)
    if workable.find_fault(yard, child) is none and seen.add(child) { round.push(child) }
    if round.size == size { return round }
  }

  for order in lineups.workable_orders(yard, scores.size + size) {
    if round.size < size and seen.add(order) { round.push(order) }
  }

  round
}

// Moves one painter to another place, or swaps two.
fn vary(yard: Yard, parent: Lineup, edit rng: random.Rng) -> Lineup {
  (from, to) = (rng.below(parent.size), rng.below(parent.size))
  if rng.below(2) == 0 { return lineups.moved(yard, parent, from, to) }
  var swapped: List<Int> = parent
  swapped.swap(from, to)
  swapped
}
