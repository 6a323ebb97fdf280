// Ranks the lineups that were tried. They all painted the same order, so the one that took the
// least time has the highest output. Comparing whole seconds keeps rounding out of the choice.
import ./brigade { Lineup }

pub data Score { lineup: Lineup, seconds: Int }

// Best first. Lineups that tie stay in the order in which they were tried.
pub type Ranking { pub readonly scores: List<Score> } where scores.size >= 1

pub fn Ranking.new(lineups: [Lineup], times: [Int]) -> Ranking {
  require lineups.size >= 1, times.size == lineups.size

  scores = List.filled_by(lineups.size, i => Score { lineup: lineups[i], seconds: times[i] })
  Ranking { scores: scores.sorted_by(score => score.seconds) }
}

pub fn Ranking.recommended(self) -> Score { @scores[0] }

pub fn Ranking.worst(self) -> Score { @scores[@scores.size - 1] }
