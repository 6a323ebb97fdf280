// Ranks the lineups that were tried. They all painted the same order, so the one that took the
// least time has the highest output. Comparing whole seconds keeps rounding out of the choice.
import ./lineup { Lineup }

pub data Score { lineup: Lineup, seconds: Int }

// Best first. Lineups that tie stay in the order in which they were tried.
pub type Ranking { pub readonly scores: List<Score> } where scores.size >= 1
  claim every i in 0..@scores.size {
    every j in i..@scores.size { @scores[i].seconds <= @scores[j].seconds }
  }

pub fn Ranking.new(lineups: [Lineup], times: [Int]) -> Ranking {
  require lineups.size >= 1, times.size == lineups.size

  // Every lineup that was tried is ranked, with its own time, and nothing else is.
  claim result.scores.size == lineups.size
  claim every i in 0..lineups.size {
    any score in result.scores { score.lineup == lineups[i] and score.seconds == times[i] }
  }

  claim every score in result.scores {
    any i in 0..lineups.size { score.lineup == lineups[i] and score.seconds == times[i] }
  }

  scores = List.filled_by(lineups.size, i => Score { lineup: lineups[i], seconds: times[i] })
  Ranking { scores: scores.sorted_by(score => score.seconds) }
}

pub fn Ranking.add_best(edit self, take score: Score) {
  require score.seconds < @scores[0].seconds

  claim @scores == [score] + old @scores

  @scores.insert(0, score)
}

pub fn Ranking.recommended(self) -> Score {
  claim @scores.has(result)
  claim every score in @scores { result.seconds <= score.seconds }

  @scores[0]
}

pub fn Ranking.worst(self) -> Score { @scores[@scores.size - 1] }
