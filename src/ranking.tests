test "the quickest lineup is recommended, and the first that was tried wins a tie" {
  ranking = Ranking.new([[0], [1], [2], [3]], [50, 40, 70, 40])
  expect ranking.scores.map(score => score.lineup[0]) == [1, 3, 0, 2]
  expect ranking.recommended() == Score { lineup: [1], seconds: 40 }
  expect ranking.worst() == Score { lineup: [2], seconds: 70 }
}
