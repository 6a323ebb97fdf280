import ./absences { Absence }
import ./findings { Tried }
import ./plan { Method }

const shop = Yard.parse("stage coloring 6\npainter a 3\npainter b 2\npainter c 1")

fn sample() -> Ranking {
  Ranking.new(
    [[0, 1, 2], [1, 0, 2], [0, 2, 1], [1, 2, 0], [2, 0, 1], [2, 1, 0]],
    [4800, 3600, 3600, 6000, 6100, 7200],
  )
}

// The introduction to a run of one panel, without absences.
fn introduce(crew: Yard, ranking: Ranking, method: Method) -> Text {
  introduction(crew, Findings { tried: Tried.new(crew, method, ranking), ranking }, 1)
}

expect introduce(shop, sample(), each(Method.every_order, Method.as_given))
  == "An order of 1 panel, with 6 units of work on each.\nTried 6 lineups. That's every order of the crew.\n"

test "the introduction says whether the orders that were skipped were all unworkable" {
  relay = Yard.parse("stage x 1\nstage y 1\npainter a 1 -\npainter b - 1")
  one = Ranking.new([[0, 1]], [60])
  expect introduce(relay, one, each(Method.every_order, Method.search(1)))
    .ends_with("Tried 1 lineup. That's every order of the crew that's workable.\n")
  expect introduce(relay, one, :as_given)
    .ends_with("Tried 1 lineup. That isn't every order of the crew.\n")
}

test "more tries are only suggested after a search" {
  one = Ranking.new([[0, 1, 2]], [60])
  expect introduce(shop, one, :search(1))
    .ends_with("That isn't every order of the crew.\nA larger --tries may find a better one.\n")
  expect introduce(shop, one, :as_given)
    .ends_with("Tried 1 lineup. That isn't every order of the crew.\n")
}

test "the chart has the best, the worst and slowest first, and marks the gaps" {
  expect output_chart(shop, sample(), 10, 1) == """
        lineup, first to last        time  per hour
    1   b,a,c                  1h 00m 00s    10.000  ████████████████
     …
    3*  a,b,c                  1h 20m 00s     7.500  ████████████
     …
    6   c,b,a                  2h 00m 00s     5.000  ████████
    * slowest first

    """
}

test "the star is only explained if slowest first was tried" {
  expect output_chart(shop, Ranking.new([[0, 1, 2]], [60]), 1, 1).ends_with("* slowest first\n")
  expect not output_chart(shop, Ranking.new([[2, 1, 0]], [60]), 1, 1).contains("*")
}

test "the recommendation mentions ties, and the gain over the worst" {
  expect recommendation(shop, sample(), [1, 0, 2], 10) == """
    Recommended: b,a,c, at 10.000 panels an hour.
    It ties with 1 other lineup.
    That's 100.0% more than the worst in the ranking.

    """
  expect recommendation(shop, Ranking.new([[2]], [60]), [2], 1)
    == "Recommended: c, at 60.000 panels an hour.\n"
}

test "those who are left out are named in the order of the lineup that they were in" {
  expect recommendation(shop, Ranking.new([[1]], [60]), [2, 1, 0], 1)
    == "Recommended: b, at 60.000 panels an hour.\nIt leaves out c, a.\n"
}

test "an absence shows the others' output as a share of the whole lineup's" {
  absences: List<Absence> = [
    Absence { painter: 1, others: Score { lineup: [0, 2], seconds: 5400 } },
    Absence { painter: 0, others: none },
    Absence { painter: 2, others: Score { lineup: [1, 0], seconds: 3600 } },
  ]

  table = Table { whole: sample().recommended(), absences }
  expect absence_tables(shop, :unbeaten(table), 10) == """
    If one painter is off, and the others keep their order:
    without          time  per hour  output kept
    b          1h 30m 00s     6.667        66.7%
    a        not workable
    c          1h 00m 00s    10.000       100.0%

    """
}
