import ./model { Sketch }
import ./samples { as_listed }

fn model_score(shop: Yard, lineup: Lineup, panels: Int) -> Score {
  Score { lineup, seconds: model.finishing_time(shop, lineup, panels) }
}

fn model_absences(shop: Yard, lineup: Lineup, panels: Int) -> List<Absence> {
  lineup.map(painter => {
    others = lineup.filter(other => other != painter)
    can_work = not others.is_empty() and model.is_workable(shop, others)
    Absence { painter, others: if can_work { model_score(shop, others, panels) } else { none } }
  })
}

fn model_table(shop: Yard, whole: Score, panels: Int) -> Table {
  Table { whole, absences: model_absences(shop, whole.lineup, panels) }
}

test "each absence takes as long as the others do in the model" (sketch: Sketch) {
  shop = sketch.yard()
  expect measure(shop, as_listed(shop), sketch.panels)
    == model_absences(shop, as_listed(shop), sketch.panels)
}

test "the others can't work if they couldn't start, would leave a gap or couldn't finish" {
  shop = model.trained_crew([(2, 3), (1, 1), (0, 0), (2, 2)])
  absences = measure(shop, [2, 1, 3, 0], 3)
  expect absences.map(absence => absence.painter) == [2, 1, 3, 0]
  expect absences.map(absence => absence.others)
    == [none, none, model_score(shop, [2, 1, 0], 3), none]
}

test "if the only painter is off, nobody is left" {
  shop = Yard.parse("stage coloring 6\npainter a 3\npainter b 1")
  expect measure(shop, [1], 2) == [Absence { painter: 1, others: none }]
}

fn ranking_of(shop: Yard, lineup: Lineup, panels: Int) -> Ranking {
  Ranking.new([lineup], [model.finishing_time(shop, lineup, panels)])
}

test "the tables are for the first and last recommendations, and nothing is quicker" (
  sketch: Sketch,
) {
  shop = sketch.yard()
  var ranked = ranking_of(shop, as_listed(shop), sketch.panels)
  outcome = run(shop, edit ranked, sketch.panels)
  best = ranked.recommended()
  original = model_table(shop, ranked.worst(), sketch.panels)
  if best == ranked.worst() {
    expect outcome == :unbeaten(original)
  } else {
    expect outcome == :beaten(original, model_table(shop, best, sketch.panels))
  }

  expect ranked.worst().lineup == as_listed(shop)
  for score in ranked.scores {
    expect score == model_score(shop, score.lineup, sketch.panels)
    for absence in model_absences(shop, score.lineup, sketch.panels) {
      if absence.others is some(others) { expect best.seconds <= others.seconds }
    }
  }
}

// A panel is one step, so the last painter does it all.
const one_step = "stage lacquering 1\npainter a 1\npainter b 2\npainter c 3"

test "painters are left out for as long as that's quicker" {
  shop = Yard.parse(one_step)
  var ranked = ranking_of(shop, [0, 1, 2], 4)
  outcome = run(shop, edit ranked, 4)
  expect ranked.scores.map(score => (score.lineup, score.seconds))
    == [([0], 4), ([0, 1], 8), ([0, 1, 2], 12)]
  :beaten(original, shorter) = outcome else panic("a shorter lineup is quicker")
  expect original.whole.lineup == [0, 1, 2] and shorter.whole.lineup == [0]
  expect shorter.absences == [Absence { painter: 0, others: none }]
}

test "a shorter lineup that only ties stays out of the ranking" {
  shop = Yard.parse(one_step)
  var ranked = ranking_of(shop, [1, 0], 4)
  outcome = run(shop, edit ranked, 4)
  expect ranked.scores == [Score { lineup: [1, 0], seconds: 4 }]
  expect outcome is :unbeaten(table)
    and table.absences[0].others == Score { lineup: [0], seconds: 4 }
}

test "of quicker lineups that tie, the first that was tried is recommended" {
  shop = Yard.parse("stage coloring 4\npainter a 4\npainter b 1\npainter c 2")
  expect measure(shop, [0, 1, 2], 4).map(absence => absence.others?.seconds) == [16, 26, 16]

  var ranked = ranking_of(shop, [0, 1, 2], 4)
  _ = run(shop, edit ranked, 4)
  expect ranked.scores.map(score => (score.lineup, score.seconds))
    == [([1, 2], 16), ([0, 1, 2], 17)]
}
