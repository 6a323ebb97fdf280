import ./model { Sketch }

fn as_listed(shop: Yard) -> Lineup { List.filled_by(shop.painters.size, index => index) }

fn model_score(shop: Yard, lineup: Lineup, panels: Int) -> Score {
  Score { lineup, seconds: model.run(shop, lineup, panels)[lineup.size - 1][panels - 1].gave_at }
}

fn model_absences(shop: Yard, lineup: Lineup, panels: Int) -> List<Absence> {
  lineup.map(painter => {
    others = lineup.filter(other => other != painter)
    can_work = not others.is_empty() and model.is_workable(shop, others)
    Absence { painter, others: if can_work { model_score(shop, others, panels) } else { none } }
  })
}

test "each absence takes as long as the others do in the model" (sketch: Sketch) {
  shop = sketch.yard()
  expect measure(shop, as_listed(shop), sketch.panels)
    == model_absences(shop, as_listed(shop), sketch.panels)
}

test "the others can't work if they couldn't start, would leave a gap or couldn't finish" {
  shop = model.trained_crew([(2, 3), (1, 1), (0, 0), (2, 2)])
  absences = measure(shop, [2, 1, 3, 0], 3)
  expect absences.map(absence => absence.painter) == [2, 1, 3, 0]
  expect absences.map(absence => absence.others)
    == [none, none, model_score(shop, [2, 1, 0], 3), none]
}

test "if the only painter is off, nobody is left" {
  shop = Yard.parse("stage coloring 6\npainter a 3\npainter b 1")
  expect measure(shop, [1], 2) == [Absence { painter: 1, others: none }]
}
