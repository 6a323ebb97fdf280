import ./model { Sketch }

fn as_listed(shop: Yard) -> Lineup { List.filled_by(shop.painters.size, index => index) }

test "the threads agree with a model that has one clock" (sketch: Sketch) {
  shop = sketch.yard()
  lineup = as_listed(shop)
  expect trace(shop, lineup, sketch.panels) == model.run(shop, lineup, sketch.panels)
}

test "the order in which threads run changes nothing" {
  shop = Yard.parse("""
    stage priming 4 in steps of 2
    stage coloring 5
    painter a 3
    painter b 1
    painter c 4
    painter d 2
    walk 1
    """)
  stints = simulate(only: [], () => trace(shop, [2, 0, 3, 1], 5))
  expect stints == model.run(shop, [2, 0, 3, 1], 5)
}

// Bartholdi and Eisenstein showed that a line that goes from slowest to fastest settles with each
// painter's share in proportion to their speed, and that nobody then waits.
test "from slowest to fastest, the work is shared by speed" {
  shop = Yard.parse("stage coloring 60\npainter a 6\npainter b 3\npainter c 2")
  stints = trace(shop, [0, 1, 2], 40)
  expect stints.map(own => (own[39].from, own[39].to)) == [(0, 10), (10, 30), (30, 60)]
  expect stints[2][39].gave_at - stints[2][38].gave_at == 60
}

test "a panel that's one uninterruptible step is left to the last painter" {
  shop = Yard.parse("stage lacquering 9 in steps of 9\npainter a 1\npainter b 2")
  expect trace(shop, [0, 1], 2) == [
    [
      Stint { from: 0, to: 0, took_at: 0, gave_at: 0 },
      Stint { from: 0, to: 0, took_at: 0, gave_at: 18 },
    ],
    [
      Stint { from: 0, to: 1, took_at: 0, gave_at: 18 },
      Stint { from: 0, to: 1, took_at: 18, gave_at: 36 },
    ],
  ]
}
