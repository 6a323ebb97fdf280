import random
import ./model { Sketch }
import ./samples { as_listed }
import ./yard { Painter }

test "the threads agree with a model that has one clock" (sketch: Sketch) {
  shop = sketch.yard()
  lineup = as_listed(shop)
  expect trace(shop, lineup, sketch.panels) == model.run(shop, lineup, sketch.panels)
}

test "the order in which threads run changes nothing" {
  shop = Yard.parse("""
    stage priming 4 in steps of 2
    stage coloring 5
    painter a 3
    painter b 1
    painter c 4
    painter d 2
    walk 1
    """)
  stints = simulate(only: [], () => trace(shop, [2, 0, 3, 1], 5))
  expect stints == model.run(shop, [2, 0, 3, 1], 5)
}

// Bartholdi and Eisenstein showed that a line that goes from slowest to fastest settles with each
// painter's share in proportion to their speed, and that nobody then waits.
test "from slowest to fastest, the work is shared by speed" {
  shop = Yard.parse("stage coloring 60\npainter a 6\npainter b 3\npainter c 2")
  stints = trace(shop, [0, 1, 2], 40)
  expect stints.map(own => (own[39].from, own[39].to)) == [(0, 10), (10, 30), (30, 60)]
  expect stints[2][39].gave_at - stints[2][38].gave_at == 60
}

test "a panel that's one uninterruptible step is left to the last painter" {
  shop = Yard.parse("stage lacquering 9 in steps of 9\npainter a 1\npainter b 2")
  expect trace(shop, [0, 1], 2) == [
    [
      Stint { from: 0, to: 0, took_at: 0, gave_at: 0 },
      Stint { from: 0, to: 0, took_at: 0, gave_at: 18 },
    ],
    [
      Stint { from: 0, to: 1, took_at: 0, gave_at: 18 },
      Stint { from: 0, to: 1, took_at: 18, gave_at: 36 },
    ],
  ]
}

// Steps 0 and 1 are stage a, and so on. The third painter could start further back than the second.
test "the day starts at each painter's first stage, or beside the painter behind" {
  shop = model.trained_crew([(0, 1), (2, 2), (1, 2), (3, 3)])
  stints = simulate(only: [], () => trace(shop, [0, 1, 2, 3], 4))
  expect stints.map(own => (own[0].from, own[0].to)) == [(0, 4), (4, 4), (4, 6), (6, 8)]
  expect stints == model.run(shop, [0, 1, 2, 3], 4)
}

// Some of the crew, in any order that's workable.
fn draw_lineup(shop: Yard, edit rng: random.Rng) -> Lineup {
  loop {
    lineup = rng.sample(as_listed(shop), rng.between(1, shop.painters.size))
    if model.is_workable(shop, lineup) { return lineup }
  }
}

test "lineups that run together take as long as each does in the model" (sketch: Sketch, seed: u8) {
  shop = sketch.yard()
  var rng = random.new(seed)
  lineups = List.filled_by(3, _ => draw_lineup(shop, edit rng))
  expect measure(shop, lineups, sketch.panels)
    == lineups.map(lineup => model.finishing_time(shop, lineup, sketch.panels))
}

test "lineups that share threads don't jam, in whatever order those run" {
  shop = Yard.parse("stage coloring 6\npainter a 3\npainter b 1\npainter c 2\nwalk 1")
  lineups: List<Lineup> = [[0, 1, 2], [2, 1, 0], [1, 0]]
  times = simulate(only: [], () => measure(shop, lineups, 3))
  expect times == lineups.map(lineup => model.finishing_time(shop, lineup, 3))
}

test "times stay in order across batches" {
  shop = Yard.parse("stage coloring 6\npainter a 3\npainter b 1\npainter c 2")
  var rng = random.new(1)
  lineups = List.filled_by(max_lineups_at_once + 5, _ => draw_lineup(shop, edit rng))
  expect measure(shop, lineups, 2) == lineups.map(lineup => model.finishing_time(shop, lineup, 2))
}

test batch_size {
  1               => 256
  1 << 15         => 128
  1 << 22         => 1
  (1 << 22) + 1   => 1
  Int.max_value() => 1
}

test "an order that only just fits on the clock runs" (sketch: Sketch) {
  small = sketch.yard()
  scale = Int.max_value() / (longest_order(small, sketch.panels) else panic("it's small"))
  large = Yard {
    ..small,
    painters: small.painters.map(painter => Painter {
      ..painter,
      paces: painter.paces.map(pace => Positive(pace * scale)),
    }),
    walk: small.walk * scale,
  }

  expect measure(large, [as_listed(small)], sketch.panels)
    == [model.finishing_time(small, as_listed(small), sketch.panels) * scale]
  expect not fits_on_clock(large, 2 * sketch.panels)
}

const specialists: Str = embed "../yards/specialists.txt"

test "the two best lineups of the specialists' yard take as long as in the model" {
  shop = Yard.parse(specialists)
  best: List<Lineup> = [[2, 1, 4, 0, 3], [0, 1, 4, 2, 3]]
  expect best.map(lineup => model.finishing_time(shop, lineup, 200)) == [129_698, 129_901]
  expect measure(shop, best, 200) == [129_698, 129_901]
}

// No machine has the memory for a route along this line.
test "a painter who's in no lineup doesn't need a route" {
  shop = Yard.parse("stage coloring 1000000000000000000\npainter a 1\npainter b 1")
  var links = handshake.new_links(2), trays = List.filled_by(2, _ => Tray {})
  with Links = edit links, Office = edit trays { run_painter(shop, 1, [[0]], 1, false) }
  expect trays.all(tray => tray.timesheet is none)
}
