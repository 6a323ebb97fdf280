import ./model { Training }
import ./samples { standard_stages }

// Two primers, somebody who can do everything, and somebody who only does the last stage.
const apprentices = [(0, 0), (0, 0), (0, 3), (3, 3)]

test "a search opens with slowest first and then its reverse, as the tries allow" {
  shop = Yard.parse("stage coloring 1\npainter a 1\npainter b 3\npainter c 2")
  expect opening(shop, 1) == [[1, 2, 0]]
  expect opening(shop, each(2, 5)) == [[1, 2, 0], [0, 2, 1]]
}

test "a single try goes to the reverse if only that's workable, and otherwise to any that is" {
  pair = model.trained_crew([(0, 1), (2, 3)])
  expect slowness.slowest_first(pair) == [1, 0]
  expect opening(pair, 1) == [[0, 1]]

  shop = model.trained_crew(apprentices)
  expect slowness.slowest_first(shop) == [3, 1, 2, 0]
  expect opening(shop, 1) == [[1, 0, 2, 3]]
}

type Tries = Int where 1 <= it <= 130

test "a search spends its tries on different workable orders, and ranks them all by their times" (
  training: Training,
  tries: Tries,
) {
  shop = training.yard()
  slowest_first = slowness.slowest_first(shop)
  orders = model.workable_orders(shop, slowest_first)
  first = opening(shop, tries)
  expect first.is_empty() == orders.is_empty()
  if first.is_empty() { return }

  scores = run(shop, first, tries, 2).scores
  tried = Set.of(scores.map(score => score.lineup[..].map(painter => painter)))
  expect scores.size == min(tries, orders.size) and tried.size == scores.size
  expect Set.of(orders).has_all(tried)
  for score in scores {
    expect score.seconds == model.finishing_time(shop, score.lineup, 2)
  }

  required: List<List<Int>> = [slowest_first, slowest_first.reversed()]
  expect required
    .filter(order => orders.has(order))
    .first_items(tries)
    .all(order => tried.has(order))
}

test "a search uses all its tries, even if there's only one order more" {
  shop = model.trained_crew(List.filled(5, (0, 3)))
  expect run(shop, opening(shop, 119), 119, 1).scores.size == 119
}

test "a search stops when it runs out of workable orders, however many tries are left" {
  shop = model.trained_crew(apprentices)
  expect run(shop, opening(shop, 9), Int.max_value(), 1).scores.size == 2
}

test "the order in which threads run doesn't change a search" {
  shop = model.trained_crew(apprentices)
  ranked = simulate(only: [], () => run(shop, opening(shop, 3), 3, 2))
  expect ranked.scores == run(shop, opening(shop, 3), 3, 2).scores
}

// Of all 40,320 orders, the best takes 10,087 s. Of the 720 nearest to slowest first, it's 10,785
// s.
test "a search gets within 1% of the best order, when that's far from slowest first" {
  shop = Yard.parse(
    standard_stages + """
      painter a 42 97 33 57
      painter b 40 88 82 85
      painter c 108 73 51 37
      painter d 87 28 74 80
      painter e 102 25 82 59
      painter f 54 100 38 65
      painter g 28 27 28 108
      painter h 94 26 73 52
      walk 1
      """
  )
  expect run(shop, opening(shop, 720), 720, 20).recommended().seconds <= 10_187
}
