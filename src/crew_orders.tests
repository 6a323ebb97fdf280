import random
import ./model { Training }

// A yard whose painters are listed slowest first.
fn crew(size: Int) -> Yard {
  var text = "stage coloring 1"
  for index in 0..size { text.add("\npainter p{index} {size - index}") }
  Yard.parse(text)
}

expect workable_by_fewest_swaps(crew(4), 24)[..4]
  == [[0, 1, 2, 3], [1, 0, 2, 3], [0, 2, 1, 3], [0, 1, 3, 2]]

test "every order is tried if the tries allow, each once" {
  (size, count) = each((1, 1), (2, 2), (3, 6), (4, 24), (5, 120), (6, 720))
  tries = each(1, 2, 5, 23, 24, 25, 119, 120, Int.max_value())
  expect has_tries_for_every_permutation(crew(size), tries) == (tries >= count)
  if tries < count { return }

  found = workable_by_fewest_swaps(crew(size), tries)
  expect found.size == count and has_every_permutation(crew(size), found)
  expect found == model.workable_orders(crew(size), slowness.slowest_first(crew(size)))
}

test "skipping the unworkable orders leaves the others in the same sequence" (training: Training) {
  shop = training.yard()
  expect workable_by_fewest_swaps(shop, 720)
    == model.workable_orders(shop, slowness.slowest_first(shop))
}

expect has_tries_for_every_permutation(crew(20), Int.max_value())
expect not has_tries_for_every_permutation(crew(21), Int.max_value())
expect not has_every_permutation(crew(2), [[0, 1], [1]])
expect not has_every_permutation(crew(30), workable_by_last_stage(crew(30), 40))

expect moved(crew(4), [0, 1, 2, 3], 0, 2) == [1, 2, 0, 3]
expect moved(crew(4), [0, 1, 2, 3], 3, 1) == [0, 3, 1, 2]

fn check_workable_orders(shop: Yard) {
  expected = model.workable_orders(shop, slowness.slowest_first(shop))
  expect workable_by_last_stage(shop, 720).sorted() == expected.sorted()
  expect workable_by_last_stage(shop, 2).size == min(2, expected.size)
}

test "the workable orders are found, each once" (training: Training) {
  check_workable_orders(training.yard())
}

test "whichever workable order is missing from some lineups is found" (
  training: Training,
  pick: Size,
) {
  shop = training.yard()
  orders = model.workable_orders(shop, slowness.slowest_first(shop)).map(order => Lineup(order))
  expect workable_not_among(shop, orders) is none
  if orders.is_empty() { return }

  var others = copy orders
  missing = others.remove(pick % orders.size)
  expect workable_not_among(shop, others) == missing
}

test "they're found for every crew of four on four stages" {
  var kinds = List<(Int, Int)>()
  for last in 0..4 {
    for first in 0..=last { kinds.push((first, last)) }
  }

  for a in 0..kinds.size {
    for b in 0..=a {
      for c in 0..=b {
        for d in 0..=c {
          check_workable_orders(model.trained_crew([kinds[a], kinds[b], kinds[c], kinds[d]]))
        }
      }
    }
  }
}

// In the first crew just one painter can do stage c, and in the second nobody can.
test "a crew of 256 is settled without trying its orders one by one" {
  var stages = List.filled(127, (0, 0)) + List.filled(127, (3, 3)) + [(0, 2), (0, 1)]
  random.new(1).shuffle(edit stages)
  expect workable_by_last_stage(model.trained_crew(stages), 3).size == 3

  stuck = List.filled(127, (0, 0)) + List.filled(127, (3, 3)) + [(0, 1), (1, 1)]
  expect workable_by_last_stage(model.trained_crew(stuck), 3).is_empty()
}
