import ./model { Training }
import ./samples { as_listed }

// Painters p0 to p4 can do a, b, c and d; a; a and b; c and d; and d.
fn mixed_crew() -> Yard { model.trained_crew([(0, 3), (0, 0), (0, 1), (2, 3), (3, 3)]) }

fn complaint(lineup: Lineup) -> Text? {
  find_fault(mixed_crew(), lineup).map(fault => fault.describe(mixed_crew()))
}

test complaint {
  [0]             => none
  [2, 3]          => none
  [0, 1, 2, 3, 4] => none
  [2, 3, 4, 0]    => none
  [3, 0]          => "p3 is first, but isn't trained for a"
  [0, 2]          => "p2 is last, but isn't trained for d"
  [0, 1, 3]       => "b lies after p1's last stage and before p3's first"
  [2, 3, 1, 0]    => "p1 is ahead of p3, but is only trained for earlier stages"
  [1, 2, 3, 4, 0] => none
}

test "a painter can cross somebody who isn't right behind them" {
  shop = model.trained_crew([(0, 3), (2, 3), (0, 3), (0, 1), (0, 3)])
  expect find_fault(shop, [0, 1, 2, 3, 4]) == :crossed(1, 3)
}

test "a lineup has a fault just if the model says that it's unworkable" (training: Training) {
  shop = training.yard()
  lineup = as_listed(shop)
  expect (find_fault(shop, lineup) is none) == model.is_workable(shop, lineup)
}
