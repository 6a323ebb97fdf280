test "slowness is judged over a whole panel, and ties keep the yard's order" {
  shop = Yard.parse("stage a 1\nstage b 9\npainter x 9 1\npainter y 1 3\npainter z 9 1")
  expect slowest_first(shop) == [1, 0, 2]
}

test "slowness is per unit, over the units that a painter is trained for" {
  shop = Yard {
    ..Yard.parse("stage a 1\nstage b 9\npainter x 1"),
    painters: [
      Painter { name: "x", paces: [2, 2] },
      Painter { name: "y", first_stage: 1, paces: [2] },
      Painter { name: "z", paces: [3, 2] },
      Painter { name: "primer", paces: [3] },
    ],
  }

  expect slowest_first(shop) == [3, 2, 0, 1]
}

test "the smallest difference in pace counts, however large the paces" {
  pace = 1 << 60
  shop = Yard.parse("stage a 1\nstage b 6\npainter x {pace}\npainter y {pace + 1} {pace}")
  expect slowest_first(shop) == [1, 0]
}
