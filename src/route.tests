test "a route has a step for each coat, and for each unit of the other stages" {
  shop = Yard.parse("stage priming 6 in steps of 3\nstage coloring 2\npainter Asha 5 7\nwalk 2")
  expect Route.new(shop, shop.painters[0])
    == Route { step_times: [15, 15, 7, 7], walk_times: [0, 6, 12, 14, 16] }
}

test "a route only has times for the steps that its painter is trained for" {
  shop = Yard.parse("stage a 6 in steps of 3\nstage b 2\nstage c 1\npainter Asha 5\nwalk 2")
  expect Route.new(shop, Painter { name: "Imran", first_stage: 1, paces: [7] })
    == Route { first_step: 2, step_times: [7, 7], walk_times: [0, 6, 12, 14, 16, 18] }
}
