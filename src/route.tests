test "a route has a step for each coat, and for each unit of the other stages" {
  shop = Yard.parse("stage priming 6 in steps of 3\nstage coloring 2\npainter Asha 5 7\nwalk 2")
  expect Route.new(shop, shop.painters[0])
    == Route { step_times: [15, 15, 7, 7], walk_times: [0, 6, 12, 14, 16] }
}
