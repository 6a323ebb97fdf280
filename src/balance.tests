import ./model { Sketch }
import ./samples { as_listed }

const shop =
  Yard.parse("stage priming 4 in steps of 4\nstage coloring 16\npainter a 1\npainter b 1")

// Two painters' stints, for panels that are handed over at these boundaries.
fn handed_over_at(boundaries: [Int]) -> List<List<Stint>> {
  [
    boundaries.map(to => Stint { from: 0, to, took_at: 0, gave_at: 0 }),
    boundaries.map(from => Stint { from, to: 17, took_at: 0, gave_at: 0 }),
  ]
}

expect find_cycle(handed_over_at([0, 9, 5, 5, 5, 5])) == Cycle { from: 2, period: 1 }
expect find_cycle(handed_over_at([0, 3, 5, 3, 5, 3, 5])) == Cycle { from: 1, period: 2 }
expect find_cycle(handed_over_at([0, 1, 3, 5, 3, 5])) is none
expect find_cycle(handed_over_at([0, 1, 2, 3, 4, 5, 5, 5])) is none
expect find_cycle(handed_over_at([0, 1, 2, 3, 5, 5, 5, 5])) == Cycle { from: 4, period: 1 }

// An order whose handover point moves up a boundary with each panel, and then starts again.
fn cycling(period: Int, panels: Int) -> List<List<Stint>> {
  handed_over_at(List.filled_by(panels, panel => panel % period))
}

test "a cycle of up to 12 panels is named, and a longer one isn't" {
  period = each(2..=12)
  expect verdict(shop, cycling(period, 60))
    .ends_with("From panel 1 on, they repeat every {period} panels.\n")
  expect not verdict(shop, cycling(13, 60)).contains("From panel")
}

test "a cycle has to be seen three times" {
  expect find_cycle(cycling(12, 36)) == Cycle { from: 0, period: 12 }
  expect find_cycle(cycling(12, 35)) is none
}

test "a cycle is one that every handover keeps to" {
  stints = [cycling(2, 30)[0], cycling(3, 30)[0], cycling(1, 30)[1]]
  expect find_cycle(stints) == Cycle { from: 0, period: 6 }
}

test "handovers settle if they stay within a tenth of the line, counted in units" {
  expect verdict(shop, handed_over_at([0, 9, 5, 5, 5, 5])) == """
    The handovers settle: in the second half of the order, none of them moves.
    From panel 3 on, they are the same for every panel.

    """
  expect verdict(shop, handed_over_at([0, 9, 9, 5, 7, 6]))
    == "The handovers settle: in the second half of the order, each stays within 2 units.\n"
  expect verdict(shop, handed_over_at([0, 9, 9, 5, 8, 6]))
    == "The handovers swing: in the second half of the order, one moves by 3 units.\n"
  expect verdict(shop, handed_over_at([0, 1, 0, 1, 0, 1])) == """
    The handovers swing: in the second half of the order, one moves by 4 units.
    From panel 1 on, they repeat every 2 panels.

    """
}

expect verdict(shop, handed_over_at([0, 5, 5, 5, 5])).starts_with("The order is too short")
expect verdict(shop, handed_over_at([0])[..1]).starts_with("With one painter")

// Asha leaves the first step at 2 seconds, and finishes the panel at 16. By 18 she has walked back
// 2 units, to where Bilal is painting his sixth. She takes over at 20, and is done at 24.
test "the shares of a day that was worked out by hand" {
  pair = Yard.parse("stage coloring 8\npainter Asha 2\npainter Bilal 3\nwalk 1")
  expect shares(pair, [1, 0], model.run(pair, [1, 0], 2)) == """
       painter  of the work  painting  walking  waiting  hands over at
    ░  Bilal          37.5%     75.0%     0.0%    25.0%  unit 6
    ▒  Asha           62.5%     83.3%     8.3%     8.3%  the end

    """
}

test "all of the work is somebody's, and nobody has more time than the day" (sketch: Sketch) {
  crew = sketch.yard()
  stints = model.run(crew, as_listed(crew), sketch.panels)
  var units = 0
  for place, own in stints {
    day = sum_up(own, Route.new(crew, crew.painters[place]), units_before_boundaries(crew))
    expect day.walking >= 0 and day.painting + day.walking <= own[own.size - 1].gave_at
    units += day.units
  }

  expect units == sketch.panels * crew.units()
}
