import ./model { Sketch }
import ./yard { Seconds }

// Four steps of 10 seconds, and `walk` seconds to walk back through each.
fn even_route(walk: Seconds) -> Route {
  Route { step_times: [10, 10, 10, 10], walk_times: List.filled_by(5, boundary => boundary * walk) }
}

fn painted(route: Route, steps_done: Size, ready_at: Int, ahead: Trail?) -> Trail {
  var panel = Panel { steps_done, ready_at }
  trail = panel.paint(route, ahead)
  expect panel.steps_done == trail.to() and panel.ready_at == trail.turned_at
  trail
}

test "the first painter walks back to the start for a blank panel" {
  last = Trail { step_ends: [10, 20], turned_at: 25 }
  expect Panel.fetch(even_route(3), last).ready_at == 31
}

test "the last painter finishes the panel" {
  expect painted(even_route(0), 2, 5, none) == Trail { from: 2, step_ends: [15, 25], turned_at: 25 }
}

test "the first panel changes hands before any work is done" {
  expect painted(even_route(1), 0, 0, Trail {}) == Trail {}
}

test "the painter who comes back waits for a step to end" {
  ahead = Trail { from: 3, step_ends: [11], turned_at: 11 }
  expect painted(even_route(0), 0, 0, ahead) == Trail { step_ends: [10, 20], turned_at: 20 }
}

test "a step isn't started just as the painter ahead comes back" {
  ahead = Trail { from: 3, step_ends: [10], turned_at: 10 }
  expect painted(even_route(0), 0, 0, ahead) == Trail { step_ends: [10], turned_at: 10 }
}

test "a step isn't started while the painter ahead is walking through it" {
  // They enter step 1 at 9 seconds, and leave it at 13.
  ahead = Trail { from: 3, step_ends: [1], turned_at: 1 }
  expect painted(even_route(4), 0, 0, ahead) == Trail { step_ends: [10], turned_at: 13 }
}

test "a quick painter is held up behind a slow one" {
  ahead = Trail { step_ends: [50, 100, 150, 200], turned_at: 200 }
  expect painted(even_route(0), 0, 0, ahead) == Trail { step_ends: [60, 110, 160], turned_at: 200 }
}

test "a painter stops where the painter ahead is waiting" {
  ahead = Trail { from: 1, step_ends: [5], turned_at: 500 }
  expect painted(even_route(0), 0, 0, ahead) == Trail { step_ends: [10, 20], turned_at: 500 }
}

// One step being painted on one panel.
data Coat { panel: Int, step: Int, place: Int, start: Int, end: Int }

// Chains stints together as the threads do, and returns every step that was painted, by panel.
fn paint_order(routes: [Route], panels: Int) -> List<List<Coat>> {
  var trails = routes.map(_ => Trail {}), order = List<List<Coat>>()
  for number in 0..panels {
    var panel = Panel.fetch(routes[0], trails[0]), coats = List<Coat>()
    for place, route in routes {
      trail = panel.paint(route, trails.get(place + 1))
      for index, end in trail.step_ends {
        step = trail.from + index
        coats.push(Coat { panel: number, step, place, start: end - route.step_times[step], end })
      }

      trails[place] = trail
    }

    order.push(coats)
  }

  order
}

test "over a whole order, no work is missed or repeated and nobody overtakes" (sketch: Sketch) {
  shop = sketch.yard()
  order = paint_order(shop.painters.map(painter => Route.new(shop, painter)), sketch.panels)
  step_count = sketch.stages.sum(stage => Int(stage.steps))
  for number, coats in order {
    expect coats.map(coat => coat.step) == List.filled_by(step_count, step => step)
    for step in 1..step_count { expect coats[step].start >= coats[step - 1].end }

    // A step has room for one panel, and panels go through it in order.
    if number > 0 {
      expect coats.all(coat => coat.start >= order[number - 1][coat.step].end)
    }
  }

  // Any two painters who are at work together are in their lineup's order, on different panels.
  all = order.flatten()
  for index, first in all {
    for second in all[index + 1..] {
      if first.start >= second.end or second.start >= first.end { continue }
      expect first.panel < second.panel and first.place > second.place and first.step > second.step
    }
  }
}
