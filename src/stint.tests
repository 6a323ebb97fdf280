import ./yard { Seconds }

// Four steps of 10 seconds, and `walk` seconds to walk back through each.
fn even_route(walk: Seconds) -> Route {
  Route { step_times: [10, 10, 10, 10], walk_times: List.filled_by(5, boundary => boundary * walk) }
}

fn painted(route: Route, steps_done: Size, ready_at: Int, ahead: Trail?) -> Trail {
  var panel = Panel { steps_done, ready_at }
  trail = panel.paint(route, ahead)
  expect panel.steps_done == trail.to() and panel.ready_at == trail.turned_at
  trail
}

test "the first painter walks back to the start for a blank panel" {
  last = Trail { step_ends: [10, 20], turned_at: 25 }
  expect Panel.fetch(even_route(3), last).ready_at == 31
}

test "the last painter finishes the panel" {
  expect painted(even_route(0), 2, 5, none) == Trail { from: 2, step_ends: [15, 25], turned_at: 25 }
}

test "the first panel changes hands before any work is done" {
  expect painted(even_route(1), 0, 0, Trail {}) == Trail {}
}

test "the painter who comes back waits for a step to end" {
  ahead = Trail { from: 3, step_ends: [11], turned_at: 11 }
  expect painted(even_route(0), 0, 0, ahead) == Trail { step_ends: [10, 20], turned_at: 20 }
}

test "a step isn't started just as the painter ahead comes back" {
  ahead = Trail { from: 3, step_ends: [10], turned_at: 10 }
  expect painted(even_route(0), 0, 0, ahead) == Trail { step_ends: [10], turned_at: 10 }
}

test "a step isn't started while the painter ahead is walking through it" {
  // They enter step 1 at 9 seconds, and leave it at 13.
  ahead = Trail { from: 3, step_ends: [1], turned_at: 1 }
  expect painted(even_route(4), 0, 0, ahead) == Trail { step_ends: [10], turned_at: 13 }
}

test "a quick painter is held up behind a slow one" {
  ahead = Trail { step_ends: [50, 100, 150, 200], turned_at: 200 }
  expect painted(even_route(0), 0, 0, ahead) == Trail { step_ends: [60, 110, 160], turned_at: 200 }
}

test "a painter stops where the painter ahead is waiting" {
  ahead = Trail { from: 1, step_ends: [5], turned_at: 500 }
  expect painted(even_route(0), 0, 0, ahead) == Trail { step_ends: [10, 20], turned_at: 500 }
}

test "a painter holds the panel at the end of their last stage until the one ahead comes" {
  apprentice = Route { ..even_route(1), step_times: [10] }
  ahead = Trail { from: 3, step_ends: [50], turned_at: 50 }
  expect painted(apprentice, 0, 0, ahead) == Trail { step_ends: [10], turned_at: 53 }
}

test "the panel is brought to a painter who's waiting at the start of their first stage" {
  ahead = Trail { from: 3, step_ends: [1], turned_at: 1, back_to: 3 }
  expect painted(even_route(1), 0, 0, ahead) == Trail { step_ends: [10, 20, 30], turned_at: 30 }
}

test "a trail says how far back its painter will come" {
  master = Route { ..even_route(1), first_step: 2, step_times: [5, 7] }
  expect painted(master, 3, 0, none) == Trail { from: 3, step_ends: [7], turned_at: 7, back_to: 2 }
}
