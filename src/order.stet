// The rules of the line over a whole order. They're about a log, which has every painter's turn
// with every panel so far, by position in the lineup and then by panel.
part proofs/order

import ./route { Route }
import ./stint { Trail, back_at, end_of, is_stint, reached_at, start_of, takes_its_time }

// One painter's turn with one panel.
pub data Turn { took_at: Int, trail: Trail }

// The trail that a painter walks back from to get this panel. The day begins at the start of the
// line.
pub spec fn trail_before(turns: [Turn], panel: Int) -> Trail {
  if 1 <= panel <= turns.size { turns[panel - 1].trail } else { Trail {} }
}

// The first painter finds a blank panel when they get back to the start. Anybody else finds it just
// where and when the painter behind let go of it.
pub spec fn is_found(
  log: [List<Turn>],
  routes: [Route],
  position: Int,
  panel: Int,
  boundary: Int,
  time: Int,
) -> Bool {
  require 0 <= position < log.size, routes.size == log.size, panel >= 0

  if position == 0 {
    last = trail_before(log[0], panel)
    last.to() <= routes[0].step_times.size and boundary == 0 and time == back_at(last, routes[0], 0)
  } else {
    panel < log[position - 1].size
      and boundary == log[position - 1][panel].trail.to()
      and time == log[position - 1][panel].trail.turned_at
  }
}

// A turn is a stint on the panel that was found, behind the next painter's trail on the panel
// before.
pub spec fn is_turn(log: [List<Turn>], routes: [Route], position: Int, panel: Int) -> Bool {
  require 0 <= position < log.size, routes.size == log.size, 0 <= panel < log[position].size

  Turn { took_at, trail } = log[position][panel]
  is_found(log, routes, position, panel, trail.from, took_at)
    and if position == log.size - 1 {
      is_stint(trail, routes[position], took_at, none)
    } else {
      panel <= log[position + 1].size
        and is_stint(trail, routes[position], took_at, trail_before(log[position + 1], panel))
    }
}

pub spec fn joins_up(log: [List<Turn>], routes: [Route]) -> Bool {
  routes.size == log.size and every position in 0..log.size {
    every panel in 0..log[position].size { is_turn(log, routes, position, panel) }
  }
}

spec fn has_turn(log: [List<Turn>], position: Int, panel: Int) -> Bool {
  0 <= position < log.size and 0 <= panel < log[position].size
}

// This painter did this step on this panel.
spec fn did(log: [List<Turn>], position: Int, panel: Int, step: Int) -> Bool {
  has_turn(log, position, panel)
    and log[position][panel].trail.from <= step < log[position][panel].trail.to()
}

// Rule 1: a panel that the last painter has had has had every step.
pub proof fn no_step_is_missed(log: [List<Turn>], routes: [Route], panel: Int, step: Int) {
  require joins_up(log, routes), has_turn(log, log.size - 1, panel)
  require 0 <= step < routes[log.size - 1].step_times.size

  claim any position in 0..log.size { did(log, position, panel, step) }

  was_done_by_then(log, routes, log.size - 1, panel, step)
}

// Rule 1: no step is done twice on a panel, and each ends before any later one starts.
pub proof fn steps_go_in_order(
  log: [List<Turn>],
  routes: [Route],
  panel: Int,
  first: Int,
  first_step: Int,
  second: Int,
  second_step: Int,
) {
  require joins_up(log, routes),
    did(log, first, panel, first_step),
    did(log, second, panel, second_step)

  claim if first_step == second_step { first == second }
  claim if first_step < second_step {
    end_of(log[first][panel].trail, first_step)
      <= start_of(log[second][panel].trail, routes[second], second_step)
  }

  if first < second { panel_moves_on(log, routes, panel, first, second) }
  if second < first { panel_moves_on(log, routes, panel, second, first) }
  time_moves_on(log[first][panel], routes[first])
  time_moves_on(log[second][panel], routes[second])
}

// Rule 3: when anybody lets go of a panel, each of its steps has either ended or not begun.
pub proof fn no_step_is_interrupted(
  log: [List<Turn>],
  routes: [Route],
  panel: Int,
  giver: Int,
  position: Int,
  step: Int,
) {
  require joins_up(log, routes), has_turn(log, giver, panel), did(log, position, panel, step)

  spec given = log[giver][panel].trail
  spec trail = log[position][panel].trail
  claim if step < given.to() {
    end_of(trail, step) <= given.turned_at
  } else {
    given.turned_at <= start_of(trail, routes[position], step)
  }

  if giver < position { panel_moves_on(log, routes, panel, giver, position) }
  if position < giver { panel_moves_on(log, routes, panel, position, giver) }
  time_moves_on(log[position][panel], routes[position])
  time_moves_on(log[giver][panel], routes[giver])
}
