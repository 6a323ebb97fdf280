// The rules of the line over a whole order. They're about a log, which has every painter's turn
// with every panel so far, by position in the lineup and then by panel.
import ./route { Route }
import ./stint { Trail, back_at, is_stint }

// One painter's turn with one panel.
pub data Turn { took_at: Int, trail: Trail }

// The trail that a painter walks back from to get this panel. The day begins at the start of the
// line.
pub spec fn trail_before(turns: [Turn], panel: Int) -> Trail {
  if 1 <= panel <= turns.size { turns[panel - 1].trail } else { Trail {} }
}

// The first painter finds a blank panel when they get back to the start. Anybody else finds it just
// where and when the painter behind let go of it.
pub spec fn is_found(
  log: [List<Turn>],
  routes: [Route],
  position: Int,
  panel: Int,
  boundary: Int,
  time: Int,
) -> Bool {
  require 0 <= position < log.size, routes.size == log.size, panel >= 0

  if position == 0 {
    last = trail_before(log[0], panel)
    last.to() <= routes[0].step_times.size and boundary == 0 and time == back_at(last, routes[0], 0)
  } else {
    panel < log[position - 1].size
      and boundary == log[position - 1][panel].trail.to()
      and time == log[position - 1][panel].trail.turned_at
  }
}

// A turn is a stint on the panel that was found, behind the next painter's trail on the panel
// before.
pub spec fn is_turn(log: [List<Turn>], routes: [Route], position: Int, panel: Int) -> Bool {
  require 0 <= position < log.size, routes.size == log.size, 0 <= panel < log[position].size

  Turn { took_at, trail } = log[position][panel]
  is_found(log, routes, position, panel, trail.from, took_at)
    and if position == log.size - 1 {
      is_stint(trail, routes[position], took_at, none)
    } else {
      panel <= log[position + 1].size
        and is_stint(trail, routes[position], took_at, trail_before(log[position + 1], panel))
    }
}

pub spec fn joins_up(log: [List<Turn>], routes: [Route]) -> Bool {
  routes.size == log.size and every position in 0..log.size {
    every panel in 0..log[position].size { is_turn(log, routes, position, panel) }
  }
}
