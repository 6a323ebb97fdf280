// The rules of the line over a whole order. They're about a log, which has every painter's turn
// with every panel so far, by position in the lineup and then by panel.
part proofs/order

import ./proofs/lineup_routes { can_work, day_start, share_a_line }
import ./route { Route, is_route_of, steps_of }
import ./stint {
  Trail, back_at, can_take_on, end_of, is_stint, keeps_to_training, reached_at, start_of,
  takes_its_time,
}
import ./yard { Painter, Yard }

// One painter's turn with one panel.
pub data Turn { took_at: Int, trail: Trail }

// The trail that a painter walks back from to get this panel. Their day begins at `start`.
pub spec fn trail_before(turns: [Turn], start: Size, panel: Int) -> Trail {
  if 1 <= panel <= turns.size { turns[panel - 1].trail } else { Trail.standing_at(start) }
}

// The first painter finds a blank panel when they get back to the start. Anybody else finds it just
// where and when the painter behind let go of it.
pub spec fn is_found(
  log: [List<Turn>],
  routes: [Route],
  position: Int,
  panel: Int,
  boundary: Int,
  time: Int,
) -> Bool {
  require 0 <= position < log.size, routes.size == log.size, panel >= 0

  if position == 0 {
    last = trail_before(log[0], day_start(routes, 0), panel)
    last.to() <= routes[0].line_end() and boundary == 0 and time == back_at(last, routes[0], 0)
  } else {
    panel < log[position - 1].size
      and boundary == log[position - 1][panel].trail.to()
      and time == log[position - 1][panel].trail.turned_at
  }
}

// A turn is a stint on the panel that was found, behind the next painter's trail on the panel
// before.
pub spec fn is_turn(log: [List<Turn>], routes: [Route], position: Int, panel: Int) -> Bool {
  require 0 <= position < log.size, routes.size == log.size, 0 <= panel < log[position].size

  Turn { took_at, trail } = log[position][panel]
  is_found(log, routes, position, panel, trail.from, took_at)
    and if position == log.size - 1 {
      is_stint(trail, routes[position], took_at, none)
    } else {
      ahead = trail_before(log[position + 1], day_start(routes, position + 1), panel)
      panel <= log[position + 1].size and is_stint(trail, routes[position], took_at, ahead)
    }
}

pub spec fn joins_up(log: [List<Turn>], routes: [Route]) -> Bool {
  routes.size == log.size and every position in 0..log.size {
    every panel in 0..log[position].size { is_turn(log, routes, position, panel) }
  }
}

spec fn has_turn(log: [List<Turn>], position: Int, panel: Int) -> Bool {
  0 <= position < log.size and 0 <= panel < log[position].size
}

// This painter did this step on this panel.
spec fn did(log: [List<Turn>], position: Int, panel: Int, step: Int) -> Bool {
  has_turn(log, position, panel)
    and log[position][panel].trail.from <= step < log[position][panel].trail.to()
}

// Rule 7 in NOTES.md: a painter only does the steps of stages that they have a pace for.
pub proof fn nobody_paints_untrained(
  log: [List<Turn>],
  routes: [Route],
  yard: Yard,
  painter: Painter,
  position: Int,
  panel: Int,
  step: Int,
) {
  require joins_up(log, routes), did(log, position, panel, step)
  require is_route_of(routes[position], yard, painter)

  claim steps_of(yard.stages).get(step) is some(painted)
    and painter.first_stage <= painted.stage < painter.first_stage + painter.paces.size
}

// Rule 8 in NOTES.md: in a workable lineup, nobody is handed a panel that they can't take on.
pub proof fn every_panel_can_be_taken_on(
  log: [List<Turn>],
  routes: [Route],
  position: Int,
  boundary: Int,
  time: Int,
) {
  require joins_up(log, routes), share_a_line(routes), can_work(routes), 0 <= position < log.size

  spec panel = log[position].size

  require is_found(log, routes, position, panel, boundary, time)

  claim if position == log.size - 1 {
    can_take_on(boundary, routes[position], none)
  } else if panel <= log[position + 1].size {
    ahead = trail_before(log[position + 1], day_start(routes, position + 1), panel)
    can_take_on(boundary, routes[position], ahead)
  }
}

// Rule 1 in NOTES.md: a panel that the last painter has had has had every step.
pub proof fn no_step_is_missed(log: [List<Turn>], routes: [Route], panel: Int, step: Int) {
  require joins_up(log, routes), has_turn(log, log.size - 1, panel)
  require 0 <= step < routes[log.size - 1].line_end()

  claim any position in 0..log.size { did(log, position, panel, step) }

  was_done_by_then(log, routes, log.size - 1, panel, step)
}

// Rule 1 in NOTES.md: no step is done twice on a panel, and each ends before any later one starts.
pub proof fn steps_go_in_order(
  log: [List<Turn>],
  routes: [Route],
  panel: Int,
  first: Int,
  first_step: Int,
  second: Int,
  second_step: Int,
) {
  require joins_up(log, routes),
    did(log, first, panel, first_step),
    did(log, second, panel, second_step)

  claim if first_step == second_step { first == second }
  claim if first_step < second_step {
    end_of(log[first][panel].trail, first_step)
      <= start_of(log[second][panel].trail, routes[second], second_step)
  }

  if first < second { panel_moves_on(log, routes, panel, first, second) }
  if second < first { panel_moves_on(log, routes, panel, second, first) }
  time_moves_on(log[first][panel], routes[first])
  time_moves_on(log[second][panel], routes[second])
}

// Rule 3 in NOTES.md: when anybody lets go of a panel, each of its steps has either ended or not
// begun.
pub proof fn no_step_is_interrupted(
  log: [List<Turn>],
  routes: [Route],
  panel: Int,
  giver: Int,
  position: Int,
  step: Int,
) {
  require joins_up(log, routes), has_turn(log, giver, panel), did(log, position, panel, step)

  spec given = log[giver][panel].trail
  spec trail = log[position][panel].trail
  claim if step < given.to() {
    end_of(trail, step) <= given.turned_at
  } else {
    given.turned_at <= start_of(trail, routes[position], step)
  }

  if giver < position { panel_moves_on(log, routes, panel, giver, position) }
  if position < giver { panel_moves_on(log, routes, panel, position, giver) }
  time_moves_on(log[position][panel], routes[position])
  time_moves_on(log[giver][panel], routes[giver])
}

// Rule 2 in NOTES.md: a step only starts on a panel once it has ended on the panel before.
pub proof fn no_panel_overtakes(
  log: [List<Turn>],
  routes: [Route],
  position: Int,
  panel: Int,
  step: Int,
) {
  require joins_up(log, routes), share_a_line(routes), panel >= 1, did(log, position, panel, step)

  claim any other in 0..log.size {
    did(log, other, panel - 1, step)
      and end_of(log[other][panel - 1].trail, step)
        <= start_of(log[position][panel].trail, routes[position], step)
  }

  // Either the step was done before this painter let go of the panel before, or the painter ahead
  // did it, and this one stayed behind their trail.
  if step < log[position][panel - 1].trail.to() {
    was_done_by_then(log, routes, position, panel - 1, step)
    time_moves_on(log[position][panel], routes[position])
  }
}

// Whether a painter is beyond a boundary at some time between taking this panel and taking the
// next. They go past it when they start its step, and are past it until they've walked back to it.
// Before their first panel, which is panel -1 here, and after their last, they stay where they are.
spec fn is_past(
  log: [List<Turn>],
  routes: [Route],
  position: Int,
  panel: Int,
  boundary: Int,
  time: Int,
) -> Bool {
  require 0 <= position < log.size, routes.size == log.size

  (turns, route) = (log[position], routes[position])
  if panel == -1 {
    return 0 <= boundary < day_start(routes, position)
      and turns.size > 0
      and time < turns[0].took_at
  }

  Turn { took_at, trail } = turns.get(panel) else return false
  has_gone = took_at <= time
    and 0 <= boundary < trail.to() <= route.line_end()
    and (boundary < trail.from or start_of(trail, route, boundary) <= time)

  next = turns.get(panel + 1) else return has_gone
  has_gone
    and time < next.took_at
    and (boundary < next.trail.from or time < back_at(trail, route, boundary))
}

// Rule 2 in NOTES.md: whenever a painter is past a boundary, so is the painter ahead, whether each
// of them is painting, waiting or walking. This needs a finished order, to know where every walk
// ends.
pub proof fn no_painter_overtakes(
  log: [List<Turn>],
  routes: [Route],
  position: Int,
  panel: Int,
  boundary: Int,
  time: Int,
) {
  require joins_up(log, routes),
    share_a_line(routes),
    every turns in log { turns.size == log[0].size }
  require 0 <= position < log.size - 1, is_past(log, routes, position, panel, boundary, time)

  claim is_past(log, routes, position + 1, panel - 1, boundary, time)
    or is_past(log, routes, position + 1, panel, boundary, time)

  // Until they meet, the painter ahead is past it on the panel before. After that they have this
  // panel, and can't walk back past it any sooner, since they turn later and further on.
  if panel == -1 {
    time_moves_on(log[position][0], routes[position])
  } else if time >= log[position][panel].trail.turned_at {
    time_moves_on(log[position + 1][panel], routes[position + 1])
    if panel + 1 < log[position].size { time_moves_on(log[position][panel + 1], routes[position]) }
  }
}

// Rule 5 in NOTES.md: there's only one way for an order to go. Two logs for the same routes agree
// on every turn that both of them have.
pub proof fn logs_agree(
  log: [List<Turn>],
  other: [List<Turn>],
  routes: [Route],
  position: Int,
  panel: Int,
) {
  require joins_up(log, routes), joins_up(other, routes)
  require has_turn(log, position, panel), has_turn(other, position, panel)
  decreases 2 * panel + position

  claim log[position][panel] == other[position][panel]

  if position > 0 { logs_agree(log, other, routes, position - 1, panel) }
  if position == 0 and panel > 0 { logs_agree(log, other, routes, position, panel - 1) }
  spec turn = log[position][panel]
  if position == log.size - 1 {
    stints_agree(turn.trail, other[position][panel].trail, routes[position], turn.took_at, none)
  } else {
    if panel > 0 { logs_agree(log, other, routes, position + 1, panel - 1) }
    stints_agree(
      turn.trail,
      other[position][panel].trail,
      routes[position],
      turn.took_at,
      trail_before(log[position + 1], day_start(routes, position + 1), panel),
    )
  }
}
