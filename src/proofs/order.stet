// The lemmas behind the rules of a whole order.
part of order

// A turn's steps come one after another, between taking the panel and letting go of it.
proof fn time_moves_on(turn: Turn, route: Route) {
  spec trail = turn.trail

  require keeps_to_training(trail, route), takes_its_time(trail, route, turn.took_at)

  claim turn.took_at <= trail.turned_at
  claim every step in trail.from..trail.to() {
    turn.took_at <= start_of(trail, route, step) and end_of(trail, step) <= trail.turned_at
  }

  claim every step in trail.from..trail.to() {
    every earlier in trail.from..step { end_of(trail, earlier) <= start_of(trail, route, step) }
  }

  prove every later in trail.from..=trail.to() {
    every earlier in trail.from..=later {
      reached_at(trail, turn.took_at, earlier) <= reached_at(trail, turn.took_at, later)
    }
  }
}

// A later painter gets a panel no sooner than an earlier one lets go of it, and no further back.
proof fn panel_moves_on(log: [List<Turn>], routes: [Route], panel: Int, earlier: Int, later: Int) {
  require joins_up(log, routes), 0 <= earlier < later, has_turn(log, later, panel)
  decreases later

  claim has_turn(log, earlier, panel)
  claim log[earlier][panel].trail.to() <= log[later][panel].trail.from
  claim log[earlier][panel].trail.turned_at <= log[later][panel].took_at

  if earlier < later - 1 {
    panel_moves_on(log, routes, panel, earlier, later - 1)
    time_moves_on(log[later - 1][panel], routes[later - 1])
  }
}

// By the time that a painter lets go of a panel, somebody has done each step up to there.
proof fn was_done_by_then(
  log: [List<Turn>],
  routes: [Route],
  position: Int,
  panel: Int,
  step: Int,
) {
  require joins_up(log, routes),
    has_turn(log, position, panel),
    0 <= step < log[position][panel].trail.to()
  decreases position

  claim any doer in 0..=position {
    did(log, doer, panel, step)
      and end_of(log[doer][panel].trail, step) <= log[position][panel].trail.turned_at
  }

  time_moves_on(log[position][panel], routes[position])
  if not did(log, position, panel, step) {
    was_done_by_then(log, routes, position - 1, panel, step)
  }
}

// The rules of a stint leave a painter no choice.
proof fn stints_agree(own: Trail, other: Trail, route: Route, took_at: Int, ahead: Trail?) {
  require is_stint(own, route, took_at, ahead),
    is_stint(other, route, took_at, ahead),
    own.from == other.from

  claim own == other

  prove every boundary in own.from..=min(own.to(), other.to()) {
    reached_at(own, took_at, boundary) == reached_at(other, took_at, boundary)
  }
}
