// The rules of the line, for one painter and one panel. There are no threads here.
//
// The line is a row of steps, and boundary `b` is the place just before step `b`. Nobody else is
// in a step while it's being painted, though painters may walk back through it side by side. Panels
// only wait and change hands at boundaries, which is what makes a step uninterruptible.
import ./route { Route }

// A panel can't be copied, so only one painter ever has it, and only `paint` advances it. Whoever
// has it can start on it at `ready_at`.
pub unique type Panel { pub readonly steps_done: Size, pub readonly ready_at: Int }

// Returns a blank panel for the first painter, once they've walked back from their last stint.
pub fn Panel.fetch(route: Route, last: Trail) -> Panel {
  require last.to() <= route.line_end()

  // Nothing has been done to it, and it's ready just as they get back to the start.
  claim result.steps_done == 0
  claim result.ready_at == back_at(last, route, 0)

  Panel { steps_done: 0, ready_at: last.arrival_at(route, 0) }
}

// What a painter did on one panel: the steps from boundary `from`, when each of them ended, and
// when the painter let go of the panel and turned back. They walk no further than `back_to`. It's
// all that the painter behind needs to know.
pub data Trail { from: Size = 0, step_ends: List<Int> = [], turned_at: Int = 0, back_to: Size = 0 }

// A painter who's waiting at this boundary when the day begins.
pub fn Trail.standing_at(boundary: Size) -> Trail { Trail { from: boundary, back_to: boundary } }

pub fn Trail.to(self) -> Int { @from + @step_ends.size }

// Returns when the painter gets back to a boundary, if they aren't stopped before it.
fn Trail.arrival_at(self, route: Route, boundary: Int) -> Int {
  @turned_at + (route.walk_times[@to()] - route.walk_times[boundary])
}

// Returns when a step can start behind this trail, for a panel that's ready for it at `ready_at`.
// Returns none if the painter ahead comes back for the panel first. A tie goes to that painter.
fn Trail.start_behind(self, route: Route, step: Size, ready_at: Int) -> Int? {
  if step >= @to() { return none }

  // The panel ahead had left the steps before `from` by the time that it changed hands.
  start = if step < @from { ready_at } else { max(ready_at, @step_ends[step - @from]) }
  if start < @arrival_at(route, step + 1) or step < @back_to { start } else { none }
}

pub spec fn end_of(trail: Trail, step: Int) -> Int { trail.step_ends[step - trail.from] }

pub spec fn start_of(trail: Trail, route: Route, step: Int) -> Int {
  end_of(trail, step) - route.step_times[step - route.first_step]
}

// When a painter who took a panel at `took_at` had brought it as far as a boundary.
pub spec fn reached_at(trail: Trail, took_at: Int, boundary: Int) -> Int {
  if boundary == trail.from { took_at } else { end_of(trail, boundary - 1) }
}

// When a painter who turned back at the end of this trail could first be at a boundary.
pub spec fn back_at(trail: Trail, route: Route, boundary: Int) -> Int {
  trail.turned_at + route.walk_times[trail.to()] - route.walk_times[boundary]
}

// When a step could start behind this trail, for a painter who reaches it at `reached`.
pub spec fn clear_at(ahead: Trail?, step: Int, reached: Int) -> Int {
  if ahead is some(trail) and step >= trail.from {
    max(reached, end_of(trail, step))
  } else {
    reached
  }
}

// Each step gets its whole time, after the step before it, and the panel is only let go of then.
pub spec fn takes_its_time(own: Trail, route: Route, took_at: Int) -> Bool {
  own.turned_at >= reached_at(own, took_at, own.to()) and every step in own.from..own.to() {
    start_of(own, route, step) >= reached_at(own, took_at, step)
  }
}

// The painter never gets past the one ahead, or enters a step before that one has finished it.
pub spec fn stays_behind(own: Trail, route: Route, ahead: Trail) -> Bool {
  own.from <= ahead.from
    and own.to() <= ahead.to()
    and every step in ahead.from..own.to() { start_of(own, route, step) >= end_of(ahead, step) }
}

// Nor do the two pass each other as the one ahead walks back, and the panel is brought at least as
// far as that one will walk.
pub spec fn meets(own: Trail, route: Route, ahead: Trail) -> Bool {
  own.to() >= ahead.back_to
    and own.turned_at >= back_at(ahead, route, own.to())
    and every step in own.from..own.to() {
      step < ahead.back_to or start_of(own, route, step) < back_at(ahead, route, step + 1)
    }
}

// The painter only has the panel within their own stages, and won't walk back out of them.
pub spec fn keeps_to_training(own: Trail, route: Route) -> Bool {
  route.first_step <= own.from and own.to() <= route.end() and own.back_to == route.first_step
}

// Each step starts as soon as it can, the painter stops only where their training ends or the one
// ahead bars the way, and the panel changes hands as soon as both of them are there.
pub spec fn never_idles(own: Trail, route: Route, took_at: Int, ahead: Trail?) -> Bool {
  stopped_at = reached_at(own, took_at, own.to())
  starts_promptly = every step in own.from..own.to() {
    start_of(own, route, step) == clear_at(ahead, step, reached_at(own, took_at, step))
  }

  trail = ahead else return starts_promptly and own.turned_at == stopped_at
  starts_promptly
    and (own.to() == route.end()
      or own.to() == trail.to()
      or clear_at(ahead, own.to(), stopped_at) >= back_at(trail, route, own.to() + 1))
    and (own.turned_at == stopped_at or own.turned_at == back_at(trail, route, own.to()))
}

// All the rules of a stint, for a painter who took the panel at `took_at`.
pub spec fn is_stint(own: Trail, route: Route, took_at: Int, ahead: Trail?) -> Bool {
  if not keeps_to_training(own, route) { return false }
  keeps_place = match ahead {
    some(trail) => trail.to() <= route.line_end()
      and stays_behind(own, route, trail)
      and meets(own, route, trail)
    none => own.to() == route.line_end()
  }

  keeps_place and takes_its_time(own, route, took_at) and never_idles(own, route, took_at, ahead)
}

// Whether a painter can take on a panel that has got as far as this, and bring it to where it's
// wanted. In a workable lineup, they always can.
pub fn can_take_on(steps_done: Int, route: Route, ahead: Trail?) -> Bool {
  route.first_step <= steps_done <= route.end() and match ahead {
    some(trail) => steps_done <= trail.from
      and trail.to() <= route.line_end()
      and trail.back_to <= min(trail.from, route.end())
    none => route.end() == route.line_end()
  }
}

// Paints until the painter ahead takes the panel over. `ahead` is their trail on the panel before
// this one. The last painter has nobody ahead, and so finishes the panel.
pub fn Panel.paint(edit self, route: Route, ahead: Trail?) -> Trail {
  require can_take_on(@steps_done, route, ahead)

  // The stint carries on from just where the panel was, and the panel leaves just where it ends.
  claim result.from == old @steps_done and @steps_done == result.to()
  claim @ready_at == result.turned_at
  claim is_stint(result, route, old @ready_at, ahead)

  var own = Trail { from: @steps_done, back_to: route.first_step }, now = @ready_at
  for step in own.from..route.end() {
    invariant own.from == @steps_done
      and own.to() == step
      and now == reached_at(own, @ready_at, step)
    invariant every done in own.from..step {
      start_of(own, route, done) == clear_at(ahead, done, reached_at(own, @ready_at, done))
    }

    if ahead is some(trail) { now = trail.start_behind(route, step, now) else break }
    now += route.time_for(step)
    own.step_ends.push(now)
  }

  if ahead is some(trail) { now = max(now, trail.arrival_at(route, own.to())) }
  own.turned_at = now
  @steps_done = own.to()
  @ready_at = now
  own
}
