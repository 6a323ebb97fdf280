// The rules of the line, for one painter and one panel. There are no threads here.
//
// The line is a row of steps, and boundary `b` is the place just before step `b`. A step has room
// for one painter, who is either painting in it or walking back through it. Panels only wait and
// change hands at boundaries, which is what makes a step uninterruptible.
import ./route { Route }

// A panel can't be copied, so only one painter ever has it, and only `paint` advances it. Whoever
// has it can start on it at `ready_at`.
pub unique type Panel { pub readonly steps_done: Size, pub readonly ready_at: Int }

// Returns a blank panel for the first painter, once they've walked back from their last stint.
pub fn Panel.fetch(route: Route, last: Trail) -> Panel {
  require last.to() <= route.step_times.size

  // Nothing has been done to it, and it's ready just as they get back to the start.
  claim result.steps_done == 0
  claim result.ready_at == back_at(last, route, 0)

  Panel { steps_done: 0, ready_at: last.arrival_at(route, 0) }
}

// What a painter did on one panel: the steps from boundary `from`, when each of them ended, and
// when the painter let go of the panel and turned back. It's all that the painter behind needs to
// know. The defaults are a painter who's standing at the start when the day begins.
pub data Trail { from: Size = 0, step_ends: List<Int> = [], turned_at: Int = 0 }

pub fn Trail.to(self) -> Int { @from + @step_ends.size }

// Returns when the painter gets back to a boundary, if they aren't stopped before it.
fn Trail.arrival_at(self, route: Route, boundary: Int) -> Int {
  @turned_at + (route.walk_times[@to()] - route.walk_times[boundary])
}

// Returns when a step can start behind this trail, for a panel that's ready for it at `ready_at`.
// Returns none if the painter ahead comes back for the panel first. A tie goes to that painter.
fn Trail.start_behind(self, route: Route, step: Size, ready_at: Int) -> Int? {
  if step >= @to() { return none }

  // The panel ahead had left the steps before `from` by the time that it changed hands.
  start = if step < @from { ready_at } else { max(ready_at, @step_ends[step - @from]) }
  if start < @arrival_at(route, step + 1) { start } else { none }
}

spec fn end_of(trail: Trail, step: Int) -> Int { trail.step_ends[step - trail.from] }

spec fn start_of(trail: Trail, route: Route, step: Int) -> Int {
  end_of(trail, step) - route.step_times[step]
}

// When a painter who took a panel at `took_at` had brought it as far as a boundary.
spec fn reached_at(trail: Trail, took_at: Int, boundary: Int) -> Int {
  if boundary == trail.from { took_at } else { end_of(trail, boundary - 1) }
}

// When a painter who turned back at the end of this trail could first be at a boundary.
spec fn back_at(trail: Trail, route: Route, boundary: Int) -> Int {
  trail.turned_at + route.walk_times[trail.to()] - route.walk_times[boundary]
}

// When a step could start behind this trail, for a painter who reaches it at `reached`.
spec fn clear_at(ahead: Trail?, step: Int, reached: Int) -> Int {
  if ahead is some(trail) and step >= trail.from {
    max(reached, end_of(trail, step))
  } else {
    reached
  }
}

// Paints until the painter ahead takes the panel over. `ahead` is their trail on the panel before
// this one. The last painter has nobody ahead, and so finishes the panel.
pub fn Panel.paint(edit self, route: Route, ahead: Trail?) -> Trail {
  require @steps_done <= route.step_times.size
  require if ahead is some(trail) {
    @steps_done <= trail.from and trail.to() <= route.step_times.size
  }

  // The stint carries on from just where the panel was, and the panel leaves just where it ends.
  claim result.from == old @steps_done and @steps_done == result.to()
  claim @ready_at == result.turned_at
  claim if ahead is none { @steps_done == route.step_times.size }

  // Each step gets its whole time, after the step before it, and the panel is only let go of then.
  claim every step in result.from..@steps_done {
    start_of(result, route, step) >= reached_at(result, old @ready_at, step)
  }

  claim @ready_at >= reached_at(result, old @ready_at, @steps_done)

  // The painter never gets past the one ahead, or enters a step before that one has finished it.
  claim if ahead is some(trail) {
    @steps_done <= trail.to() and every step in trail.from..@steps_done {
      start_of(result, route, step) >= end_of(trail, step)
    }
  }

  // Nor do the two pass each other as the one ahead walks back.
  claim if ahead is some(trail) {
    @ready_at >= back_at(trail, route, @steps_done) and every step in result.from..@steps_done {
      start_of(result, route, step) < back_at(trail, route, step + 1)
    }
  }

  // The painter never idles. Each step starts as soon as it can, they stop only where the one ahead
  // bars the way, and the panel changes hands as soon as both of them are there.
  claim every step in result.from..@steps_done {
    start_of(result, route, step) == clear_at(ahead, step, reached_at(result, old @ready_at, step))
  }

  claim if ahead is some(trail) and @steps_done < trail.to() {
    clear_at(ahead, @steps_done, reached_at(result, old @ready_at, @steps_done))
      >= back_at(trail, route, @steps_done + 1)
  }

  claim @ready_at == reached_at(result, old @ready_at, @steps_done)
    or ahead is some(trail) and @ready_at == back_at(trail, route, @steps_done)

  var own = Trail { from: @steps_done }, now = @ready_at
  for step in own.from..route.step_times.size {
    invariant own.from == @steps_done
      and own.to() == step
      and now == reached_at(own, @ready_at, step)

    if ahead is some(trail) { now = trail.start_behind(route, step, now) else break }
    now += route.step_times[step]
    own.step_ends.push(now)
  }

  if ahead is some(trail) { now = max(now, trail.arrival_at(route, own.to())) }
  own.turned_at = now
  @steps_done = own.to()
  @ready_at = now
  own
}
