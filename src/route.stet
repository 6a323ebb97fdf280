// Turns a yard's stages into the row of steps that the rules of the line are about.
import ./workable { is_workable }
import ./yard { Painter, Positive, Seconds, Stage, Yard }

// The line as one painter finds it. They only have times for the steps that they're trained for,
// which begin at `first_step`. `walk_times[b]` is the time to walk from boundary `b` back to the
// start.
pub data Route { first_step: Size = 0, step_times: List<Positive>, walk_times: List<Seconds> }
  where first_step + step_times.size < walk_times.size

// The boundary at the end of the painter's last stage.
pub fn Route.end(self) -> Int { @first_step + @step_times.size }

pub fn Route.line_end(self) -> Int { @walk_times.size - 1 }

pub fn Route.time_for(self, step: Int) -> Positive { @step_times[step - @first_step] }

// A step is the units `from..to` of a panel's work, counted from the start of the line.
pub spec data Step { stage: Int, from: Int, to: Int }

pub spec fn units_in(stages: [Stage]) -> Int { stages.sum(stage => Int(stage.units)) }

pub spec fn steps_in(stages: [Stage]) -> Int { stages.sum(stage => stage.units / stage.step_units) }

pub spec fn steps_of(stages: [Stage]) -> [Step] {
  claim result.size == steps_in(stages)
  claim every index, step in result {
    0 <= step.stage < stages.size
      and steps_in(stages[..step.stage]) <= index < steps_in(stages[..=step.stage])
  }

  // The steps follow one another from the first unit to the last, so each unit is in just one.
  claim if result.size > 0 { result[0].from == 0 }
  claim every index in 1..result.size { result[index].from == result[index - 1].to }
  claim (if result.size > 0 { result[result.size - 1].to } else { 0 }) == units_in(stages)

  // Each lies within a stage, and is as long as that stage's uninterruptible steps.
  claim every step in result {
    0 <= step.stage < stages.size
      and step.to - step.from == stages[step.stage].step_units
      and units_in(stages[..step.stage]) <= step.from
      and step.to <= units_in(stages[..=step.stage])
  }

  stage = stages.last() else return []
  earlier = stages[..stages.size - 1]
  steps_of(earlier) + range_list(0, stage.units / stage.step_units).map(index => Step {
    stage: earlier.size,
    from: units_in(earlier) + index * stage.step_units,
    to: units_in(earlier) + (index + 1) * stage.step_units,
  })
}

// Each time is for a step that the painter is trained for, and is that of all its units, at their
// pace for its stage.
spec fn has_paces(first_step: Int, times: [Positive], steps: [Step], painter: Painter) -> Bool {
  every index, time in times {
    steps.get(first_step + index) is some(step)
      and painter.paces.get(step.stage - painter.first_stage) is some(pace)
      and time == (step.to - step.from) * pace
  }
}

// Walking back from the end of a step takes `walk` for each unit up to there.
spec fn has_walks(walk_times: [Seconds], steps: [Step], walk: Int) -> Bool {
  walk_times.size == steps.size + 1
    and walk_times[0] == 0
    and every index, step in steps { walk_times[index + 1] == step.to * walk }
}

pub spec fn is_route_of(route: Route, yard: Yard, painter: Painter) -> Bool {
  steps = steps_of(yard.stages)
  painter.end_stage() <= yard.stages.size
    and route.first_step == steps_in(yard.stages[..painter.first_stage])
    and route.end() == steps_in(yard.stages[..painter.end_stage()])
    and has_paces(route.first_step, route.step_times, steps, painter)
    and has_walks(route.walk_times, steps, yard.walk)
}

pub fn Route.new(yard: Yard, painter: Painter) -> Route {
  require painter.end_stage() <= yard.stages.size

  claim is_route_of(result, yard, painter)

  first_step = yard.steps_before(painter.first_stage)
  var step_times = List<Positive>(), walk_times: List<Seconds> = [0], units = 0

  // If the system won't grant the memory for a line this long, it says so before any is filled.
  walk_times.reserve(yard.step_count())
  for index, stage in yard.stages {
    invariant units == units_in(yard.stages[..index])
    invariant step_times.size
      == if index <= painter.first_stage {
        0
      } else {
        steps_in(yard.stages[..min(index, painter.end_stage())]) - first_step
      }

    invariant has_paces(first_step, step_times, steps_of(yard.stages[..index]), painter)
    invariant has_walks(walk_times, steps_of(yard.stages[..index]), yard.walk)

    spec first = walk_times.size - 1
    spec steps = steps_of(yard.stages[..=index])
    prove yard.stages[..=index][..index] == yard.stages[..index]
    step_count = stage.units / stage.step_units
    prove steps.size == first + step_count
    prove step_count * stage.step_units == stage.units
    if painter.pace_for(index) is some(pace) {
      step_times.grow_by(step_count, stage.step_units * pace)
    }

    for done in 0..step_count {
      invariant units == units_in(yard.stages[..index]) + done * stage.step_units
      invariant has_walks(walk_times, steps[..first + done], yard.walk)

      units += stage.step_units
      prove steps[first + done].to == units
      walk_times.push(units * yard.walk)
    }
  }

  Route { first_step, step_times, walk_times }
}

// Returns the boundary where a painter starts the day. That's the start of their first stage, or
// beside the painter behind if that's further on.
pub fn starting_point(yard: Yard, lineup: [Int], position: Size) -> Size {
  claim result == steps_in(yard.stages[..starting_stage(yard, lineup, position)])

  var stage = 0
  for place in 0..position + 1 {
    invariant stage == starting_stage(yard, lineup, place - 1)

    stage = max(stage, yard.painters[lineup[place]].first_stage)
  }

  yard.steps_before(stage)
}

pub spec fn starting_stage(yard: Yard, lineup: [Int], position: Int) -> Int {
  claim 0 <= result < yard.stages.size

  index = lineup.get(position) else return 0
  painter = yard.painters.get(index) else return 0
  max(painter.first_stage, starting_stage(yard, lineup, position - 1))
}

// The same, in terms of the lineup's routes.
pub spec fn day_start(routes: [Route], position: Int) -> Size {
  route = routes.get(position) else return 0
  max(route.first_step, day_start(routes, position - 1))
}

// Everybody walks the same line, and it takes no less time to walk back from further along it.
pub spec fn share_a_line(routes: [Route]) -> Bool {
  every route in routes {
    route.walk_times == routes[0].walk_times and every further, time in route.walk_times {
      every nearer in 0..further { route.walk_times[nearer] <= time }
    }
  }
}

pub proof fn one_yard_is_one_line(yard: Yard, lineup: [Int], routes: [Route]) {
  require routes.size == lineup.size
  require every position, route in routes {
    yard.painters.get(lineup[position]) is some(painter) and is_route_of(route, yard, painter)
  }

  claim share_a_line(routes)

  spec steps = steps_of(yard.stages)
  prove every later, step in steps {
    0 <= step.to and every earlier in 0..later { steps[earlier].to <= step.to }
  }
}

// What being workable means in steps. The line begins in the first painter's training and ends in
// the last's, and everybody is trained as far as where the painter ahead starts the day.
pub spec fn can_work(routes: [Route]) -> Bool {
  routes.size >= 1
    and routes[0].first_step == 0
    and routes[routes.size - 1].end() == routes[routes.size - 1].line_end()
    and every position, route in routes {
      day_start(routes, position) <= route.end() and day_start(routes, position + 1) <= route.end()
    }
}

pub proof fn workable_routes_can_work(yard: Yard, lineup: [Int], routes: [Route]) {
  require is_workable(lineup, yard), routes.size == lineup.size
  require every position, route in routes {
    is_route_of(route, yard, yard.painters[lineup[position]])
  }

  claim can_work(routes)
  claim every position in 0..routes.size {
    day_start(routes, position) == steps_in(yard.stages[..starting_stage(yard, lineup, position)])
  }

  prove every position in 0..routes.size {
    day_start(routes, position) == steps_in(yard.stages[..starting_stage(yard, lineup, position)])
      and any behind in 0..=position {
        starting_stage(yard, lineup, position) == yard.painters[lineup[behind]].first_stage
      }
  } by {
    day_starts_at_a_stage(yard, lineup, routes, position)
  }

  prove every position, route in routes {
    day_start(routes, position) <= route.end() and day_start(routes, position + 1) <= route.end()
  } by {
    spec end = yard.painters[lineup[position]].end_stage()
    steps_add_up(yard.stages, starting_stage(yard, lineup, position), end)
    steps_add_up(yard.stages, starting_stage(yard, lineup, position + 1), end)
  }
}

proof fn day_starts_at_a_stage(yard: Yard, lineup: [Int], routes: [Route], position: Int) {
  require is_workable(lineup, yard), routes.size == lineup.size, 0 <= position < routes.size
  require every place, route in routes { is_route_of(route, yard, yard.painters[lineup[place]]) }
  decreases position

  spec stage = starting_stage(yard, lineup, position)
  claim day_start(routes, position) == steps_in(yard.stages[..stage])
  claim any behind in 0..=position { stage == yard.painters[lineup[behind]].first_stage }

  if position > 0 { day_starts_at_a_stage(yard, lineup, routes, position - 1) }
}

proof fn steps_add_up(stages: [Stage], earlier: Int, later: Int) {
  require 0 <= earlier <= later <= stages.size

  claim steps_in(stages[..earlier]) <= steps_in(stages[..later])
}
