// Turns a yard's stages into the row of steps that the rules of the line are about.
import ./yard { Painter, Positive, Seconds, Stage, Yard }

// The line as one painter finds it. They only have times for the steps that they're trained for,
// which begin at `first_step`. `walk_times[b]` is the time to walk from boundary `b` back to the
// start.
pub data Route { first_step: Size = 0, step_times: List<Positive>, walk_times: List<Seconds> }
  where first_step + step_times.size < walk_times.size

// The boundary at the end of the painter's last stage.
pub fn Route.end(self) -> Int { @first_step + @step_times.size }

pub fn Route.line_end(self) -> Int { @walk_times.size - 1 }

pub fn Route.time_for(self, step: Int) -> Positive { @step_times[step - @first_step] }

// A step is the units `from..to` of a panel's work, counted from the start of the line.
pub spec data Step { stage: Int, from: Int, to: Int }

pub spec fn units_in(stages: [Stage]) -> Int { stages.sum(stage => Int(stage.units)) }

pub spec fn steps_in(stages: [Stage]) -> Int { stages.sum(stage => stage.units / stage.step_units) }

pub spec fn steps_of(stages: [Stage]) -> [Step] {
  claim result.size == steps_in(stages)
  claim every index, step in result {
    0 <= step.stage < stages.size
      and steps_in(stages[..step.stage]) <= index < steps_in(stages[..=step.stage])
  }

  // The steps follow one another from the first unit to the last, so each unit is in just one.
  claim if result.size > 0 { result[0].from == 0 }
  claim every index in 1..result.size { result[index].from == result[index - 1].to }
  claim (if result.size > 0 { result[result.size - 1].to } else { 0 }) == units_in(stages)

  // Each lies within a stage, and is as long as that stage's uninterruptible steps.
  claim every step in result {
    0 <= step.stage < stages.size
      and step.to - step.from == stages[step.stage].step_units
      and units_in(stages[..step.stage]) <= step.from
      and step.to <= units_in(stages[..=step.stage])
  }

  stage = stages.last() else return []
  earlier = stages[..stages.size - 1]
  steps_of(earlier) + range_list(0, stage.units / stage.step_units).map(index => Step {
    stage: earlier.size,
    from: units_in(earlier) + index * stage.step_units,
    to: units_in(earlier) + (index + 1) * stage.step_units,
  })
}

// Each time is for a step that the painter is trained for, and is that of all its units, at their
// pace for its stage.
spec fn has_paces(first_step: Int, times: [Positive], steps: [Step], painter: Painter) -> Bool {
  every index, time in times {
    steps.get(first_step + index) is some(step)
      and painter.paces.get(step.stage - painter.first_stage) is some(pace)
      and time == (step.to - step.from) * pace
  }
}

// Walking back from the end of a step takes `walk` for each unit up to there.
spec fn has_walks(walk_times: [Seconds], steps: [Step], walk: Int) -> Bool {
  walk_times.size == steps.size + 1
    and walk_times[0] == 0
    and every index, step in steps { walk_times[index + 1] == step.to * walk }
}

pub spec fn is_route_of(route: Route, yard: Yard, painter: Painter) -> Bool {
  steps = steps_of(yard.stages)
  painter.end_stage() <= yard.stages.size
    and route.first_step == steps_in(yard.stages[..painter.first_stage])
    and route.end() == steps_in(yard.stages[..painter.end_stage()])
    and has_paces(route.first_step, route.step_times, steps, painter)
    and has_walks(route.walk_times, steps, yard.walk)
}

pub fn Route.new(yard: Yard, painter: Painter) -> Route {
  require painter.end_stage() <= yard.stages.size

  claim is_route_of(result, yard, painter)

  first_step = yard.steps_before(painter.first_stage)
  var step_times = List<Positive>(), walk_times: List<Seconds> = [0], units = 0

  // A line may have millions of steps, so this saves reallocating the list as it grows.
  walk_times.reserve(yard.step_count())
  for index, stage in yard.stages {
    invariant units == units_in(yard.stages[..index])
    invariant step_times.size
      == if index <= painter.first_stage {
        0
      } else {
        steps_in(yard.stages[..min(index, painter.end_stage())]) - first_step
      }

    invariant has_paces(first_step, step_times, steps_of(yard.stages[..index]), painter)
    invariant has_walks(walk_times, steps_of(yard.stages[..index]), yard.walk)

    spec first = walk_times.size - 1
    spec steps = steps_of(yard.stages[..=index])
    prove yard.stages[..=index][..index] == yard.stages[..index]
    step_count = stage.step_count()
    prove steps.size == first + step_count
    prove step_count * stage.step_units == stage.units
    if painter.pace_for(index) is some(pace) {
      step_times.grow_by(step_count, stage.step_units * pace)
    }

    for done in 0..step_count {
      invariant units == units_in(yard.stages[..index]) + done * stage.step_units
      invariant has_walks(walk_times, steps[..first + done], yard.walk)

      units += stage.step_units
      prove steps[first + done].to == units
      walk_times.push(units * yard.walk)
    }
  }

  Route { first_step, step_times, walk_times }
}

// Returns the boundary where a painter starts the day. That's the start of their first stage, or
// beside the painter behind if that's further on.
pub fn starting_point(yard: Yard, lineup: [Int], position: Size) -> Size {
  claim result == steps_in(yard.stages[..starting_stage(yard, lineup, position)])

  var stage = 0
  for place in 0..position + 1 {
    invariant stage == starting_stage(yard, lineup, place - 1)

    stage = max(stage, yard.painters[lineup[place]].first_stage)
  }

  yard.steps_before(stage)
}

pub spec fn starting_stage(yard: Yard, lineup: [Int], position: Int) -> Int {
  claim 0 <= result < yard.stages.size

  index = lineup.get(position) else return 0
  painter = yard.painters.get(index) else return 0
  max(painter.first_stage, starting_stage(yard, lineup, position - 1))
}
