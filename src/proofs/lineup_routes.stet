// How the routes of a workable lineup fit together. Only the proofs of a whole order use this.
import ../route { Route, is_route_of, starting_stage, steps_in, steps_of }
import ../workable { is_workable }
import ../yard { Stage, Yard }

// Where a painter starts the day, as `starting_point` has it, but in terms of the lineup's routes.
pub spec fn day_start(routes: [Route], position: Int) -> Size {
  route = routes.get(position) else return 0
  max(route.first_step, day_start(routes, position - 1))
}

// Everybody walks the same line, and it takes no less time to walk back from further along it.
pub spec fn share_a_line(routes: [Route]) -> Bool {
  every route in routes {
    route.walk_times == routes[0].walk_times and every further, time in route.walk_times {
      every nearer in 0..further { route.walk_times[nearer] <= time }
    }
  }
}

pub proof fn one_yard_is_one_line(yard: Yard, lineup: [Int], routes: [Route]) {
  require routes.size == lineup.size
  require every position, route in routes {
    yard.painters.get(lineup[position]) is some(painter) and is_route_of(route, yard, painter)
  }

  claim share_a_line(routes)

  spec steps = steps_of(yard.stages)
  prove every later, step in steps {
    0 <= step.to and every earlier in 0..later { steps[earlier].to <= step.to }
  }
}

// What being workable means in steps. The line begins in the first painter's training and ends in
// the last's, and everybody is trained as far as where the painter ahead starts the day.
pub spec fn can_work(routes: [Route]) -> Bool {
  routes.size >= 1
    and routes[0].first_step == 0
    and routes[routes.size - 1].end() == routes[routes.size - 1].line_end()
    and every position, route in routes {
      day_start(routes, position) <= route.end() and day_start(routes, position + 1) <= route.end()
    }
}

pub proof fn workable_routes_can_work(yard: Yard, lineup: [Int], routes: [Route]) {
  require is_workable(lineup, yard), routes.size == lineup.size
  require every position, route in routes {
    is_route_of(route, yard, yard.painters[lineup[position]])
  }

  claim can_work(routes)
  claim every position in 0..routes.size {
    day_start(routes, position) == steps_in(yard.stages[..starting_stage(yard, lineup, position)])
  }

  prove every position in 0..routes.size {
    day_start(routes, position) == steps_in(yard.stages[..starting_stage(yard, lineup, position)])
      and any behind in 0..=position {
        starting_stage(yard, lineup, position) == yard.painters[lineup[behind]].first_stage
      }
  } by {
    day_starts_at_a_stage(yard, lineup, routes, position)
  }

  prove every position, route in routes {
    day_start(routes, position) <= route.end() and day_start(routes, position + 1) <= route.end()
  } by {
    spec end = yard.painters[lineup[position]].end_stage()
    steps_add_up(yard.stages, starting_stage(yard, lineup, position), end)
    steps_add_up(yard.stages, starting_stage(yard, lineup, position + 1), end)
  }
}

proof fn day_starts_at_a_stage(yard: Yard, lineup: [Int], routes: [Route], position: Int) {
  require is_workable(lineup, yard), routes.size == lineup.size, 0 <= position < routes.size
  require every place, route in routes { is_route_of(route, yard, yard.painters[lineup[place]]) }
  decreases position

  spec stage = starting_stage(yard, lineup, position)
  claim day_start(routes, position) == steps_in(yard.stages[..stage])
  claim any behind in 0..=position { stage == yard.painters[lineup[behind]].first_stage }

  if position > 0 { day_starts_at_a_stage(yard, lineup, routes, position - 1) }
}

proof fn steps_add_up(stages: [Stage], earlier: Int, later: Int) {
  require 0 <= earlier <= later <= stages.size

  claim steps_in(stages[..earlier]) <= steps_in(stages[..later])
}
