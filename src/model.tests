// A plain version of the line, for the threads to be compared with. It has one clock, looks at the
// whole floor every second, and calls none of the program's code.
import ./shift { Stint }
import ./yard { Painter, Positive, Stage, Yard }

// Small yards, in which ties and holdups are common.
type Small = Int where 1 <= it <= 4
pub data StageSketch { steps: Small, step_units: Small }

pub data Sketch {
  stages: List<StageSketch> where 1 <= it.size <= 3,
  paces: List<[Small; 3]> where 1 <= it.size <= 5,
  walk: Int where 0 <= it <= 3,
  panels: Int where 1 <= it <= 12,
  training: [(StageIndex, StageIndex); 5]? = none,
}

// Each painter's first and last stage are as near to the drawn ones as leaves the crew workable in
// the order that it's listed.
pub fn Sketch.yard(self) -> Yard {
  var shop = @fully_trained(), reach = 0, floor = 0
  training = @training else return shop
  for index, edit painter in shop.painters {
    first = min(training[index].0, min(reach, @stages.size - 1))
    floor = max(floor, first)
    wanted = if index == @paces.size - 1 { @stages.size } else { training[index].1 + 1 }
    reach = min(max(wanted, floor + 1), @stages.size)
    painter = Painter { name: painter.name, first_stage: first, paces: painter.paces[first..reach] }
  }

  shop
}

fn Sketch.fully_trained(self) -> Yard {
  Yard {
    stages: @stages.map(stage => Stage {
      name: "stage",
      units: stage.steps * stage.step_units,
      step_units: stage.step_units,
    }),
    painters: List.filled_by(@paces.size, index => Painter {
      name: "p{index}",
      paces: List.filled_by(@stages.size, stage => @paces[index][stage] * @paces[index][0]),
    }),
    walk: @walk,
  }
}

type StageIndex = Int where 0 <= it <= 3

// Each painter is trained for two stages out of four, in either order, and for those between.
pub data Training { ends: List<(StageIndex, StageIndex)> where 1 <= it.size <= 6 }

pub fn Training.yard(self) -> Yard { trained_crew(@ends.map(((a, b)) => (min(a, b), max(a, b)))) }

// A crew for the stages a to d, from each painter's first and last stage. Their paces are jumbled.
pub fn trained_crew(stages: [(Int, Int)]) -> Yard {
  Yard {
    stages: ["a", "b", "c", "d"].map(name => Stage { name, units: 2 }),
    painters: List.filled_by(stages.size, index => {
      (first, last) = stages[index]
      paces = List.filled_by(last - first + 1, stage => Positive(1 + (3 * index + stage) % 5))
      Painter { name: "p{index}", first_stage: first, paces }
    }),
    walk: 1,
  }
}

fn stages_of(painter: Painter) -> List<Int> {
  List.filled_by(painter.paces.size, index => painter.first_stage + index)
}

pub fn is_workable(yard: Yard, lineup: [Int]) -> Bool {
  trained = lineup.map(painter => stages_of(yard.painters[painter]))
  if not trained[0].has(0) or not trained[lineup.size - 1].has(yard.stages.size - 1) {
    return false
  }

  for place in 1..lineup.size {
    own = trained[place]
    for stage in 0..yard.stages.size {
      is_between =
        trained[place - 1].all(other => other < stage) and own.all(other => stage < other)
      if is_between { return false }
    }

    if trained[..place].any(behind => own.all(stage => behind.all(other => stage < other))) {
      return false
    }
  }

  true
}

// Goes through every order: `first`, those that are one swap of neighbors from it, two, and so on.
pub fn workable_orders(yard: Yard, first: [Int]) -> List<List<Int>> {
  var orders: List<List<Int>> = [first], seen = Set.of(orders), next = 0
  while next < orders.size {
    for place in 1..first.size {
      var swapped = copy orders[next]
      swapped.swap(place - 1, place)
      if seen.add(swapped) { orders.push(swapped) }
    }

    next += 1
  }

  orders.filter(order => is_workable(yard, order))
}

data Step { stage: Int, units: Int }
type Activity = standing | painting | walking

// While a worker is painting or walking, `at` is the step that they're in. Otherwise it's the step
// that they're standing in front of.
data Worker {
  paces: Map<Int, Int>,  // by stage, for those that they're trained for
  at: Int = 0,
  activity: Activity = :standing,
  busy_until: Int = 0,
  holding: Stint? = none,
  stints: List<Stint> = [],
}

type Floor { steps: List<Step>, workers: List<Worker>, walk: Int, panels: Int, now: Int = 0 }

// Returns every stint, by place and then by panel.
pub fn run(yard: Yard, lineup: [Int], panels: Int) -> List<List<Stint>> {
  var steps = List<Step>()
  for index, stage in yard.stages {
    for _ in 0..stage.units by stage.step_units {
      steps.push(Step { stage: index, units: stage.step_units })
    }
  }

  var workers = List<Worker>(), at = 0
  for index in lineup {
    painter = yard.painters[index]
    while steps[at].stage < painter.first_stage { at += 1 }
    var paces = Map<Int, Int>()
    for number, stage in stages_of(painter) { paces[stage] = painter.paces[number] }
    workers.push(Worker { paces, at })
  }

  var floor = Floor { steps, workers, walk: yard.walk, panels }
  while floor.workers.any(worker => worker.stints.size < panels) { floor.tick() }
  floor.workers.map(worker => worker.stints)
}

// Returns when the last painter lets go of the last panel.
pub fn finishing_time(yard: Yard, lineup: [Int], panels: Int) -> Int {
  run(yard, lineup, panels)[lineup.size - 1][panels - 1].gave_at
}

fn Floor.tick(edit self) {
  for place in 0..@workers.size { @end_activity(place) }

  // Those who are coming back go first, and as far as they can.
  var has_changed = true
  while has_changed {
    has_changed = false
    for place in 0..@workers.size {
      if @move_back(place) { has_changed = true }
    }
  }

  for place in 0..@workers.size { @start_step(place) }
  @now += 1
}

fn Floor.end_activity(edit self, place: Int) {
  edit worker = @workers[place]
  if worker.busy_until != @now { return }
  if worker.activity is :painting { worker.at += 1 }
  worker.activity = :standing
}

// Makes one move that takes no time, and returns false if there's none to make.
fn Floor.move_back(edit self, place: Int) -> Bool {
  worker = @workers[place]
  if worker.activity is not :standing or worker.stints.size == @panels { return false }
  if worker.holding is not none {
    is_finished = place == @workers.size - 1 and worker.at == @steps.size
    if is_finished { @let_go(place) }
    return is_finished
  }

  if place > 0 {
    behind = @workers[place - 1]
    if behind.activity is :painting and behind.at == worker.at - 1 { return false }
    if behind.at == worker.at {
      if behind.holding is none { return false }
      @let_go(place - 1)
      @pick_up(place)
      return true
    }
  } else if worker.at == 0 {
    @pick_up(place)
    return true
  }

  if not worker.paces.has(@steps[worker.at - 1].stage) { return false }
  edit walker = @workers[place]
  walker.at -= 1
  walker.busy_until = @now + @steps[walker.at].units * @walk
  if walker.busy_until > @now { walker.activity = :walking }
  true
}

fn Floor.start_step(edit self, place: Int) {
  if @workers.get(place + 1) is some(ahead) and ahead.at <= @workers[place].at { return }
  edit worker = @workers[place]
  if worker.activity is not :standing or worker.holding is none { return }
  step = @steps[worker.at]
  pace = worker.paces.get(step.stage) else return
  worker.activity = :painting
  worker.busy_until = @now + step.units * pace
}

fn Floor.pick_up(edit self, place: Int) {
  edit worker = @workers[place]
  worker.holding = Stint { from: worker.at, to: worker.at, took_at: @now, gave_at: @now }
}

fn Floor.let_go(edit self, place: Int) {
  edit worker = @workers[place]
  stint = worker.holding.take() else panic("only a worker with a panel lets go of one")
  worker.stints.push(Stint { ..stint, to: worker.at, gave_at: @now })
}
