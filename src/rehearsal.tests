import random
import ./brigade
import ./model { Sketch }
import ./samples { as_listed }

// Calls on the painters at random, until none of them can do anything.
fn rehearse(sketch: Sketch, seed: u8) -> Rehearsal {
  shop = sketch.yard()
  lineup = as_listed(shop)
  var rehearsal = Rehearsal.new(shop, lineup, sketch.panels, keeps_stints: true, first_seat: seed)
  var rng = random.new(seed), stuck = Set<Int>()
  while stuck.size < lineup.size {
    position = rng.below(lineup.size)
    if rehearsal.call_on(position) { stuck = Set() } else { _ = stuck.add(position) }
  }

  rehearsal
}

test "a rehearsal finishes the order just as the threads and the model do" (
  sketch: Sketch,
  seed: u8,
) {
  rehearsal = rehearse(sketch, seed)
  stints = rehearsal.shifts.map(shift => shift.timesheet.stints)
  expect rehearsal.shifts.all(shift => shift.is_over())
  expect stints == brigade.trace(sketch.yard(), rehearsal.lineup, sketch.panels)
  expect stints == model.run(sketch.yard(), rehearsal.lineup, sketch.panels)
}

// One step being painted on one panel.
data Coat { panel: Int, step: Int, place: Int, start: Int, end: Int }

// Returns every step that was painted, by panel.
fn Rehearsal.coats(self) -> List<List<Coat>> {
  List.filled_by(@panels, panel => {
    var coats = List<Coat>()
    for place, route in @routes {
      trail = @log[place][panel].trail
      for index, end in trail.step_ends {
        step = trail.from + index
        coats.push(Coat { panel, step, place, start: end - route.time_for(step), end })
      }
    }

    coats
  })
}

test "over a whole order, no work is missed or repeated and nobody overtakes" (
  sketch: Sketch,
  seed: u8,
) {
  order = rehearse(sketch, seed).coats()
  step_count = sketch.stages.sum(stage => Int(stage.steps))
  for number, coats in order {
    expect coats.map(coat => coat.step) == List.filled_by(step_count, step => step)
    for step in 1..step_count { expect coats[step].start >= coats[step - 1].end }

    // A step has room for one panel, and panels go through it in order.
    if number > 0 {
      expect coats.all(coat => coat.start >= order[number - 1][coat.step].end)
    }
  }

  // Any two painters who are at work together are in their lineup's order, on different panels.
  all = order.flatten()
  for index, first in all {
    for second in all[index + 1..] {
      if first.start >= second.end or second.start >= first.end { continue }
      expect first.panel < second.panel and first.place > second.place and first.step > second.step
    }
  }
}

test "nobody paints a step of a stage that they aren't trained for" (sketch: Sketch, seed: u8) {
  shop = sketch.yard()
  var stages = List<Int>()
  for index, stage in sketch.stages { stages.grow_by(stage.steps, index) }
  for coat in rehearse(sketch, seed).coats().flatten() {
    expect shop.painters[coat.place].pace_for(stages[coat.step]) is not none
  }
}
