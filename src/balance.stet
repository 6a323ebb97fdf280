// Says whether a line balanced itself, and how its painters shared the work.
import unicode
import ./chart
import ./format
import ./lineup { Lineup }
import ./route { Route }
import ./shift { Stint, delivered_at }
import ./yard { Yard }

// A longer cycle wouldn't look like a pattern to anybody on the floor.
const longest_cycle = 12

// The second half of an order needs three panels, for anything to be said about it.
const shortest_order = 6

// From the panel at index `from` to the end of the order, the handover points repeat every `period`
// panels.
data Cycle { from: Int, period: Int }

// Returns the shortest cycle that covers the second half of the order, and is seen three times.
fn find_cycle(stints: [List<Stint>]) -> Cycle? {
  panels = stints[0].size
  for period in 1..=min(longest_cycle, panels / 3) {
    var from = panels - period
    while from > 0 and stints.all(own => own[from - 1].to == own[from - 1 + period].to) {
      from -= 1
    }

    if from <= panels / 2 and panels - from >= 3 * period { return Cycle { from, period } }
  }

  none
}

// Says how far the handover points still move in the second half of the order, and if they repeat.
pub fn verdict(yard: Yard, stints: [List<Stint>]) -> Text {
  if stints.size == 1 { return "With one painter, there are no handovers.\n" }
  if stints[0].size < shortest_order { return "The order is too short to judge the handovers.\n" }

  units_before = units_before_boundaries(yard)
  var swing = 0
  for own in stints {
    (low, high) = handover_range(own, units_before)
    swing = max(swing, high - low)
  }

  distance = swing.with_noun("unit", "units")
  movement: Text = if swing == 0 {
    "The handovers settle: in the second half of the order, none of them moves.\n"
  } else if swing <= yard.units() / 10 {
    "The handovers settle: in the second half of the order, each stays within {distance}.\n"
  } else {
    "The handovers swing: in the second half of the order, one moves by {distance}.\n"
  }

  Cycle { from, period } = find_cycle(stints) else return movement
  pattern: Text = if period == 1 {
    "are the same for every panel"
  } else {
    "repeat every {period} panels"
  }

  "{movement}From panel {from + 1} on, they {pattern}.\n"
}

// The units that a painter painted, and the seconds that they spent painting and walking.
data Day { units: Int, painting: Int, walking: Int }

// `units_before[b]` is the work between the start of the line and boundary `b`. A painter takes
// their first panel just where they start the day, so there's no walk before it.
fn sum_up(stints: [Stint], route: Route, units_before: [Int]) -> Day {
  var units = 0, painting = 0, walking = 0, turned_from = stints[0].from
  for stint in stints {
    units += units_before[stint.to] - units_before[stint.from]
    for step in stint.from..stint.to { painting += route.time_for(step) }
    walking += route.walk_times[turned_from] - route.walk_times[stint.from]
    turned_from = stint.to
  }

  Day { units, painting, walking }
}

fn units_before_boundaries(yard: Yard) -> List<Int> {
  var units: List<Int> = [0], total = 0
  for stage in yard.stages {
    for _ in 0..stage.step_count() {
      total += stage.step_units
      units.push(total)
    }
  }

  units
}

// Returns the range of a painter's handover points in the second half of the order, in units.
fn handover_range(stints: [Stint], units_before: [Int]) -> (Int, Int) {
  var low = Int.max_value(), high = 0
  for stint in stints[stints.size / 2..] {
    low = min(low, units_before[stint.to])
    high = max(high, units_before[stint.to])
  }

  (low, high)
}

// Lists each painter's share of the work, and how they spent the time until the order was done.
pub fn shares(yard: Yard, lineup: Lineup, stints: [List<Stint>]) -> Text {
  units_before = units_before_boundaries(yard)
  panels = stints[0].size
  seconds = delivered_at(stints, panels - 1)
  var rows: List<List<Text>> = [
    ["", "painter", "of the work", "painting", "walking", "waiting", "hands over at"],
  ]

  for place, index in lineup {
    painter = yard.painters[index]
    own = stints[place]
    day = sum_up(own, Route.new(yard, painter), units_before)
    (low, high) = handover_range(own, units_before)
    rows.push([
      chart.shade(place),
      painter.name,
      format.percent(day.units, yard.units() * panels),
      format.percent(day.painting, seconds),
      format.percent(day.walking, seconds),
      format.percent(seconds - day.painting - day.walking, seconds),
      if low == yard.units() {
        "the end"
      } else if low == high {
        "unit {low}"
      } else {
        "units {low} to {high}"
      },
    ])
  }

  unicode.format_table(rows, [:left, :left, :right, :right, :right, :right])
}
