// Judges which painters are slower than others.
import ./lineup { Lineup, is_whole_crew }
import ./yard { Painter, Yard }

// Returns the whole crew, from the most seconds per unit to the fewest.
pub fn slowest_first(yard: Yard) -> Lineup {
  claim is_whole_crew(result, yard)

  averages = yard.painters.map(painter => average_pace(yard, painter))
  var crew = List.filled_by(yard.painters.size, painter => painter)
  crew.sort_with((one, other) => averages[one].is_slower_than(averages[other]))
  crew
}

// It's kept as a fraction, so that rounding can't make or break a tie.
data AveragePace { seconds: Int, units: Int }

fn AveragePace.is_slower_than(self, other: AveragePace) -> Bool {
  i128(@seconds) * other.units > i128(other.seconds) * @units
}

// It's over all the units that the painter is trained for.
fn average_pace(yard: Yard, painter: Painter) -> AveragePace {
  var seconds = 0, units = 0
  for index, stage in yard.stages[painter.first_stage..painter.end_stage()] {
    seconds += stage.units * painter.paces[index]
    units += stage.units
  }

  AveragePace { seconds, units }
}
