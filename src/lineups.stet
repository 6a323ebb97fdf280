// Chooses the lineups to try, and reads and writes them as names.
import ./brigade { Lineup, is_staffed }
import ./yard { Painter, Positive, Yard }

pub type BadLineup = unknown(Text) | repeated(Text)

// Reads names with commas between them, such as "Bilal,Asha". Painters may be left out.
pub fn parse(yard: Yard, text: Str) -> Lineup {
  claim if succeeds { is_staffed(result, yard.painters.size) }

  var lineup = List<Int>()
  for part in text.split(',') {
    name = part.trim()
    painter =
      yard.painters.find_where(painter => painter.name == name) else fail BadLineup.unknown(name)
    if lineup.has(painter) { fail BadLineup.repeated(name) }
    lineup.push(painter)
  }

  proof pigeonhole_in_range(lineup, painter => painter, 0, yard.painters.size)
  lineup
}

pub fn names(yard: Yard, lineup: Lineup) -> Text {
  lineup.map(painter => yard.painters[painter].name).join(",")
}

spec fn is_whole_crew(lineup: [Int], yard: Yard) -> Bool {
  lineup.size == yard.painters.size and is_staffed(lineup, yard.painters.size)
}

// Returns the whole crew, from the most seconds per unit to the fewest.
pub fn slowest_first(yard: Yard) -> Lineup {
  claim is_whole_crew(result, yard)

  averages = yard.painters.map(painter => average_pace(yard, painter))
  var crew = List.filled_by(yard.painters.size, painter => painter)
  crew.sort_with((one, other) => averages[one].is_slower_than(averages[other]))
  crew
}

// It's kept as a fraction, so that rounding can't make or break a tie.
data AveragePace { seconds: Int, units: Int }

fn AveragePace.is_slower_than(self, other: AveragePace) -> Bool {
  i128(@seconds) * other.units > i128(other.seconds) * @units
}

// It's over all the units that the painter is trained for.
fn average_pace(yard: Yard, painter: Painter) -> AveragePace {
  var seconds = 0, units = 0
  for index, stage in yard.stages[painter.first_stage..painter.end_stage()] {
    seconds += stage.units * painter.paces[index]
    units += stage.units
  }

  AveragePace { seconds, units }
}

// Returns `tries` different orders of the whole crew, or all of them if there are fewer.
//
// Slowest first is the order that balances itself, so the best is usually near it. This starts
// there, and goes on to those that are one swap of neighbors away, then two, and so on. The last
// try is kept for the opposite order, as a contrast.
pub fn candidates(yard: Yard, tries: Positive) -> List<Lineup> {
  claim 1 <= result.size <= tries
  claim every lineup in result { is_whole_crew(lineup, yard) }

  first = slowest_first(yard)
  var found: List<Lineup> = [first], seen = Set.of([first]), next = 0
  while next < found.size and found.size < tries {
    invariant every lineup in found { is_whole_crew(lineup, yard) }

    for place in 1..first.size {
      var swapped: List<Int> = found[next]
      swapped.swap(place - 1, place)
      prove is_whole_crew(swapped, yard)
      if found.size < tries and seen.add(swapped) { found.push(swapped) }
    }

    next += 1
  }

  opposite: Lineup = first.reversed()
  if found.size >= 2 and not seen.has(opposite) { found[found.size - 1] = opposite }
  found
}

// Returns whether these lineups, which are all different, include every order of the whole crew.
pub fn has_every_order(yard: Yard, lineups: [Lineup]) -> Bool {
  var order_count = 1
  for size in 1..=yard.painters.size {
    order_count = order_count.checked_mul(size) else return false
  }

  lineups.count(lineup => lineup.size == yard.painters.size) == order_count
}
