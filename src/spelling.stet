// Reads and writes a lineup as its painters' names.
import ./lineup { Lineup }
import ./workable { Fault, is_workable }
import ./yard { Yard }

pub type BadLineup = unknown(Text) | repeated(Text) | unworkable(Lineup, Fault)

// Reads names with commas between them, such as "Bilal,Asha". Painters may be left out.
pub fn parse(yard: Yard, text: Str) -> Lineup {
  claim if succeeds { is_workable(result, yard) }

  var lineup = List<Int>()
  for part in text.split(',') {
    name = part.trim()
    painter =
      yard.painters.find_where(painter => painter.name == name) else fail BadLineup.unknown(name)
    if lineup.has(painter) { fail BadLineup.repeated(name) }
    lineup.push(painter)
  }

  proof pigeonhole_in_range(lineup, painter => painter, 0, yard.painters.size)
  if workable.find_fault(yard, lineup) is some(fault) { fail BadLineup.unworkable(lineup, fault) }
  lineup
}

pub fn names(yard: Yard, lineup: Lineup) -> Text {
  lineup.map(painter => yard.painters[painter].name).join(",")
}
