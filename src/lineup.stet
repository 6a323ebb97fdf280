// A lineup says who works on the line, and in what order.
import ./yard { Yard }

// Indexes into the yard's painters, from the one who starts panels to the one who finishes them.
pub type Lineup = List<Int> where it.size >= 1

// Everybody in a lineup is one of the crew, and has one place. Otherwise some place would have no
// thread, and the line would jam.
pub spec fn is_staffed(lineup: [Int], crew_size: Int) -> Bool {
  lineup.size <= crew_size and every place, painter in lineup {
    0 <= painter < crew_size and every earlier in 0..place { lineup[earlier] != painter }
  }
}

pub spec fn is_whole_crew(lineup: [Int], yard: Yard) -> Bool {
  lineup.size == yard.painters.size and is_staffed(lineup, yard.painters.size)
}
