// Which lineups can work, given the stages that their painters are trained for.
import ./lineup { Lineup, is_staffed }
import ./yard { Yard }

pub spec fn is_workable(lineup: [Int], yard: Yard) -> Bool {
  crew = yard.painters
  lineup.size >= 1
    and is_staffed(lineup, crew.size)
    and crew[lineup[0]].pace_for(0) is not none
    and crew[lineup[lineup.size - 1]].pace_for(yard.stages.size - 1) is not none
    and every place in 1..lineup.size {
      crew[lineup[place]].first_stage <= crew[lineup[place - 1]].end_stage()
        and every behind in 0..place {
          crew[lineup[behind]].first_stage < crew[lineup[place]].end_stage()
        }
    }
}

// Why a lineup can't work. The numbers are indexes into the yard's painters.
pub type Fault =
  | cannot_start(painter: Int)
  | cannot_finish(painter: Int)
  | gap(behind: Int, ahead: Int)      // There's a stage between their stages.
  | crossed(behind: Int, ahead: Int)  // All the stages of the one ahead come before the other's.

pub fn find_fault(yard: Yard, lineup: Lineup) -> Fault? {
  claim if is_staffed(lineup, yard.painters.size) { (result is none) == is_workable(lineup, yard) }

  crew = yard.painters
  (first, last) = (lineup[0], lineup[lineup.size - 1])
  if crew[first].first_stage > 0 { return :cannot_start(first) }
  if crew[last].end_stage() < yard.stages.size { return :cannot_finish(last) }

  // Of those behind, this is the place of the one whose first stage is furthest on.
  var furthest = 0
  for place in 1..lineup.size {
    invariant 0 <= furthest < place and every earlier in 0..place {
      crew[lineup[earlier]].first_stage <= crew[lineup[furthest]].first_stage
    }

    (behind, painter) = (lineup[place - 1], lineup[place])
    floor = crew[lineup[furthest]].first_stage
    if crew[painter].first_stage > crew[behind].end_stage() { return :gap(behind, painter) }
    if crew[painter].end_stage() <= floor { return :crossed(lineup[furthest], painter) }
    if crew[painter].first_stage > floor { furthest = place }
  }

  none
}

pub fn Fault.describe(self, yard: Yard) -> Text {
  crew = yard.painters
  match self {
    :cannot_start(painter) =>
      "{crew[painter].name} is first, but isn't trained for {yard.stages[0].name}"
    :cannot_finish(painter) => {
      stage = yard.stages[yard.stages.size - 1]
      "{crew[painter].name} is last, but isn't trained for {stage.name}"
    }
    :gap(behind, ahead) => {
      stage = yard.stages[crew[behind].end_stage()]
      "{stage.name} lies after {crew[behind].name}'s last stage and before {crew[ahead].name}'s first"
    }
    :crossed(behind, ahead) =>
      "{crew[ahead].name} is ahead of {crew[behind].name}, but is only trained for earlier stages"
  }
}
