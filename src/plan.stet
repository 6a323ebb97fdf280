// Decides which lineups a run tries, and has them measured.
import ./brigade { is_within_limits, was_measured }
import ./crew_orders
import ./lineup { Lineup, is_whole_crew }
import ./ranking { Ranking }
import ./search
import ./spelling
import ./workable { is_workable }
import ./yard { Positive, Yard }

pub type Method =
  | as_given                 // just the lineups from --lineup
  | every_order              // every workable order of the crew
  | search(tries: Positive)  // an opening, and then other orders until the tries are used up

// `lineups` are the ones to measure first. There are none if no order of the crew is workable.
pub data Plan { method: Method, lineups: List<Lineup> }

pub spec fn Plan.suits(self, yard: Yard) -> Bool {
  every lineup in @lineups {
    is_workable(lineup, yard) and (@method is :as_given or is_whole_crew(lineup, yard))
  }
}

// `given` has the names from each --lineup.
pub fn Plan.choose(yard: Yard, given: [Text], tries: Positive) -> Plan {
  claim if succeeds { result.suits(yard) }

  // Without --lineup it's every workable order or a search's opening, and with it, just the lineups
  // that were asked for.
  claim if not given.is_empty() {
    fails or result.method is :as_given and result.lineups.size >= 1
  } else if crew_orders.has_tries_for_every_permutation(yard, tries) {
    succeeds
      and result.method is :every_order
      and result.lineups == crew_orders.workable_by_fewest_swaps(yard, tries)
  } else {
    succeeds and result.method == :search(tries) and result.lineups == search.opening(yard, tries)
  }

  claim if succeeds {
    every names in given { result.lineups.has(spelling.parse(yard, names)) }
  }

  claim if succeeds and not given.is_empty() {
    every lineup in result.lineups {
      any names in given { lineup == spelling.parse(yard, names) }
    }
  }

  if not given.is_empty() {
    var chosen = List<Lineup>()
    for names in given { chosen.push_unique(spelling.parse(yard, names)) }
    Plan { method: :as_given, lineups: chosen }
  } else if crew_orders.has_tries_for_every_permutation(yard, tries) {
    Plan { method: :every_order, lineups: crew_orders.workable_by_fewest_swaps(yard, tries) }
  } else {
    Plan { method: :search(tries), lineups: search.opening(yard, tries) }
  }
}

pub fn Plan.carry_out(self, yard: Yard, panels: Positive) -> Ranking {
  require @lineups.size >= 1
  proved require @suits(yard), is_within_limits(yard, panels)

  // Every lineup that was chosen is ranked. Only a search adds others, which are orders of the
  // whole crew, within its tries.
  claim every lineup in @lineups {
    any score in result.scores { score.lineup == lineup }
  }

  claim result.scores.size
    <= if @method is :search(tries) { max(@lineups.size, tries) } else { @lineups.size }

  claim every score in result.scores {
    is_workable(score.lineup, yard)
      and (@lineups.has(score.lineup)
        or @method is :search(_) and is_whole_crew(score.lineup, yard))
  }

  claim before search.run(_, first, tries, _) { first == @lineups and @method == :search(tries) }

  // Each is ranked by its own time on the whole order.
  claim before brigade.measure(in_yard, _, order_size) { in_yard == yard and order_size == panels }
  claim every score in result.scores { was_measured(score.lineup, score.seconds) }

  // Nothing that was measured was quicker than the recommended lineup.
  claim every brigade.measure(_, _, _) returned found {
    every seconds in found { result.recommended().seconds <= seconds }
  }

  match @method {
    :as_given | :every_order => Ranking.new(@lineups, brigade.measure(yard, @lineups, panels))
    :search(tries) => search.run(yard, @lineups, tries, panels)
  }
}
