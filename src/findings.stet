// Measures what a run asks for, and keeps what the report needs to know.
import ./absences { Outcome }
import ./brigade { is_within_limits }
import ./crew_orders
import ./lineup { Lineup }
import ./plan { Method, Plan }
import ./ranking { Ranking }
import ./workable { is_workable }
import ./yard { Positive, Yard }

// How many of the crew's orders were tried.
pub type Extent =
  | every_order
  | every_workable_order
  | only_given    // --lineup left some out, so --tries had no part in it
  | out_of_tries  // a search left a workable order untried

// What the plan tried. Absences don't count.
pub data Tried { count: Int, extent: Extent }

// The ranking has all that was tried, and any shorter lineups that absences showed to be quicker.
pub data Findings { tried: Tried, ranking: Ranking, absences: Outcome? = none }

pub fn Findings.gather(yard: Yard, plan: Plan, panels: Positive, with_absences: Bool) -> Findings {
  require plan.lineups.size >= 1
  proved require plan.suits(yard), is_within_limits(yard, panels)

  // The plan is carried out once, on the whole order.
  claim Plan.carry_out.calls.size <= 1
  claim before Plan.carry_out(followed, in_yard, order_size) {
    followed == plan and in_yard == yard and order_size == panels
  }

  // Absences are only tried if they're asked for. They start from that ranking, on the same order.
  claim absences.run.calls.size <= 1
  claim before absences.run(in_yard, given, order_size) {
    with_absences
      and in_yard == yard
      and order_size == panels
      and last Plan.carry_out returned ranked
      and given == ranked
  }

  // Nothing else is measured, so the claims of those two cover every time that's found.
  claim never uses brigade.measure except [Plan.carry_out, absences.run]

  // What was tried, and the first choice, are just what they would be without absences.
  claim last Plan.carry_out returned ranked and result.tried == Tried.new(yard, plan.method, ranked)
  claim last Plan.carry_out returned ranked and result.first_choice() == ranked.recommended().lineup

  // The ranking is the plan's, or with absences, what they left of it.
  claim if with_absences {
    last absences.run(_, left, _) returned outcome
      and result.ranking == left
      and result.absences == outcome
  } else {
    last Plan.carry_out returned ranked and result.ranking == ranked and result.absences is none
  }

  claim every score in result.ranking.scores { is_workable(score.lineup, yard) }

  var ranking = plan.carry_out(yard, panels)
  tried = Tried.new(yard, plan.method, ranking)
  outcome = if with_absences { absences.run(yard, edit ranking, panels) } else { none }
  Findings { tried, ranking, absences: outcome }
}

pub fn Tried.new(yard: Yard, method: Method, ranking: Ranking) -> Tried {
  tried = ranking.scores.map(score => score.lineup)
  extent: Extent = if crew_orders.has_every_permutation(yard, tried) {
    :every_order
  } else if method is :as_given {
    :only_given
  } else if crew_orders.workable_not_among(yard, tried) is none {
    :every_workable_order
  } else {
    :out_of_tries
  }

  Tried { count: tried.size, extent }
}

// The lineup that would be recommended without absences.
pub fn Findings.first_choice(self) -> Lineup {
  match @absences {
    none => @ranking.recommended().lineup
    some(:unbeaten(table)) | some(:beaten(table, _)) => table.whole.lineup
  }
}
