// Lays out the report, which compares the lineups and then shows the best and the worst up close.
import ./balance
import ./brigade { is_within_limits }
import ./chart
import ./comparison
import ./findings { Findings }
import ./ranking { Score }
import ./shift { delivered_at }
import ./spelling
import ./workable { is_workable }
import ./yard { Positive, Yard }

// Which lineup a close-up shows.
table Subject | title: Str {
  recommended | "RECOMMENDED"
  ranked_last | "RANKED LAST"
}

// It lists the `top` best lineups, and charts `rows` of the order's panels.
pub fn write(yard: Yard, found: Findings, panels: Positive, top: Positive, rows: Positive) -> Text {
  proved require is_within_limits(yard, panels)
  proved require every score in found.ranking.scores { is_workable(score.lineup, yard) }

  // What was tried, the recommendation, its close-up and the absences are from these findings.
  claim before comparison.introduction(in_yard, shown, _) { in_yard == yard and shown == found }
  claim before comparison.recommendation(in_yard, shown, first_choice, order_size) {
    in_yard == yard
      and order_size == panels
      and shown == found.ranking
      and first_choice == found.first_choice()
  }

  claim before comparison.absence_tables(in_yard, shown, order_size) {
    in_yard == yard and order_size == panels and found.absences == shown
  }

  claim before close_up(subject, in_yard, score, _, _) {
    in_yard == yard and if subject is :recommended { score == found.ranking.recommended() }
  }

  claim comparison.recommendation called
  claim if found.absences is not none { comparison.absence_tables called }

  ranking = found.ranking
  var sections: List<Text> = [
    comparison.introduction(yard, found, panels),
    comparison.output_chart(yard, ranking, panels, top),
    comparison.recommendation(yard, ranking, found.first_choice(), panels),
  ]

  if found.absences is some(outcome) {
    sections.push(comparison.absence_tables(yard, outcome, panels))
  }

  sections.push(chart.key(yard))
  sections.push(close_up(:recommended, yard, ranking.recommended(), panels, rows))
  if ranking.scores.size > 1 {
    sections.push(close_up(:ranked_last, yard, ranking.worst(), panels, rows))
  }

  sections.join("\n")
}

// Keeping every lineup's stints would take a lot of memory, so one that's charted is run again.
fn close_up(subject: Subject, yard: Yard, score: Score, panels: Positive, rows: Positive) -> Text {
  proved require is_workable(score.lineup, yard), is_within_limits(yard, panels)

  stints = brigade.trace(yard, score.lineup, panels)
  if delivered_at(stints, panels - 1) != score.seconds {
    panic("a lineup takes the same time on every run")
  }

  parts: List<Text> = [
    "{subject.title}: {spelling.names(yard, score.lineup)}\n{balance.verdict(yard, stints)}",
    chart.handovers(yard, score.lineup, stints, rows),
    balance.shares(yard, score.lineup, stints),
  ]

  parts.join("\n")
}
