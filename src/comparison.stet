// The part of the report that compares lineups and recommends one.
import unicode
import ./absences { Outcome, Table }
import ./findings { Extent, Findings }
import ./format
import ./lineup { Lineup }
import ./ranking { Ranking, Score }
import ./slowness
import ./spelling
import ./yard { Positive, Yard }

const bar_width = 16

pub fn introduction(yard: Yard, found: Findings, panels: Positive) -> Text {
  var text: Text = """
    An order of {panels.with_noun("panel", "panels")}, with {yard.units().with_noun("unit", "units")} of work on each.
    Tried {found.tried.count.with_noun("lineup", "lineups")}. {describe(found.tried.extent)}

    """

  shorter = found.ranking.scores.size - found.tried.count
  if shorter > 0 {
    text.add("The ranking also has {shorter.with_noun("shorter lineup", "shorter lineups")}.\n")
  }

  text
}

table describe(extent: Extent) -> Str {
  :every_order          => "That's every order of the crew."
  :every_workable_order => "That's every order of the crew that's workable."
  :only_given           => "That isn't every order of the crew."
  :out_of_tries         => "That isn't every order of the crew.\nA larger --tries may find a better one."
}

// Charts the output of the `top` best lineups, the worst, and the one that goes slowest first.
pub fn output_chart(yard: Yard, ranking: Ranking, panels: Positive, top: Positive) -> Text {
  slowest_first = slowness.slowest_first(yard)
  var rows: List<List<Text>> = [["", "lineup, first to last", "time", "per hour"]]
  var has_skipped = false
  for index, score in ranking.scores {
    is_slowest_first = score.lineup == slowest_first
    if index >= top and index < ranking.scores.size - 1 and not is_slowest_first {
      has_skipped = true
      continue
    }

    if replace(edit has_skipped, false) { rows.push(["…"]) }
    rows.push([
      "{index + 1}{if is_slowest_first { "*" } else { " " }}",
      spelling.names(yard, score.lineup),
      format.time(score.seconds),
      format.output(panels, score.seconds),
      format.bar(ranking.recommended().seconds, score.seconds, bar_width),
    ])
  }

  has_star = ranking.scores.any(score => score.lineup == slowest_first)
  unicode.format_table(rows, [:right, :left, :right, :right])
    + if has_star { "* slowest first\n" } else { "" }
}

// `first_choice` is the lineup that would be recommended without --absences.
pub fn recommendation(
  yard: Yard,
  ranking: Ranking,
  first_choice: Lineup,
  panels: Positive,
) -> Text {
  claim result.starts_with("Recommended: {spelling.names(yard, ranking.recommended().lineup)}, at ")

  best = ranking.recommended()
  worst = ranking.worst()
  var text: Text = "Recommended: {spelling.names(yard, best.lineup)}, at "
  text.add("{format.output(panels, best.seconds)} panels an hour.\n")
  left_out = first_choice.filter(painter => not best.lineup.has(painter))
  if not left_out.is_empty() {
    text.add("It leaves out {left_out.map(painter => yard.painters[painter].name).join(", ")}.\n")
  }

  ties = ranking.scores.count(score => score.seconds == best.seconds) - 1
  if ties > 0 {
    text.add("It ties with {ties.with_noun("other lineup", "other lineups")}.\n")
  }

  if worst.seconds > best.seconds {
    gain = format.percent(worst.seconds - best.seconds, best.seconds)
    text.add("That's {gain} more than the worst in the ranking.\n")
  }

  text
}

pub fn absence_tables(yard: Yard, outcome: Outcome, panels: Positive) -> Text {
  match outcome {
    :unbeaten(table) =>
      "If one painter is off, and the others keep their order:\n{absence_rows(yard, table, panels)}"
    :beaten(original, shorter) =>
      "{named_table(yard, original, panels)}\n{named_table(yard, shorter, panels)}"
  }
}

fn named_table(yard: Yard, table: Table, panels: Positive) -> Text {
  names = spelling.names(yard, table.whole.lineup)
  "If one painter is off from {names}, and the others keep their order:\n"
    + absence_rows(yard, table, panels)
}

fn absence_rows(yard: Yard, table: Table, panels: Positive) -> Text {
  var rows: List<List<Text>> = [["without", "time", "per hour", "output kept"]]
  for absence in table.absences {
    name = yard.painters[absence.painter].name
    rows.push(match absence.others {
      none => [name, "not workable"]
      some(others) => [
        name,
        format.time(others.seconds),
        format.output(panels, others.seconds),
        format.percent(table.whole.seconds, others.seconds),
      ]
    })
  }

  unicode.format_table(rows, [:left, :right, :right, :right])
}
