import cli
import io
import system
import ./absences
import ./balance
import ./brigade { is_within_limits }
import ./chart
import ./comparison
import ./lineups { BadLineup }
import ./plan { Plan }
import ./ranking { Ranking, Score }
import ./workable { is_workable }
import ./yard { Invalid, NobodyTrained, Positive, Yard }

const standard_yard: Str = embed "../yards/standard.txt"

// Compares lineups of truck painters who work as a bucket brigade.
data Options {
  yard: cli.File?,         // a file of stages and painters, in place of the standard yard
  panels: Positive = 200,  // how many panels each lineup paints
  lineup: List<Text>,      // try only this lineup, from first to last
  tries: Positive = 720,   // without --lineup, the most lineups to try
  top: Positive = 8,       // how many of the best lineups to list
  rows: Positive = 12,     // how many panels to show in each handover chart
  // also try the recommended lineup without each of its painters, and recommend a shorter lineup if
  // it's quicker, even with --lineup
  absences: Bool,
}

Options is cli.Cli { yard as "YARD", lineup as "-l --lineup NAME,..." }

fn read_yard(file: cli.File?) -> Yard {
  if file is some(named) {
    Yard.parse(io.read_text(named.path()))
  } else {
    Yard.parse(standard_yard)
  }
}

fn report_invalid(invalid: Invalid) -> u8 {
  number = invalid.line_number else return io.report(1, "paintline: {invalid.problem.message}")
  io.report(1, "paintline: line {number}: {invalid.problem.message}")
}

fn report_bad_lineup(yard: Yard, bad: BadLineup) -> u8 {
  match bad {
    :unknown(name) => io.report(2, "paintline: --lineup: the yard has no painter named {name}")
    :repeated(name) => io.report(2, "paintline: --lineup: {name} can't be in two places")
    :unworkable(lineup, fault) => {
      message = "{lineups.names(yard, lineup)} isn't workable: {fault.describe(yard)}"
      io.report(2, "paintline: --lineup: {system.unquoted_line(message)}")
    }
  }
}

fn report_too_large(yard: Yard, size: Str) -> u8 {
  most = brigade.size_limit(yard).with_commas()
  message = "{size}, and a crew of {yard.painters.size} may have at most {most}"
  io.report(1, "paintline: {system.unquoted_line(message)}")
}

// Keeping every lineup's stints would take a lot of memory, so one that's charted is run again.
fn close_up(title: Str, yard: Yard, score: Score, options: Options) -> Text {
  proved require is_workable(score.lineup, yard), is_within_limits(yard, options.panels)

  stints = brigade.trace(yard, score.lineup, options.panels)
  if stints[stints.size - 1][options.panels - 1].gave_at != score.seconds {
    panic("a lineup takes the same time on every run")
  }

  parts: List<Text> = [
    "{title}: {lineups.names(yard, score.lineup)}\n{balance.verdict(yard, stints)}",
    chart.handovers(yard, score.lineup, stints, options.rows),
    balance.shares(yard, score.lineup, stints),
  ]

  parts.join("\n")
}

// It's the plan's ranking, or with --absences, what they left of it.
spec fn is_final(shown: Ranking, options: Options) -> Bool {
  if options.absences {
    last absences.run(_, left, _) returned _ and shown == left
  } else {
    last Plan.carry_out returned ranked and shown == ranked
  }
}

fn compare(yard: Yard, options: Options) -> u8 {
  // A run gets as far as choosing lineups just if it fits on the clock and isn't too large.
  claim (Plan.choose called)
    == (brigade.fits_on_clock(yard, options.panels) and is_within_limits(yard, options.panels))

  // The plan is chosen from the options, and carried out once, on the whole order.
  claim before Plan.choose(in_yard, given, tries) {
    in_yard == yard and given == options.lineup and tries == options.tries
  }

  claim before Plan.carry_out(followed, in_yard, panels) {
    in_yard == yard
      and panels == options.panels
      and last Plan.choose returned chosen
      and followed == chosen
  }

  claim Plan.carry_out.calls.size <= 1

  // Absences are only tried if they're asked for. They start from that ranking, on the same order.
  claim before absences.run(in_yard, given, panels) {
    options.absences
      and in_yard == yard
      and panels == options.panels
      and last Plan.carry_out returned ranked
      and given == ranked
  }

  claim absences.run.calls.size <= 1

  // What the report says was tried is just what it would be without --absences.
  claim before comparison.introduction(in_yard, counted, _, _) {
    in_yard == yard and last Plan.carry_out returned found and counted == found
  }

  // The recommendation is made from the final ranking, and so is the close-up under that title.
  claim before comparison.recommendation(in_yard, shown, first_choice, panels) {
    in_yard == yard
      and panels == options.panels
      and is_final(shown, options)
      and last Plan.carry_out returned found
      and first_choice == found.recommended().lineup
  }

  claim before comparison.absence_tables(in_yard, shown, panels) {
    in_yard == yard
      and panels == options.panels
      and last absences.run returned found
      and shown == found
  }

  claim before close_up(title, in_yard, score, _) {
    in_yard == yard
      and if title == "RECOMMENDED" {
        last comparison.recommendation(_, shown, _, _) returned _ and score == shown.recommended()
      }
  }

  claim if result == 0 { comparison.recommendation called }
  claim if result == 0 and options.absences { comparison.absence_tables called }

  if not brigade.fits_on_clock(yard, options.panels) {
    return io.report(1, "paintline: the order could take more seconds than the clock can count")
  }

  if yard.step_count() > brigade.size_limit(yard) {
    return report_too_large(yard, "the line has {yard.step_count().with_commas()} steps")
  }

  if options.panels > brigade.size_limit(yard) {
    return report_too_large(yard, "--panels: the order has {options.panels.with_commas()} panels")
  }

  plan = Plan.choose(yard, options.lineup, options.tries) catch bad {
    return report_bad_lineup(yard, bad)
  }

  if plan.lineups.is_empty() {
    return io.report(
      1,
      "paintline: no order of the whole crew is workable, so try leaving someone out with --lineup",
    )
  }

  tried = plan.carry_out(yard, options.panels)
  var ranked = copy tried
  costs = if options.absences { absences.run(yard, edit ranked, options.panels) } else { none }
  var sections: List<Text> = [
    comparison.introduction(yard, tried, options.panels, is_as_given: plan.method is :as_given)
      + comparison.additions(tried, ranked),
    comparison.output_chart(yard, ranked, options.panels, options.top),
    comparison.recommendation(yard, ranked, tried.recommended().lineup, options.panels),
  ]

  if costs is some(tables) {
    sections.push(comparison.absence_tables(yard, tables, options.panels))
  }

  sections.push(chart.key(yard))
  sections.push(close_up("RECOMMENDED", yard, ranked.recommended(), options))
  if ranked.scores.size > 1 {
    sections.push(close_up("RANKED LAST", yard, ranked.worst(), options))
  }

  Console.print(sections.join("\n").trim_end())
  0
}

fn main() -> u8 {
  options = cli.read<Options>("paintline") catch e { return cli.report(e) }
  loaded = read_yard(options.yard) catch e {
    return match e {
      Invalid(invalid) => report_invalid(invalid)
      NobodyTrained(gap) => io.report(1, "paintline: nobody is trained for {gap.stage}")
      io.Error(reason) => io.report(2, "paintline: {reason}")
    }
  }

  compare(loaded, options)
}
