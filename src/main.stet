import cli
import io
import system
import ./brigade { is_within_limits }
import ./findings { Findings }
import ./plan { Plan }
import ./report
import ./spelling { BadLineup }
import ./yard { Invalid, NobodyTrained, Positive, Yard }

const standard_yard: Str = embed "../yards/standard.txt"

// Compares lineups of truck painters who work as a bucket brigade.
data Options {
  yard: cli.File?,         // a file of stages and painters, in place of the standard yard
  panels: Positive = 200,  // how many panels each lineup paints
  lineup: List<Text>,      // try only this lineup, from first to last
  tries: Positive = 720,   // without --lineup, the most lineups to try
  top: Positive = 8,       // how many of the best lineups to list
  rows: Positive = 12,     // how many panels to show in each handover chart
  // also try the recommended lineup without each of its painters, and recommend a shorter lineup if
  // it's quicker, even with --lineup
  absences: Bool,
}

Options is cli.Cli { yard as "YARD", lineup as "-l --lineup NAME,..." }

fn read_yard(file: cli.File?) -> Yard {
  if file is some(named) {
    Yard.parse(io.read_text(named.path()))
  } else {
    Yard.parse(standard_yard)
  }
}

fn refuse_invalid_yard(invalid: Invalid) -> u8 {
  number = invalid.line_number else return io.report(1, "paintline: {invalid.problem.message}")
  io.report(1, "paintline: line {number}: {invalid.problem.message}")
}

fn refuse_bad_lineup(yard: Yard, bad: BadLineup) -> u8 {
  match bad {
    :unknown(name) => io.report(2, "paintline: --lineup: the yard has no painter named {name}")
    :repeated(name) => io.report(2, "paintline: --lineup: {name} can't be in two places")
    :unworkable(lineup, fault) => {
      message = "{spelling.names(yard, lineup)} isn't workable: {fault.describe(yard)}"
      io.report(2, "paintline: --lineup: {system.unquoted_line(message)}")
    }
  }
}

fn refuse_no_workable_order() -> u8 {
  io.report(
    1,
    "paintline: no order of the whole crew is workable, so try leaving someone out with --lineup",
  )
}

// Returns why a run is too large, if it is. The first limit that it breaks is the one that's named.
fn size_refusal(yard: Yard, panels: Positive) -> Text? {
  claim (result is none) == (brigade.fits_on_clock(yard, panels) and is_within_limits(yard, panels))

  if not brigade.fits_on_clock(yard, panels) {
    return "the order could take more seconds than the clock can count"
  }

  most = brigade.size_limit(yard)
  limit = "a crew of {yard.painters.size} may have at most {most.with_commas()}"
  if yard.step_count() > most {
    "the line has {yard.step_count().with_commas()} steps, and {limit}"
  } else if panels > most {
    "--panels: the order has {panels.with_commas()} panels, and {limit}"
  } else {
    none
  }
}

fn compare(yard: Yard, options: Options) -> u8 {
  // A run gets as far as choosing lineups just if it fits on the clock and isn't too large.
  claim (Plan.choose called)
    == (brigade.fits_on_clock(yard, options.panels) and is_within_limits(yard, options.panels))

  // Each step gets this yard, these options and what the step before it returned.
  claim before Plan.choose(in_yard, given, tries) {
    in_yard == yard and given == options.lineup and tries == options.tries
  }

  claim before Findings.gather(in_yard, followed, panels, with_absences) {
    in_yard == yard
      and panels == options.panels
      and with_absences == options.absences
      and last Plan.choose returned chosen
      and followed == chosen
  }

  claim before report.write(in_yard, shown, panels, _, _) {
    in_yard == yard
      and panels == options.panels
      and last Findings.gather returned gathered
      and shown == gathered
  }

  // Nothing is measured but the one set of findings, and a run that succeeds reports them.
  claim Findings.gather.calls.size <= 1
  claim never uses brigade.measure except [Findings.gather]
  claim if result == 0 { report.write called }

  if size_refusal(yard, options.panels) is some(reason) {
    return io.report(1, "paintline: {system.unquoted_line(reason)}")
  }

  plan = Plan.choose(yard, options.lineup, options.tries) catch bad {
    return refuse_bad_lineup(yard, bad)
  }

  if plan.lineups.is_empty() { return refuse_no_workable_order() }
  found = Findings.gather(yard, plan, options.panels, with_absences: options.absences)
  Console.print(report.write(yard, found, options.panels, options.top, options.rows).trim_end())
  0
}

fn main() -> u8 {
  options = cli.read<Options>("paintline") catch e { return cli.report(e) }
  loaded = read_yard(options.yard) catch e {
    return match e {
      Invalid(invalid) => refuse_invalid_yard(invalid)
      NobodyTrained(gap) => io.report(1, "paintline: nobody is trained for {gap.stage}")
      io.Error(reason) => io.report(2, "paintline: {reason}")
    }
  }

  compare(loaded, options)
}
