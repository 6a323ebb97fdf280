// These tests run the real main on a simulated machine.
import server/scenarios { CommandResult, run_command, write_file }
import ./crew_orders
import ./format
import ./model
import ./report_reader { ranking_rows, recommended_in, rows_under, seconds_in }
import ./samples { as_listed, standard_stages, standard_yard_with, yard_text }
import ./slowness

fn with_tool(scene: fn()) {
  scenarios.run(
    main,
    autostart: false,
    files: [
      ("pair", "stage coloring 6\npainter Asha 60\npainter Bilal 120\n"),
      ("endless", "stage coloring 2\npainter Asha 9223372036854775807\n"),
      ("wrong", "stage priming 4\npainter Asha fast\n"),
      ("empty", ""),
    ],
    scene,
  )
}

fn refused(exit_code: u8, message: Str) -> CommandResult {
  CommandResult { exit_code, stderr: "paintline: {message}\n" }
}

// --- Options and yards ---

test "uses the standard yard if it isn't given one" with scenarios {
  with_tool(() => {
    expect run_command("--panels 2").stdout.contains("Tried 24 lineups. That's every order")
    expect run_command("--panels 2 --tries 3").stdout.contains("Tried 3 lineups. That isn't every")
  })
}

test "--help lists --absences, and says that it may recommend a shorter lineup" with scenarios {
  with_tool(() => {
    help = run_command("--help").stdout
    expect help.contains("\n  --absences  ")
    expect help.words()
      .list()
      .join(" ")
      .contains("shorter lineup if it's quicker, even with --lineup")
  })
}

test "says what's wrong with the options" with scenarios {
  with_tool(() => {
    expect run_command("pair -l Asha,Zed")
      == refused(2, "--lineup: the yard has no painter named Zed")
    expect run_command("pair -l Asha,Asha") == refused(2, "--lineup: Asha can't be in two places")
    expect run_command("--panels 0") == refused(2, "--panels must be at least 1 (see --help)")
  })
}

test "says what's wrong with a yard" with scenarios {
  with_tool(() => {
    expect run_command("wrong") == refused(1, "line 2: expected a whole number from 1 to 2^63 - 1")
    expect run_command("empty") == refused(1, "the yard has no stages")
    expect run_command("endless")
      == refused(1, "the order could take more seconds than the clock can count")
    expect run_command("missing") == refused(2, "\"missing\": no such file or folder")
  })
}

test "says what's wrong with a crew's training" with scenarios {
  with_tool(() => {
    write_file("broken", "{standard_stages}painter Asha 54\npainter Imran 60 - - 70\n")
    expect run_command("broken")
      == refused(1, "line 6: a painter can't have a `-` between two numbers")

    write_file("short", "{standard_stages}painter Asha 54 54 54 -\npainter Imran 60 80 - -\n")
    expect run_command("short") == refused(1, "nobody is trained for lacquering")
  })
}

// --- Runs that are too large ---

test "a line that's too long for the yard's crew is refused, whoever is in the lineup"
    with scenarios {
  (coloring, steps) = each((26_000_000, "26,000,019"), (2_499_982, "2,500,001"))
  with_tool(() => {
    write_file("yard", standard_yard_with(coloring))
    expect run_command("yard --panels 5 {each("", "--lineup Chandra")}")
      == refused(1, "the line has {steps} steps, and a crew of 4 may have at most 2,500,000")
  })
}

test "an order that's too large for the yard's crew is refused, whoever is in the lineup"
    with scenarios {
  with_tool(() => {
    expect run_command("--panels 2500001 {each("--lineup Asha", "")}") == refused(
      1,
      "--panels: the order has 2,500,001 panels, and a crew of 4 may have at most 2,500,000",
    )
  })
}

test "the clock is checked first, then steps, then panels, and then the lineup" with scenarios {
  with_tool(() => {
    write_file("yard", standard_yard_with(26_000_000))
    expect run_command("yard --panels 1000000000000 --lineup Zed")
      == refused(1, "the order could take more seconds than the clock can count")
    expect run_command("yard --panels 2500001 --lineup Zed")
      == refused(1, "the line has 26,000,019 steps, and a crew of 4 may have at most 2,500,000")
    expect run_command("--panels 2500001 --lineup Zed").stderr.contains("--panels")
    expect run_command("--panels 2500000 --lineup {each("Zed", "Asha,Zed")}")
      == refused(2, "--lineup: the yard has no painter named Zed")
  })
}

test "it's steps that are limited, and not units" with scenarios {
  with_tool(() => {
    write_file("yard", "stage lacquering 90000000 in steps of 30000000\npainter Asha 1")
    expect run_command("yard --panels 1").exit_code == 0
  })
}

// --- Which lineups are tried ---

test "tries only the lineups that it's given, each once" with scenarios {
  with_tool(() => {
    report = run_command("pair --panels 5 -l Bilal -l Asha -l Bilal").stdout
    expect report.contains("Tried 2 lineups.")
    expect report.contains("Recommended: Asha, at 10.000 panels an hour.")
  })
}

test "an unworkable lineup is refused, even after a workable one" with scenarios {
  crew = "painter Asha 54\npainter Bilal 90\npainter Imran 60 - - -\npainter Lata - - 50 50\n"
  with_tool(() => {
    write_file("yard", standard_stages + crew)
    expect run_command("yard --lineup Imran,Asha --lineup Asha,Lata,Bilal,Imran") == refused(
      2,
      "--lineup: Asha,Lata,Bilal,Imran isn't workable: Imran is last, but isn't trained for lacquering",
    )
  })
}

test "if no order of the whole crew is workable, someone can be left out" with scenarios {
  with_tool(() => {
    write_file("yard", "{standard_stages}painter Asha 54\npainter Omar - 30 - -\n")
    expect run_command("yard {each("", "--tries 1")}") == refused(
      1,
      "no order of the whole crew is workable, so try leaving someone out with --lineup",
    )
    expect run_command("yard --lineup Asha").exit_code == 0
  })
}

test "a crew of seven gets 720 tries" with scenarios {
  var text = "stage coloring 2"
  for number in 1..=7 { text.add("\npainter p{number} {number}") }
  with_tool(() => {
    write_file("seven", text)
    expect run_command("seven --panels 1").stdout.contains("Tried 720 lineups. That isn't every")
  })
}

test "the report says that every workable order was tried exactly when it was" (
  sketch: model.Sketch,
) with scenarios {
  shop = sketch.yard()
  count = model.workable_orders(shop, slowness.slowest_first(shop)).size
  tries = each(1, max(1, count - 1), count, count + 1)
  with_tool(() => {
    write_file("drawn", yard_text(shop))
    report = run_command("drawn --panels 1 --tries {tries} --top {count}").stdout
    rows = ranking_rows(report).filter(row => row[0] != "*")
    is_finished = Set.of(rows.map(row => row[1])).size == count
    lines = report.lines()
    expect lines[1].contains("That's every order of the crew") == is_finished
    expect lines[2] == if is_finished { "" } else { "A larger --tries may find a better one." }
  })
}

// --- The recommendation ---

type Pace = Int where 1 <= it <= 6

test "no lineup is quicker in the model than the recommended one" (paces: [[Pace; 2]; 3])
    with scenarios {
  var text = "stage priming 4 in steps of 2\nstage coloring 7\nwalk 1"
  for index, own in paces { text.add("\npainter p{index} {own[0]} {own[1]}") }
  shop = Yard.parse(text)
  timed = [[0, 1, 2], [0, 2, 1], [1, 0, 2], [1, 2, 0], [2, 0, 1], [2, 1, 0]].map(order => {
    (model.finishing_time(shop, order, 8), "p{order[0]},p{order[1]},p{order[2]}")
  })

  with_tool(() => {
    write_file("drawn", text)
    report = run_command("drawn --panels 8").stdout
    (seconds, names) = timed.first_where(((_, order)) => report.contains("Recommended: {order},"))
      else panic("one of them is recommended")
    expect timed.all(((other, _)) => seconds <= other)
    expect report.contains("{names}, at {format.output(8, seconds)} panels an hour.")
    expect report.contains("RECOMMENDED: {names}\n")
  })
}

// Each painter is quick at one stage, and the slowest at the last. So the best order is tried late.
test "the best lineup is found, even if it isn't in the first batch" with scenarios {
  text = """
    stage a 2
    stage b 2
    stage c 2
    stage d 2
    stage e 2
    stage f 2
    painter p0 1 10 10 10 10 10
    painter p1 11 1 11 11 11 11
    painter p2 12 12 1 12 12 12
    painter p3 13 13 13 1 13 13
    painter p4 14 14 14 14 1 14
    painter p5 15 15 15 15 15 1
    """
  shop = Yard.parse(text)
  tried = crew_orders.workable_by_fewest_swaps(shop, 720)
  times = tried.map(lineup => model.finishing_time(shop, lineup, 12))
  best = times.find_min_by(seconds => seconds) else panic("some were tried")
  expect best >= 512

  with_tool(() => {
    write_file("six", text)
    report = run_command("six --panels 12").stdout
    expect report.contains("Tried 720 lineups. That's every order")
    expect report.contains(
      "Recommended: {spelling.names(shop, tried[best])}, at {format.output(12, times[best])} panels"
    )
  })
}

test "the gain is over the slowest lineup in the ranking" (sketch: model.Sketch) with scenarios {
  with_tool(() => {
    write_file("drawn", yard_text(sketch.yard()))
    report = run_command("drawn --panels {sketch.panels} --tries 6 {each("", "--absences")}").stdout
    sentence = report.lines().first_where(line => line.contains("more than the worst")) else return
    times = ranking_rows(report)
      .map(row => seconds_in(row.join(" ")))
      .filter(seconds => seconds > 0)
      .sorted()
    (best, worst) = (times[0], times[times.size - 1])
    expect sentence
      == "That's {format.percent(worst - best, best)} more than the worst in the ranking."
  })
}

// --- Absences ---

// Checks a table of absences against a separate run of its lineup, and one for each row.
fn check_absences(table: Str, lineup: [Str], command: Str) {
  whole = run_command("{command} --lineup={lineup.join(",")}").stdout
  seconds = seconds_in(ranking_rows(whole)[0].join(" "))
  rows = rows_under("{table}\n\n", "without")
  expect rows.map(row => row[0]) == lineup
  for row in rows {
    alone = run_command("{command} --lineup={lineup.filter(name => name != row[0]).join(",")}")
    if alone.exit_code == 0 {
      ranked = ranking_rows(alone.stdout)[0]
      expect row[1..row.size - 1] == ranked[2..ranked.size - 1]
      expect row.last() == format.percent(seconds, seconds_in(ranked.join(" ")))
    } else {
      expect alone.exit_code == 2 and row[1..] == ["not", "workable"]
    }
  }
}

test "--absences answers for the lineup that was asked about, and says all that it changes" (
  sketch: model.Sketch,
) with scenarios {
  shop = sketch.yard()
  with_tool(() => {
    write_file("drawn", yard_text(shop))
    command = "drawn --panels {sketch.panels} --tries 6 --top 20"
    choice = each("", "--lineup {spelling.names(shop, as_listed(shop))}")
    plain = run_command("{command} {choice}").stdout
    report = run_command("{command} {choice} --absences").stdout
    (asked, recommended) = (recommended_in(plain), recommended_in(report))
    (before, after) = (plain.split_text("\n\n").list(), report.split_text("\n\n").list())
    tables = after.filter(paragraph => paragraph.starts_with("If one painter is off"))
    check_absences(tables[0], asked, command)
    if recommended == asked {
      expect tables.size == 1
      expect tables[0].starts_with("If one painter is off, and the others keep their order:\n")
      expect after.filter(paragraph => paragraph != tables[0]) == before
      return
    }

    added = (after[1].lines().size - before[1].lines().size).with_noun(
      "shorter lineup",
      "shorter lineups",
    )
    expect after[0] == "{before[0]}\nThe ranking also has {added}."

    left_out = asked.filter(name => not recommended.has(name))
    expect after[2].lines()[1] == "It leaves out {left_out.join(", ")}."

    expect tables.size == 2 and after[3..5] == tables
    check_absences(tables[1], recommended, command)
    for index, lineup in [asked, recommended] {
      expect tables[index].lines()[0]
        == "If one painter is off from {lineup.join(",")}, and the others keep their order:"
    }
  })
}

test "if the line is quicker with a painter off, that lineup is recommended" with scenarios {
  with_tool(() => {
    write_file("slow", "stage priming 1\nstage coloring 1\npainter Asha 40\npainter Bilal 400\n")
    command = "slow --panels 10 {each("", "--tries 1", "--lineup Bilal,Asha")}"
    expect run_command(command).stdout.contains("Recommended: Bilal,Asha, at 9.783 panels")

    report = run_command("{command} --absences").stdout
    expect ranking_rows(report)[0][..4] == ["1", "Asha", "13m", "20s"]
    expect report.contains("Recommended: Asha, at 45.000 panels an hour.\n")
    expect report.contains("hour.\nIt leaves out Bilal.\n")
    expect rows_under(report, "If one painter is off from Asha,")[1..]
      == [["Asha", "not", "workable"]]
    expect report.contains("RECOMMENDED: Asha\n")
  })
}

test "an absence that's slower than the whole ranking doesn't make the report wrong"
    with scenarios {
  with_tool(() => {
    report = run_command("--absences --top 1").stdout
    expect ranking_rows(report)[2][5] == "2.762"
    expect rows_under(report, "without").any(row => row[4] == "2.514")
    expect report.contains("\nThat's 47.2% more than the worst in the ranking.\n")
  })
}

// --- The close-ups ---

test "the worst lineup is only shown up close if there's more than one" with scenarios {
  with_tool(() => {
    expect run_command("pair -l Bilal -l Asha").stdout.contains("RANKED LAST: Bilal\n")
    expect not run_command("pair -l Bilal").stdout.contains("RANKED LAST")
  })
}

// Steps are from 1 to 625 units long, so that one stage can crowd out the others.
data UnevenStage { steps: Int where 1 <= it <= 5, step_scale: Int where 0 <= it <= 4 }
type UnevenStages = List<UnevenStage> where 1 <= it.size <= 8

test "each stage is either in the chart or named after the key" (stages: UnevenStages)
    with scenarios {
  var text = "painter Asha 1", ends: List<Int> = [0]
  for index, stage in stages {
    step_units = Int(5).pow(stage.step_scale)
    text.add("\nstage s{index} {stage.steps * step_units} in steps of {step_units}")
    ends.push(ends[index] + stage.steps * step_units)
  }

  // A stage is drawn if the middle of one of the 60 columns is in it.
  middles = List.filled_by(60, column => (2 * column + 1) * ends[stages.size])
  var hidden = List<Text>()
  for index, stage in stages {
    if middles.any(middle => 120 * ends[index] <= middle < 120 * ends[index + 1]) { continue }
    step_units = Int(5).pow(stage.step_scale)
    hidden.push(if step_units == 1 { "s{index}" } else { "s{index} (in steps of {step_units})" })
  }

  with_tool(() => {
    write_file("drawn", text)
    lines = run_command("drawn --panels 1").stdout.lines()
    heading = lines.first_where(line => line.trim().starts_with("|")) else panic("it has a chart")
    expect heading.count("|") + hidden.size == stages.size

    key_end = lines.find_where(line => line.contains("[==] is a step")) else panic("it has a key")
    expect lines[key_end + 1]
      == if hidden.is_empty() { "" } else { "Too short to show: {hidden.join(", ")}." }
  })
}
