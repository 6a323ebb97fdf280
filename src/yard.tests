fn refusal(text: Str) -> Invalid? {
  _ = Yard.parse(text) catch Invalid(invalid) { return invalid }
  none
}

test "reads every kind of line, in any order" {
  text = """
    painter Asha 60  # the same pace at every stage
    stage priming 8 in steps of 4

    walk 2
    stage coloring 5
    painter Bilal 30 90
    """

  expect Yard.parse(text) == Yard {
    stages: [
      Stage { name: "priming", units: 8, step_units: 4 },
      Stage { name: "coloring", units: 5 },
    ],
    painters: [
      Painter { name: "Asha", paces: [60, 60] },
      Painter { name: "Bilal", paces: [30, 90] },
    ],
    walk: 2,
  }
}

test "a dash is a stage that the painter isn't trained for" {
  text = "stage a 1\nstage b 1\nstage c 1\npainter x 4 5 -\npainter y - 6 -\npainter z - - 7"
  expect Yard.parse(text).painters == [
    Painter { name: "x", paces: [4, 5] },
    Painter { name: "y", first_stage: 1, paces: [6] },
    Painter { name: "z", first_stage: 2, paces: [7] },
  ]
}

test "a stage that nobody is trained for is named" {
  (paces, stage) = each(("- 1 1", "a"), ("1 1 -", "c"), ("1 - -\npainter y - - 1", "b"))
  expect Yard.parse("stage a 1\nstage b 1\nstage c 1\npainter x {paces}") fails NobodyTrained {
    stage,
  }
}

test "walking back takes no time unless the yard says so" {
  expect Yard.parse("stage a 1\npainter b 1").walk == 0
}

test "a file from Windows is read the same" {
  expect Yard.parse("\u{feff}stage a 1\r\npainter b 1\r\n") == Yard.parse("stage a 1\npainter b 1")
}

test "a wrong line is refused, with its number" {
  (line, problem) = each(
    ("paint Bilal 3", Problem.unknown_line),
    ("stage coloring", Problem.bad_stage),
    ("stage coloring 4 in 2", Problem.bad_stage),
    ("stage coloring 0", Problem.bad_number),
    ("stage coloring 4 in steps of 0", Problem.bad_number),
    ("stage coloring 4 in steps of 3", Problem.uneven_steps),
    ("stage coloring 4 in steps of 8", Problem.uneven_steps),
    ("stage \u{1b}[2J 4", Problem.bad_name),
    ("painter Bilal", Problem.bad_painter),
    ("painter Bilal 1 2", Problem.bad_painter),
    ("painter Bilal 1.5", Problem.bad_number),
    ("painter Bilal -1", Problem.bad_number),
    ("painter Bilal 9223372036854775808", Problem.bad_number),
    ("painter Bilal -", Problem.no_training),
    ("painter Bilal - -", Problem.no_training),
    ("painter Bilal 1 - 1", Problem.broken_training),
    ("painter Bilal 1 -", Problem.bad_painter),
    ("painter Bilal - 1", Problem.bad_painter),
    ("painter Bilal --", Problem.bad_number),
    ("painter Bilal,Jr 1", Problem.bad_name),
    ("painter Asha 1", Problem.same_name),
    ("walk", Problem.bad_walk),
    ("walk 2", Problem.second_walk),
  )

  text = "stage priming 4\npainter Asha 9\nwalk 1\n{line}"
  expect refusal(text) == Invalid { problem, line_number: 4 }
}

expect refusal("walk -1") == Invalid { problem: :bad_walk, line_number: 1 }
expect refusal("walk fast") == Invalid { problem: :bad_walk, line_number: 1 }
expect refusal("") == Invalid { problem: :no_stages }
expect refusal("stage priming 4") == Invalid { problem: :no_painters }

test "there can be 256 painters and no more" {
  var text = "stage priming 4"
  for number in 0..256 { text.add("\npainter p{number} 1") }
  expect Yard.parse(text).painters.size == 256
  expect refusal("{text}\npainter last 1")
    == Invalid { problem: :too_many_painters, line_number: 258 }
}
