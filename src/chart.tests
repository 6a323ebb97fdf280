import ./samples { as_listed }
import ./yard { Painter, Stage }

// Ten columns to a unit, and five steps.
const shop = Yard.parse(
  "stage priming 2 in steps of 2\nstage coloring 4\npainter Asha 1\npainter Bilal 1\npainter 李 1"
)

// Two painters' stints, for panels that are handed over at these boundaries, a minute apart.
fn handed_over_at(boundaries: [Int]) -> List<List<Stint>> {
  [
    boundaries.map(to => Stint { from: 0, to, took_at: 0, gave_at: 0 }),
    List.filled_by(boundaries.size, panel => {
      Stint { from: boundaries[panel], to: 5, took_at: 0, gave_at: 60 * (panel + 1) }
    }),
  ]
}

test "shows the first and last panels, with a band for each painter who worked on them" {
  expect handovers(shop, [1, 0], handed_over_at([0, 1, 2, 2, 4]), 3) == """
           |priming            |coloring
    panel  [==================]········································  interval
        1  A▒▒▒▒▒▒▒▒▒▒▒▒▒▒▒▒▒▒▒▒▒▒▒▒▒▒▒▒▒▒▒▒▒▒▒▒▒▒▒▒▒▒▒▒▒▒▒▒▒▒▒▒▒▒▒▒▒▒▒    1m 00s
        2  B░░░░░░░░░░░░░░░░░░░A▒▒▒▒▒▒▒▒▒▒▒▒▒▒▒▒▒▒▒▒▒▒▒▒▒▒▒▒▒▒▒▒▒▒▒▒▒▒▒    1m 00s
        …
        5  B░░░░░░░░░░░░░░░░░░░░░░░░░░░░░░░░░░░░░░░░░░░░░░░░░A▒▒▒▒▒▒▒▒▒    1m 00s

    Output over the order, 1 panel to a bar (█ is 60.000 an hour):
    █████

    """
}

expect not handovers(shop, [1, 0], handed_over_at([0, 1, 2]), 3).contains("…")

test "a wide initial takes two of its band's columns" {
  columns = columns_of(shop)
  expect bands(shop, [2, 0], handed_over_at([1]), 0, columns)
    == "李" + "░".repeat(18) + "A" + "▒".repeat(39)
}

test band_mark {
  "Asha", 1       => "A"
  "7up", 1        => "7"
  "李", 2         => "李"
  "李", 1         => "|"
  "░", 9          => "|"
  "\u{a0}Asha", 9 => "|"
  "\u{301}", 9    => "|"
}

// The first and the fifth painter have the same shade, and here the three between them do nothing.
test "a handover shows between painters who have the same shade and wide initials" {
  five = Yard.parse(
    "stage coloring 4\npainter 王 1\npainter 李 1\npainter 张 1\npainter 刘 1\npainter 陈 1"
  )
  stints: List<List<Stint>> = [(0, 3), (3, 3), (3, 3), (3, 3), (3, 4)].map(((from, to)) => {
    [Stint { from, to, took_at: 0, gave_at: 60 }]
  })

  expect handovers(five, [0, 1, 2, 3, 4], stints, 1)
    .contains("1  王{"░".repeat(43)}陈{"░".repeat(13)}  ")
}

// A painter whose name starts with any character at all, and who does this many units of a panel.
data Hand { initial: Char, units: Int where 0 <= it <= 6 }
type Hands = List<Hand> where 1 <= it.size <= 9

test "every band starts with a mark, and the rest of it is the painter's shade" (hands: Hands) {
  // There's a column for each unit, and the last painter finishes the panel.
  var stints = List<List<Stint>>(), from = 0
  for place, hand in hands {
    to = if place == hands.size - 1 { width } else { from + hand.units }
    stints.push([Stint { from, to, took_at: 0, gave_at: 0 }])
    from = to
  }

  crew = Yard {
    stages: [Stage { name: "coloring", units: width }],
    painters: hands.map(hand => Painter { name: "{hand.initial}x", paces: [1] }),
    walk: 0,
  }

  columns = columns_of(crew)
  row = bands(crew, as_listed(crew), stints, 0, columns)
  var marks = List<Int>(), column = 0
  for c in row.chars {
    if shades.has("{c}") {
      expect stints.find_where(own => column < own[0].to).map(place => shade(place)) == "{c}"
    } else {
      expect unicode.is_printable(c) and not c.is_space()
      marks.push(column)
    }

    column += unicode.char_width(c)
  }

  expect column == width
  expect marks == stints.filter(own => own[0].from < own[0].to).map(own => own[0].from)
}

test "on a long line, a column shows the step that's under its middle" {
  long = Yard.parse("stage coloring 600\npainter a 1")
  expect column_at(long, 0).step == 5 and column_at(long, 59).step == 595
}

test "narrow stages and steps keep to their columns" {
  long = Yard.parse("stage priming 40 in steps of 10\nstage 塗装 40\nstage c 520\npainter a 1")
  columns = columns_of(long)
  expect stage_names(long, columns) == "|pri|塗 |c"
  expect step_marks(long, columns) == "====" + "·".repeat(56)
}

test "a stage that's left out is named, even if one of the same name is drawn" {
  long = Yard.parse(
    "stage a 1 in steps of 1\nstage a 900000\nstage b 2000 in steps of 1000\npainter a 1"
  )
  expect key(long).ends_with("interrupted.\nToo short to show: a, b (in steps of 1000).\n")
}

test "a stage's name is only cut between the characters that a reader sees" {
  narrow = Yard.parse("stage 🇵🇰🇵🇰 2\nstage किताब 2\nstage c 56\npainter a 1")
  expect stage_names(narrow, columns_of(narrow)) == "| | |c"
}

expect output_line([80, 100, 110]).ends_with("(█ is 360.000 an hour):\n▁▄█\n")

test "a long order's bars are runs of panels, and those left over get a bar too" {
  expect output_line(List.filled_by(61, panel => 60 * (panel + 1)))
    == "\nOutput over the order, 2 panels to a bar (█ is 60.000 an hour):\n{"█".repeat(31)}\n"
}

// Panels are delivered in pairs, 10 seconds and then 110 apart, so any two take 2 minutes.
test "a panel that's left over at the end doesn't look like a surge" {
  deliveries =
    List.filled_by(61, panel => 120 * (panel / 2) + if panel % 2 == 0 { 10 } else { 120 })
  expect output_line(deliveries)
    == "\nOutput over the order, 2 panels to a bar (█ is 60.000 an hour):\n{"█".repeat(31)}\n"
}

// The seconds between deliveries, which repeat through the order.
type Interval = Int where 1 <= it <= 1000
type Rhythm = List<Interval> where 1 <= it.size <= 6

test "every bar is the output of as many panels in a row as the caption says" (rhythm: Rhythm) {
  panels = each(1, 59, 60, 61, 119, 120, 121, 122, 200, 203, 301, 359)
  var times: List<Int> = [0]
  for panel in 0..panels { times.push(times[panel] + rhythm[panel % rhythm.size]) }

  [_, caption, bars] = output_line(times[1..]).lines() else panic("it's a caption and a row")
  size = caption.words().filter_map(word => word.to_int())[0]
  spans = List.filled_by(panels - size + 1, from => times[from + size] - times[from])
  peak = spans.first_where(span => caption.contains("█ is {format.output(size, span)} an"))
  expect peak is not none

  // There are just enough bars for the order, and the line's rhythm alone doesn't make them uneven.
  expect bars.char_count() == panels.ceil_div(size) and bars.char_count() <= width
  if size % rhythm.size == 0 { expect bars.chars.all(bar => bar == '█') }
}
