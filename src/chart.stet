// Draws who painted which part of each panel, and how the output went.
//
// Each row is a panel and runs the length of the line. Shades repeat in a crew of more than four,
// so every band starts with a mark, and that's what shows a handover.
import unicode
import ./format
import ./lineup { Lineup }
import ./shift { Stint, delivered_at }
import ./yard { Positive, Yard }

const width = 60
const shades = ["░", "▒", "▓", "█"]
const levels = ["▁", "▂", "▃", "▄", "▅", "▆", "▇", "█"]

// Says how to read the charts of this yard, and which of its stages they leave out.
pub fn key(yard: Yard) -> Text {
  var text: Text = """
    Each row is a panel, and each band on it is one painter's work, marked with
    their initial. [==] is a step that can't be interrupted.

    """

  columns = columns_of(yard)
  var hidden = List<Text>()
  for index, stage in yard.stages {
    if columns.any(column => column.stage == index) { continue }
    steps: Text = if stage.step_units > 1 { " (in steps of {stage.step_units})" } else { "" }
    hidden.push(stage.name + steps)
  }

  if not hidden.is_empty() { text.add("Too short to show: {hidden.join(", ")}.\n") }
  text
}

pub fn shade(place: Int) -> Str { shades[place % shades.size] }

// A column shows the step that's under its middle.
data Column { stage: Int, step: Int }

// Charts `rows` panels: two thirds from the start of the order, and the rest from its end.
pub fn handovers(yard: Yard, lineup: Lineup, stints: [List<Stint>], rows: Positive) -> Text {
  columns = columns_of(yard)
  deliveries = List.filled_by(stints[0].size, panel => delivered_at(stints, panel))
  var table: List<List<Text>> = [
    ["", stage_names(yard, columns)],
    ["panel", step_marks(yard, columns), "interval"],
  ]

  from_end = rows / 3
  for panel in 0..deliveries.size {
    if panel < rows - from_end or panel >= deliveries.size - from_end {
      interval = format.time(time_for(deliveries, panel, panel + 1))
      table.push(["{panel + 1}", bands(yard, lineup, stints, panel, columns), interval])
    } else if panel == rows - from_end {
      table.push(["…"])
    }
  }

  unicode.format_table(table, [:right, :left, :right]) + output_line(deliveries)
}

fn columns_of(yard: Yard) -> List<Column> { List.filled_by(width, index => column_at(yard, index)) }

fn column_at(yard: Yard, index: Int) -> Column {
  var unit = format.scale(2 * index + 1, 2 * width, yard.units()), steps_before = 0
  for number, stage in yard.stages {
    if unit < stage.units {
      return Column { stage: number, step: steps_before + unit / stage.step_units }
    }

    unit -= stage.units
    steps_before += stage.step_count()
  }

  panic("a column's middle is on the line")
}

// Each name starts where its stage does, and is cut short if the stage is narrow.
fn stage_names(yard: Yard, columns: [Column]) -> Text {
  var line = ""
  for span in columns.chunks_by(column => column.stage) {
    line.add(unicode.fit("|{yard.stages[span[0].stage].name}", span.size, ellipsis: ""))
  }

  line.trim_end()
}

fn step_marks(yard: Yard, columns: [Column]) -> Text {
  var line = ""
  for span in columns.chunks_by(column => column.step) {
    if yard.stages[span[0].stage].step_units == 1 {
      line.add("·".repeat(span.size))
    } else {
      line.add(if span.size == 1 { "=" } else { "[{"=".repeat(span.size - 2)}]" })
    }
  }

  line
}

fn bands(yard: Yard, lineup: Lineup, stints: [List<Stint>], panel: Int, columns: [Column]) -> Text {
  var line = ""
  for place, painter in lineup {
    stint = stints[place][panel]
    length = columns.count(column => stint.from <= column.step < stint.to)
    if length == 0 { continue }

    mark = band_mark(yard.painters[painter].name, length)
    line.add(mark + shade(place).repeat(length - unicode.display_width(mark)))
  }

  line
}

// Returns the painter's initial, or "|" if it isn't a letter or a digit that fits in the band.
fn band_mark(name: Str, length: Int) -> Text {
  initial = name.chars.first() else panic("a name is a word")
  is_legible = unicode.is_letter(initial) or unicode.is_digit(initial)
  if is_legible and 1 <= unicode.char_width(initial) <= length { "{initial}" } else { "|" }
}

// Returns how long the line took to deliver the panels in `from..to`.
fn time_for(deliveries: [Int], from: Int, to: Int) -> Int {
  deliveries[to - 1] - if from == 0 { 0 } else { deliveries[from - 1] }
}

// Splits the order into runs of the same size, and draws each one's output as a bar that stands on
// zero. The last run may overlap the one before, since a shorter one could be just a burst.
fn output_line(deliveries: [Int]) -> Text {
  run_size = deliveries.size.ceil_div(width)
  run_times = List.filled_by(deliveries.size.ceil_div(run_size), run => {
    to = min((run + 1) * run_size, deliveries.size)
    time_for(deliveries, to - run_size, to)
  })

  quickest = run_times.min() else panic("an order has a panel")
  bars = run_times.map(seconds => {
    height = F64(levels.size) * F64(quickest) / F64(seconds)
    levels[height.round().to_int_clamped(1, levels.size) - 1]
  })

  top = format.output(run_size, quickest)
  caption = "Output over the order, {run_size.with_noun("panel", "panels")} to a bar"
  "\n{caption} (█ is {top} an hour):\n{bars.join("")}\n"
}
