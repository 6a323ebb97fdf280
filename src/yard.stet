// A yard is the work that a panel needs, and the painters who do it. It's read from text.

// Each painter is a thread, and the runtime starts at most this many.
pub const max_painters = 256

pub type Positive = Int where it >= 1
pub type Seconds = Int where it >= 0

// A stage is done in steps of `step_units` each, and a step can't be interrupted.
pub data Stage { name: Text, units: Positive, step_units: Positive = 1 }
  where units % step_units == 0

pub fn Stage.step_count(self) -> Int { @units / @step_units }

// A pace is the seconds that a unit of work takes. There's one for each stage that the painter is
// trained for, and those follow one another from `first_stage`.
pub data Painter { name: Text, first_stage: Size = 0, paces: List<Positive> } where paces.size >= 1

// The stage after the painter's last.
pub fn Painter.end_stage(self) -> Int { @first_stage + @paces.size }

// Returns none if the painter isn't trained for the stage.
pub fn Painter.pace_for(self, stage: Int) -> Positive? { @paces.get(stage - @first_stage) }

// `walk` is the time that it takes to walk back past one unit of work.
pub data Yard { stages: List<Stage>, painters: List<Painter>, walk: Seconds }
  where stages.size >= 1,
    1 <= painters.size <= max_painters,
    every painter in painters { painter.end_stage() <= stages.size }

pub fn Yard.units(self) -> Int { @stages.sum(stage => Int(stage.units)) }

pub fn Yard.step_count(self) -> Int { @steps_before(@stages.size) }

pub fn Yard.steps_before(self, end: Int) -> Int { @stages[..end].sum(stage => stage.step_count()) }

pub table Problem   | message: LogLine {
  unknown_line      | "expected a line that starts with stage, painter or walk"
  bad_stage         | "expected `stage NAME UNITS` or `stage NAME UNITS in steps of UNITS`"
  bad_painter       | "expected `painter NAME SECONDS`, with one number or one for each stage"
  no_training       | "a painter needs a number for at least one stage"
  broken_training   | "a painter can't have a `-` between two numbers"
  bad_walk          | "expected `walk SECONDS`, with a whole number that's 0 or more"
  bad_number        | "expected a whole number from 1 to 2^63 - 1"
  bad_name          | "a name can't have a comma or a control character"
  uneven_steps      | "the stage's units don't divide into steps of that size"
  same_name         | "there's already a painter of that name"
  second_walk       | "there's already a walk line"
  too_many_painters | "each painter is a thread, and there can be at most 256"
  no_stages         | "the yard has no stages"
  no_painters       | "the yard has no painters"
}

pub data Invalid { problem: Problem, line_number: Int? = none }

pub data NobodyTrained { stage: Text }

// The lines that have been read so far. Painters can come before stages, so their paces are only
// matched to the stages at the end. Until then, `entry_count` is how many numbers and dashes they
// had.
type Draft { stages: List<Stage> = [], painters: List<ListedPainter> = [], walk: Seconds? = none }
data ListedPainter { painter: Painter, entry_count: Int, line_number: Int }

pub fn Yard.parse(text: Str) -> Yard {
  var draft = Draft {}
  for index, line in text.trim_prefix("\u{feff}").lines() {
    line_number = index + 1
    (content, _) = line.cut('#')
    draft.add(content.words().list(), line_number) catch problem {
      fail Invalid { problem, line_number }
    }
  }

  draft.finish()
}

fn Draft.add(edit self, words: [Str], line_number: Int) {
  match words {
    [] => {}
    ["stage", name, units] => @stages.push(parse_stage(name, units, "1"))
    ["stage", name, units, "in", "steps", "of", step_units] =>
      @stages.push(parse_stage(name, units, step_units))
    ["stage", ..] => fail Problem.bad_stage
    ["painter", name, _, ..] => {
      if @painters.any(listed => listed.painter.name == name) { fail Problem.same_name }
      if @painters.size == max_painters { fail Problem.too_many_painters }
      painter = parse_painter(name, words[2..])
      @painters.push(ListedPainter { painter, entry_count: words.size - 2, line_number })
    }
    ["painter", ..] => fail Problem.bad_painter
    ["walk", seconds] => {
      if @walk is not none { fail Problem.second_walk }
      number = seconds.to_int() else fail Problem.bad_walk
      walk = Seconds.of(number) else fail Problem.bad_walk
      @walk = walk
    }
    ["walk", ..] => fail Problem.bad_walk
    else => fail Problem.unknown_line
  }
}

fn Draft.finish(self) -> Yard {
  if @stages.is_empty() { fail Invalid { problem: :no_stages } }
  if @painters.is_empty() { fail Invalid { problem: :no_painters } }
  painters = @painters.map(listed => listed.for_stages(@stages.size))
  for index, stage in @stages {
    if painters.all(painter => painter.pace_for(index) is none) {
      fail NobodyTrained { stage: stage.name }
    }
  }

  Yard { stages: @stages, painters, walk: @walk else 0 }
}

fn ListedPainter.for_stages(self, stage_count: Size) -> Painter {
  if @entry_count == 1 {
    return Painter { name: @painter.name, paces: List.filled(stage_count, @painter.paces[0]) }
  }

  if @entry_count != stage_count {
    fail Invalid { problem: :bad_painter, line_number: @line_number }
  }

  @painter
}

// Each entry is a pace, or `-` for a stage that the painter isn't trained for.
fn parse_painter(name: Str, entries: [Str]) -> Painter {
  first = entries.find_where(entry => entry != "-") else fail Problem.no_training
  last = entries.find_last_where(entry => entry != "-") else fail Problem.no_training
  paces = entries[first..=last].map(entry => {
    if entry == "-" { fail Problem.broken_training }
    parse_positive(entry)
  })

  Painter { name: parse_name(name), first_stage: first, paces }
}

fn parse_stage(name: Str, units_word: Str, step_word: Str) -> Stage {
  units = parse_positive(units_word)
  step_units = parse_positive(step_word)
  if units % step_units != 0 { fail Problem.uneven_steps }
  Stage { name: parse_name(name), units, step_units }
}

// Commas separate the names in a lineup, and names are printed to a terminal.
fn parse_name(word: Str) -> Text {
  if word.chars.any(c => c == ',' or c.is_unsafe_to_print()) { fail Problem.bad_name }
  word
}

fn parse_positive(word: Str) -> Positive {
  number = word.to_int() else fail Problem.bad_number
  Positive.of(number) else fail Problem.bad_number
}
