// Yards and lineups that the tests of several modules use.
import ./lineup { Lineup }
import ./yard { Positive, Stage, Yard }

// The whole crew, in the order that the yard lists them.
pub fn as_listed(shop: Yard) -> Lineup { List.filled_by(shop.painters.size, index => index) }

const standard_file: Str = embed "../yards/standard.txt"
const standard_yard = Yard.parse(standard_file)

// The standard yard's four stages, a line for each, for a test to add its own crew to.
pub const standard_stages = stage_lines(standard_yard.stages)

// The file of a yard that's like the standard one, but has this many units of coloring.
pub fn standard_yard_with(coloring: Positive) -> Text {
  var shop = copy standard_yard
  edit stage =
    shop.stages.first_where(stage => stage.name == "coloring") else panic("it has coloring")
  stage = Stage { ..stage, units: coloring }
  yard_text(shop)
}

// The file that would be read as this yard.
pub fn yard_text(shop: Yard) -> Text {
  var text = stage_lines(shop.stages)
  for painter in shop.painters {
    text.add("painter {painter.name}")
    for stage in 0..shop.stages.size {
      text.add(if painter.pace_for(stage) is some(pace) { " {pace}" } else { " -" })
    }

    text.add("\n")
  }

  text + "walk {shop.walk}\n"
}

fn stage_lines(stages: [Stage]) -> Text {
  stages.map(stage => "stage {stage.name} {stage.units} in steps of {stage.step_units}\n").join("")
}
