// Runs lineups through an order of panels, with a thread for each painter.
//
// There's no shared clock. A painter's stint on a panel depends only on that panel, from the
// neighbor behind, and on the trail that the neighbor ahead left on the panel before. So each
// thread keeps its own simulated time, and the results don't depend on how threads are scheduled.
// Nor can the line jam, since every wait is for an earlier place or an earlier panel.
import cores
import tasks
import ./handshake { Links }
import ./stint { Panel, Route, Trail }
import ./yard { Positive, Yard }

// A painter's thread works in this many lineups at once, as tasks. While it waits for a neighbor in
// one it gets on with another, so it seldom sleeps. With more painters than cores, that makes a
// handshake over ten times as quick.
const lineups_at_once = 128

// Indexes into the yard's painters, from the one who starts panels to the one who finishes them.
pub type Lineup = List<Int> where it.size >= 1

// One painter had a panel from one boundary to another, between these two times.
pub data Stint { from: Int, to: Int, took_at: Int, gave_at: Int }

// One painter's place in one lineup, as the links that they may use.
data Place { behind: Int?, ahead: Int? }

// `stints` is empty unless they were asked for.
data Timesheet { left_at: Int = 0, stints: List<Stint> = [] }

// A painter hands in a timesheet after their last panel, and no painter reads one.
port Office {
  hand_in(seat: Int, take timesheet: Timesheet)
}

locked type Tray { timesheet: Timesheet = Timesheet {} }

Tray is Office {
  fn hand_in(edit self, _seat: Int, take timesheet: Timesheet) { @timesheet = timesheet }
}

// Returns whether every simulated time will fit in an Int. Somebody is always painting or walking,
// so an order can't take longer than all of its painting and walking, done at the slowest pace.
pub fn fits_on_clock(yard: Yard, panels: Positive) -> Bool {
  longest_order(yard, panels) is not none
}

fn longest_order(yard: Yard, panels: Positive) -> Int? {
  var panel_time = 0
  for index, stage in yard.stages {
    slowest = try yard.painters.map(painter => Int(painter.paces[index])).max()
    unit_time = try slowest.checked_add(yard.walk)
    panel_time = try panel_time.checked_add(try unit_time.checked_mul(stage.units))
  }

  panel_time.checked_mul(panels)
}

// Returns how long each lineup takes to deliver the order.
pub fn measure(yard: Yard, lineups: [Lineup], panels: Positive) -> List<Int> {
  var times = List<Int>()
  for batch in lineups.chunks(lineups_at_once) {
    for timesheets in run_together(yard, batch, panels, keeps_stints: false) {
      times.push(timesheets[timesheets.size - 1].left_at)
    }
  }

  times
}

// Returns every stint of a lineup, by place and then by panel.
pub fn trace(yard: Yard, lineup: Lineup, panels: Positive) -> List<List<Stint>> {
  run_together(yard, [lineup], panels, keeps_stints: true)[0].map(timesheet => timesheet.stints)
}

// Returns the timesheets, by lineup and then by place. Each place in each lineup has a seat number,
// which picks both its tray and the link ahead of it.
fn run_together(
  yard: Yard,
  lineups: [Lineup],
  panels: Positive,
  keeps_stints: Bool,
) -> List<List<Timesheet>> {
  require fits_on_clock(yard, panels)

  crew_size = yard.painters.size
  var links = handshake.new_links(lineups.size * crew_size)
  var trays = List.filled_by(lineups.size * crew_size, _ => Tray {})
  with Links = edit links, Office = edit trays {
    cores.each(crew_size, painter => {
      route = Route.new(yard, yard.painters[painter])
      tasks.each_index(lineups.size, index => {
        position = lineups[index].find(painter) else return
        seat = index * crew_size + position
        place = Place {
          behind: if position > 0 { seat - 1 } else { none },
          ahead: if position < lineups[index].size - 1 { seat } else { none },
        }

        Office.hand_in(seat, work_order(route, place, panels, keeps_stints))
      })
    })
  }

  List.filled_by(lineups.size, index => {
    trays[index * crew_size..][..lineups[index].size].map(tray => tray.timesheet)
  })
}

// One painter's whole day. Every panel passes through every painter's hands, in order, though it
// may be taken from them before they've done anything to it.
fn work_order(route: Route, place: Place, panels: Positive, keeps_stints: Bool) -> Timesheet {
  var stints = List<Stint>(), trail = Trail {}
  for _ in 0..panels {
    var panel = if place.behind is some(link) {
      handshake.take_over(link, trail)
    } else {
      Panel.fetch(route, trail)
    }

    took_at = panel.ready_at
    trail = if place.ahead is some(link) {
      handshake.hand_over(link, panel, (edit held, ahead) => held.paint(route, ahead))
    } else {
      panel.paint(route, none)
    }

    if keeps_stints {
      stints.push(Stint { from: trail.from, to: trail.to(), took_at, gave_at: trail.turned_at })
    }
  }

  Timesheet { left_at: trail.turned_at, stints }
}
