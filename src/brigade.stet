// Runs lineups through an order of panels, with a thread for each painter.
//
// There's no shared clock. A painter's stint on a panel depends only on that panel, from the
// neighbor behind, and on the trail that the neighbor ahead left on the panel before. So each
// thread keeps its own simulated time, and the results don't depend on how threads are scheduled.
// Nor can the line jam, since every wait is for an earlier place or an earlier panel.
import cores
import ./handshake { Links, Neighbor }
import ./route { Route }
import ./shift { Place, Shift, Stint, Timesheet }
import ./yard { Positive, Yard }

// A painter's thread works in many lineups at once. While it waits for a neighbor in one it gets on
// with another, so it seldom sleeps. Each lineup's trails hold about a time for each step, so a
// long line runs fewer together.
const max_lineups_at_once = 256
const steps_at_once = 1 << 22

// Indexes into the yard's painters, from the one who starts panels to the one who finishes them.
pub type Lineup = List<Int> where it.size >= 1

// Everybody in a lineup is one of the crew, and has one place. Otherwise some place would have no
// thread, and the line would jam.
pub spec fn is_staffed(lineup: [Int], crew_size: Int) -> Bool {
  every place, painter in lineup {
    0 <= painter < crew_size and every earlier in 0..place { lineup[earlier] != painter }
  }
}

// A painter hands in a timesheet after their last panel, and no painter reads one.
port Office {
  hand_in(seat: Int, take timesheet: Timesheet)
}

locked type Tray { timesheet: Timesheet = Timesheet {} }

Tray is Office {
  fn hand_in(edit self, _seat: Int, take timesheet: Timesheet) { @timesheet = timesheet }
}

// Returns whether every simulated time will fit in an Int. Somebody is always painting or walking,
// so an order can't take longer than all of its painting and walking, done at the slowest pace.
pub fn fits_on_clock(yard: Yard, panels: Positive) -> Bool {
  longest_order(yard, panels) is not none
}

fn longest_order(yard: Yard, panels: Positive) -> Int? {
  var panel_time = 0
  for index, stage in yard.stages {
    slowest = try yard.painters.map(painter => Int(painter.paces[index])).max()
    unit_time = try slowest.checked_add(yard.walk)
    panel_time = try panel_time.checked_add(try unit_time.checked_mul(stage.units))
  }

  panel_time.checked_mul(panels)
}

// Returns how many lineups to run together.
fn batch_size(step_count: Positive) -> Int {
  // However long the line is, a lineup gets run. Several only run together if their trails fit.
  claim 1 <= result <= max_lineups_at_once
  claim result == 1 or result * step_count <= steps_at_once

  (steps_at_once / step_count).clamp(1, max_lineups_at_once)
}

// Returns how long each lineup takes to deliver the order.
pub fn measure(yard: Yard, lineups: [Lineup], panels: Positive) -> List<Int> {
  require fits_on_clock(yard, panels)
  proved require every lineup in lineups { is_staffed(lineup, yard.painters.size) }

  var times = List<Int>()
  for batch in lineups.chunks(batch_size(yard.step_count())) {
    for timesheets in run_together(yard, batch, panels, keeps_stints: false) {
      times.push(timesheets[timesheets.size - 1].left_at)
    }
  }

  times
}

// Returns every stint of a lineup, by place and then by panel.
pub fn trace(yard: Yard, lineup: Lineup, panels: Positive) -> List<List<Stint>> {
  require fits_on_clock(yard, panels)
  proved require is_staffed(lineup, yard.painters.size)

  run_together(yard, [lineup], panels, keeps_stints: true)[0].map(timesheet => timesheet.stints)
}

// Returns the timesheets, by lineup and then by place. Each place in each lineup has a seat number,
// which picks both its tray and the link ahead of it.
fn run_together(
  yard: Yard,
  lineups: [Lineup],
  panels: Positive,
  keeps_stints: Bool,
) -> List<List<Timesheet>> {
  proved require every lineup in lineups { is_staffed(lineup, yard.painters.size) }

  crew_size = yard.painters.size
  var links = handshake.new_links(lineups.size * crew_size)
  var trays = List.filled_by(lineups.size * crew_size, _ => Tray {})
  with Links = edit links, Office = edit trays {
    cores.each(crew_size, painter => run_painter(yard, painter, lineups, panels, keeps_stints))
  }

  List.filled_by(lineups.size, index => {
    trays[index * crew_size..][..lineups[index].size].map(tray => tray.timesheet)
  })
}

// All that one thread does.
fn run_painter(yard: Yard, painter: Int, lineups: [Lineup], panels: Positive, keeps_stints: Bool) {
  crew_size = yard.painters.size
  var shifts = List<(Int, Shift)>()
  for index, lineup in lineups {
    position = lineup.find(painter) else continue
    seat = index * crew_size + position
    place = Place {
      behind: lineup.get(position - 1).map(behind => Neighbor { painter: behind, link: seat - 1 }),
      ahead: lineup.get(position + 1).map(ahead => Neighbor { painter: ahead, link: seat }),
    }

    shifts.push((seat, Shift.new(place, panels, keeps_stints)))
  }

  route = Route.new(yard, yard.painters[painter])
  handshake.poll_until(painter, crew_size, (edit outbox) => {
    for edit seated in shifts { seated.1.advance(route, edit outbox) }
    shifts.all(((_, shift)) => shift.is_over())
  })

  for (seat, shift) in take shifts { Office.hand_in(seat, shift.timesheet) }
}
