// Runs lineups through an order of panels, with a thread for each painter.
//
// There's no shared clock. A painter's stint on a panel depends only on that panel, from the
// neighbor behind, and on the trail that the neighbor ahead left on the panel before. So each
// thread keeps its own simulated time, and the results don't depend on how threads are scheduled.
// Nor can the line jam, since every wait is for an earlier place or an earlier panel.
import cores
import ./handshake { Links }
import ./stint { Panel, Route, Trail }
import ./yard { Positive, Yard }

// Indexes into the yard's painters, from the one who starts panels to the one who finishes them.
pub type Lineup = List<Int> where it.size >= 1

// One painter had a panel from one boundary to another, between these two times.
pub data Stint { from: Int, to: Int, took_at: Int, gave_at: Int }

// One painter's place in one lineup, as the links that they may use.
data Place { behind: Int?, ahead: Int? }

// A painter hands in a timesheet after their last panel, and no painter reads one.
port Office {
  hand_in(seat: Int, take stints: List<Stint>)
}

locked type Timesheet { stints: List<Stint> = [] }

Timesheet is Office {
  fn hand_in(edit self, _seat: Int, take stints: List<Stint>) { @stints = stints }
}

// Returns every stint of a lineup, by place and then by panel.
pub fn trace(yard: Yard, lineup: Lineup, panels: Positive) -> List<List<Stint>> {
  var links = handshake.new_links(lineup.size)
  var timesheets = List.filled_by(lineup.size, _ => Timesheet {})
  with Links = edit links, Office = edit timesheets {
    cores.each(lineup.size, seat => {
      route = Route.new(yard, yard.painters[lineup[seat]])
      place = Place {
        behind: if seat > 0 { seat - 1 } else { none },
        ahead: if seat < lineup.size - 1 { seat } else { none },
      }

      Office.hand_in(seat, work_order(route, place, panels))
    })
  }

  timesheets.map(timesheet => timesheet.stints)
}

// One painter's whole day. Every panel passes through every painter's hands, in order, though it
// may be taken from them before they've done anything to it.
fn work_order(route: Route, place: Place, panels: Positive) -> List<Stint> {
  var stints = List<Stint>(), trail = Trail {}
  for _ in 0..panels {
    var panel = if place.behind is some(link) {
      handshake.take_over(link, trail)
    } else {
      Panel.fetch(route, trail)
    }

    took_at = panel.ready_at
    trail = if place.ahead is some(link) {
      handshake.hand_over(link, panel, (edit held, ahead) => held.paint(route, ahead))
    } else {
      panel.paint(route, none)
    }

    stints.push(Stint { from: trail.from, to: trail.to(), took_at, gave_at: trail.turned_at })
  }

  stints
}
