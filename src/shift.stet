// One painter's whole day in one lineup. Every panel passes through every painter's hands, in
// order, though it may be taken from them before they've done anything to it.
import ./handshake { Neighbor, Outbox }
import ./route { Route }
import ./stint { Panel, Trail }
import ./yard { Positive }

// One painter had a panel from one boundary to another, between these two times.
pub data Stint { from: Int, to: Int, took_at: Int, gave_at: Int }

// It's signed with the seat that it's from. `stints` is empty unless they were asked for.
pub data Timesheet { seat: Int, left_at: Int = 0, stints: List<Stint> = [] }

// A painter's seat, and the only painters that they can reach from it. The first has nobody behind,
// and the last nobody ahead.
pub data Place { seat: Int, behind: Neighbor?, ahead: Neighbor? }

// A lineup's seats are numbered on from `first_seat`, and a link has the number of the seat behind
// it.
pub fn Place.new(lineup: [Int], position: Int, first_seat: Int) -> Place {
  seat = first_seat + position
  Place {
    seat,
    behind: lineup.get(position - 1).map(behind => Neighbor { painter: behind, link: seat - 1 }),
    ahead: lineup.get(position + 1).map(ahead => Neighbor { painter: ahead, link: seat }),
  }
}

pub type Shift {
  pub readonly place: Place,
  panels_left: Int,
  keeps_stints: Bool,
  last_trail: Trail? = Trail {},  // It's here until the painter walks back for the next panel.
  panel: Panel? = none,
  pub readonly timesheet: Timesheet,
}
  claim @timesheet.seat == @place.seat
  claim every method { @place == old @place }

pub fn Shift.new(place: Place, panels: Positive, keeps_stints: Bool) -> Shift {
  Shift { place, panels_left: panels, keeps_stints, timesheet: Timesheet { seat: place.seat } }
}

pub fn Shift.is_over(self) -> Bool { @panels_left == 0 }

// Works until the shift is over, or the painter has to wait for a neighbor's message.
pub fn Shift.advance(edit self, route: Route, edit outbox: Outbox) {
  while not @is_over() {
    if take @last_trail.take() is some(trail) { @walk_back(trail, route, edit outbox) }
    if @panel is none and @place.behind is some(behind) { @panel = behind.receive_panel() }
    if @panel is none { return }

    var trail_ahead: Trail? = none
    if @place.ahead is some(ahead) { trail_ahead = ahead.receive_trail() else return }
    @work(route, trail_ahead, edit outbox)
  }
}

fn Shift.walk_back(edit self, take trail: Trail, route: Route, edit outbox: Outbox) {
  match @place.behind {
    some(behind) => outbox.send_trail(behind, trail)
    none => @panel = Panel.fetch(route, trail)
  }
}

// Paints the panel in hand, and then hands it over or delivers it.
fn Shift.work(edit self, route: Route, trail_ahead: Trail?, edit outbox: Outbox) {
  var panel = @panel.take() else panic("a painter only works with a panel in hand")
  took_at = panel.ready_at
  trail = panel.paint(route, trail_ahead)
  if @place.ahead is some(ahead) { outbox.send_panel(ahead, panel) }

  if @keeps_stints {
    stint = Stint { from: trail.from, to: trail.to(), took_at, gave_at: trail.turned_at }
    @timesheet.stints.push(stint)
  }

  @timesheet.left_at = trail.turned_at
  @last_trail = trail
  @panels_left -= 1
}
