// Runs one lineup's shifts a task at a time, in any order, and keeps a log of every stint.
//
// The command never calls this. A proof can't follow threads, so the claims about a whole order are
// made here, of the same Shifts that the threads run. Only the links are stand-ins.
import ./brigade { Lineup }
import ./handshake { Links, Outbox }
import ./route { Route }
import ./shift { Place, Shift }
import ./stint { Panel, Trail }
import ./yard { Positive, Yard }

// One painter's turn with one panel.
pub data Turn { took_at: Int, trail: Trail }

// It does what a Link claims to do, but has no lock.
type Slot { trail: Trail? = none, panel: Panel? = none }
type Slots { first_link: Int, slots: List<Slot> }

Slots is Links {
  fn put_trail(edit self, link: Int, take trail: Trail) { @slots[link - @first_link].trail = trail }

  fn take_trail(edit self, link: Int) -> Trail? { @slots[link - @first_link].trail.take() }

  fn put_panel(edit self, link: Int, take panel: Panel) { @slots[link - @first_link].panel = panel }

  fn take_panel(edit self, link: Int) -> Panel? { @slots[link - @first_link].panel.take() }
}

// The lists go by position in the lineup, and the log then goes by panel.
pub type Rehearsal {
  pub readonly lineup: Lineup,
  pub readonly panels: Positive,
  pub readonly routes: List<Route>,
  pub readonly shifts: List<Shift>,
  pub readonly log: List<List<Turn>>,
  links: Slots,
  outbox: Outbox,
}

pub fn Rehearsal.new(
  yard: Yard,
  lineup: Lineup,
  panels: Positive,
  keeps_stints: Bool,
  first_seat: Int,
) -> Rehearsal {
  Rehearsal {
    lineup,
    panels,
    routes: lineup.map(painter => Route.new(yard, yard.painters[painter])),
    shifts: List.filled_by(
      lineup.size,
      position => Shift.new(Place.new(lineup, position, first_seat), panels, keeps_stints),
    ),
    log: List.filled(lineup.size, []),
    links: Slots { first_link: first_seat, slots: List.filled_by(lineup.size - 1, _ => Slot {}) },
    outbox: Outbox.new(yard.painters.size),
  }
}

// Has one painter do their next task. Returns false if they can't.
pub fn Rehearsal.call_on(edit self, position: Size) -> Bool {
  require position < @shifts.size

  edit shift = @shifts[position]
  took_at = if shift.task is :paint(panel) { panel.ready_at } else { 0 }
  has_moved = with Links = edit @links { shift.do_task(@routes[position], edit @outbox) }
  if shift.task is :hand_over(_, trail) { @log[position].push(Turn { took_at, trail }) }
  has_moved
}
