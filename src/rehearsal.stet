// Runs one lineup's shifts a task at a time, in any order, and keeps a log of every stint.
//
// The command never calls this. A proof can't follow threads, so the claims about a whole order are
// made here, of the same Shifts that the threads run. Only the links are stand-ins.
import ./handshake { Links, Outbox }
import ./lineup { Lineup }
import ./order { Turn, every_panel_can_be_taken_on, is_found, joins_up, trail_before }
import ./proofs/lineup_routes {
  can_work, workable_routes_can_work, day_start, one_yard_is_one_line, share_a_line,
}
import ./route { Route, is_route_of, starting_point }
import ./shift { Place, Shift, is_wired }
import ./stint { Panel, Trail, can_take_on }
import ./workable { is_workable }
import ./yard { Positive, Yard }

// It does what a Link claims to do, but has no lock.
type Slot { trail: Trail? = none, panel: Panel? = none }
type Slots { first_link: Int, slots: List<Slot> }

Slots is Links {
  fn put_trail(edit self, link: Int, take trail: Trail) { @slots[link - @first_link].trail = trail }

  fn take_trail(edit self, link: Int) -> Trail? { @slots[link - @first_link].trail.take() }

  fn put_panel(edit self, link: Int, take panel: Panel) { @slots[link - @first_link].panel = panel }

  fn take_panel(edit self, link: Int) -> Panel? { @slots[link - @first_link].panel.take() }
}

spec fn panels_taken(shift: Shift, turns: [Turn]) -> Int {
  if shift.task is :paint(_) { turns.size + 1 } else { turns.size }
}

spec fn panels_given(shift: Shift, turns: [Turn]) -> Int {
  if shift.task is :hand_over(_, _) { turns.size - 1 } else { turns.size }
}

spec fn trails_sent(shift: Shift, turns: [Turn]) -> Int {
  if shift.task is :take_over | :paint(_) { turns.size + 1 } else { turns.size }
}

spec fn is_left_by(panel: Panel, trail: Trail) -> Bool {
  panel.steps_done == trail.to() and panel.ready_at == trail.turned_at
}

// What a painter has in hand is what the log says that they should.
spec fn follows_log(
  shift: Shift,
  log: [List<Turn>],
  routes: [Route],
  position: Int,
  panels: Int,
) -> Bool {
  require 0 <= position < log.size, routes.size == log.size

  turns = log[position]
  last = trail_before(turns, day_start(routes, position), turns.size)
  shift.panels_left == panels - panels_given(shift, turns) and match shift.task {
    :walk_back(trail) => shift.panels_left >= 0 and trail == last
    :take_over => shift.panels_left >= 1 and position >= 1
    :paint(panel) => shift.panels_left >= 1
      and is_found(log, routes, position, turns.size, panel.steps_done, panel.ready_at)
    :hand_over(panel, trail) =>
      shift.panels_left >= 1 and turns.size >= 1 and trail == last and is_left_by(panel, trail)
  }
}

// A link holds the message that has been sent and not yet taken, so none is lost or comes twice.
spec fn is_between(
  slot: Slot,
  behind: Shift,
  ahead: Shift,
  turns_behind: [Turn],
  turns_ahead: [Turn],
  start_ahead: Size,
) -> Bool {
  has_trail = match slot.trail {
    some(trail) => trails_sent(ahead, turns_ahead) == turns_behind.size + 1
      and trail == trail_before(turns_ahead, start_ahead, turns_behind.size)
    none => trails_sent(ahead, turns_ahead) == turns_behind.size
  }

  given = panels_given(behind, turns_behind)
  has_trail and match slot.panel {
    some(panel) => given == panels_taken(ahead, turns_ahead) + 1
      and turns_behind.get(given - 1) is some(turn)
      and is_left_by(panel, turn.trail)
    none => given == panels_taken(ahead, turns_ahead)
  }
}

// What a painter hands in is what they did.
spec fn is_honest(shift: Shift, turns: [Turn]) -> Bool {
  stints = shift.timesheet.stints
  shift.timesheet.left_at == (turns.last()?.trail.turned_at else 0)
    and stints.size == (if shift.keeps_stints { turns.size } else { 0 })
    and every panel, stint in stints {
      Turn { took_at, trail } = turns[panel]
      stint.from == trail.from
        and stint.to == trail.to()
        and stint.took_at == took_at
        and stint.gave_at == trail.turned_at
    }
}

// The lists go by position in the lineup, and the log then goes by panel.
pub type Rehearsal {
  pub readonly lineup: Lineup,
  pub readonly panels: Positive,
  pub readonly routes: List<Route>,
  pub readonly shifts: List<Shift>,
  pub readonly log: List<List<Turn>>,
  links: Slots,
  outbox: Outbox,
}
  claim @routes.size == @shifts.size == @log.size == @links.slots.size + 1
  // In whatever order the tasks are done, the stints join up, and the timesheets say what they
  // were.
  claim joins_up(@log, @routes) and share_a_line(@routes) and can_work(@routes)
  claim every position, shift in @shifts { is_honest(shift, @log[position]) }
  // These say why.
  claim every position, shift in @shifts {
    is_wired(shift.place, position, @shifts.size, @links.first_link)
  }
  claim every position, shift in @shifts { follows_log(shift, @log, @routes, position, @panels) }
  claim every link, slot in @links.slots {
    is_between(
      slot,
      @shifts[link],
      @shifts[link + 1],
      @log[link],
      @log[link + 1],
      day_start(@routes, link + 1),
    )
  }

pub fn Rehearsal.new(
  yard: Yard,
  lineup: Lineup,
  panels: Positive,
  keeps_stints: Bool,
  first_seat: Int,
) -> Rehearsal {
  proved require is_workable(lineup, yard)

  claim result.panels == panels and result.routes.size == lineup.size
  claim every position, route in result.routes {
    is_route_of(route, yard, yard.painters[lineup[position]])
  }

  routes = lineup.map(painter => Route.new(yard, yard.painters[painter]))
  proof one_yard_is_one_line(yard, lineup, routes)
  proof workable_routes_can_work(yard, lineup, routes)
  Rehearsal {
    lineup,
    panels,
    routes,
    shifts: List.filled_by(lineup.size, position => {
      place = Place.new(lineup, position, first_seat)
      Shift.new(place, starting_point(yard, lineup, position), panels, keeps_stints)
    }),
    log: List.filled(lineup.size, []),
    links: Slots { first_link: first_seat, slots: List.filled_by(lineup.size - 1, _ => Slot {}) },
    outbox: Outbox.new(yard.painters.size),
  }
}

// Whether a painter has a task to do, and any message that it needs.
spec fn Rehearsal.can_move(self, position: Int) -> Bool {
  shift = @shifts.get(position) else return false
  shift.panels_left > 0 and match shift.task {
    :take_over => @links.slots.get(position - 1) is some(slot) and slot.panel is not none
    :paint(_) => if @links.slots.get(position) is some(slot) {
      slot.trail is not none
    } else {
      true
    }
    :walk_back(_) | :hand_over(_, _) => true
  }
}

spec fn tasks_left(shift: Shift) -> Int {
  4 * shift.panels_left - match shift.task {
    :walk_back(_) => 0
    :take_over => 1
    :paint(_) => 2
    :hand_over(_, _) => 3
  }
}

// Has one painter do their next task. Returns false if they can't.
pub fn Rehearsal.call_on(edit self, position: Size) -> Bool {
  require position < @shifts.size

  claim @routes == old @routes and @panels == old @panels

  // A painter who can move does, and nobody can move forever.
  claim result == (old self).can_move(position)
  claim if result {
    0 <= tasks_left(@shifts[position]) < tasks_left((old @shifts)[position])
  }

  claim every other, shift in @shifts {
    other == position and result or tasks_left(shift) == tasks_left((old @shifts)[other])
  }

  edit shift = @shifts[position]
  took_at = if shift.task is :paint(panel) { panel.ready_at } else { 0 }
  has_moved = with Links = edit @links { shift.do_task(@routes[position], edit @outbox) }
  if shift.task is :hand_over(_, trail) { @log[position].push(Turn { took_at, trail }) }
  has_moved
}

// Rule 8 in NOTES.md: nor does the day end in a panic because somebody has a panel that they can't
// take on.
pub proof fn nobody_is_stranded(rehearsal: Rehearsal, position: Int) {
  require rehearsal.can_move(position)

  claim if rehearsal.shifts[position].task is :paint(panel) {
    ahead = rehearsal.links.slots.get(position)?.trail
    can_take_on(panel.steps_done, rehearsal.routes[position], ahead)
  }

  if rehearsal.shifts[position].task is :paint(panel) {
    every_panel_can_be_taken_on(
      rehearsal.log, rehearsal.routes, position, panel.steps_done, panel.ready_at,
    )
  }
}

spec fn Rehearsal.is_still(self) -> Bool {
  every position in 0..@shifts.size { not @can_move(position) }
}

// Rule 5 in NOTES.md: the line never jams. If nobody can move, everybody has had every panel and
// gone home.
pub proof fn never_jams(rehearsal: Rehearsal, position: Int) {
  require rehearsal.is_still(), 0 <= position < rehearsal.shifts.size
  decreases position

  claim rehearsal.shifts[position].panels_left == 0
    and rehearsal.log[position].size == rehearsal.panels

  nobody_holds_a_panel(rehearsal, position)
  if position > 0 { never_jams(rehearsal, position - 1) }
}

// Whoever is stuck with a panel is waiting for somebody else who is, and the last painter never is.
proof fn nobody_holds_a_panel(rehearsal: Rehearsal, position: Int) {
  require rehearsal.is_still(), 0 <= position < rehearsal.shifts.size
  decreases rehearsal.shifts.size - position

  claim rehearsal.shifts[position].task is not :paint(_)

  if position < rehearsal.shifts.size - 1 { nobody_holds_a_panel(rehearsal, position + 1) }
}
