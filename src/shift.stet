// One painter's whole day in one lineup. Every panel passes through every painter's hands, in
// order, though it may be taken from them before they've done anything to it.
import ./handshake { Links, Neighbor, Outbox }
import ./route { Route }
import ./stint { Panel, Trail }
import ./yard { Positive }

// One painter had a panel from one boundary to another, between these two times.
pub data Stint { from: Int, to: Int, took_at: Int, gave_at: Int }

// Returns when the last painter let go of a panel. A lineup's stints go by place and then by panel.
pub fn delivered_at(stints: [List<Stint>], panel: Int) -> Int {
  stints[stints.size - 1][panel].gave_at
}

// It's signed with the seat that it's from. `stints` is empty unless they were asked for.
pub data Timesheet { seat: Int, left_at: Int = 0, stints: List<Stint> = [] }

// A painter's seat, and the only painters that they can reach from it. The first has nobody behind,
// and the last nobody ahead.
pub data Place { seat: Int, behind: Neighbor?, ahead: Neighbor? }

// A place has the link on each side where it has a neighbor, and no other.
pub spec fn is_wired(place: Place, position: Int, size: Int, first_link: Int) -> Bool {
  place.behind?.link == (if position > 0 { some(first_link + position - 1) } else { none })
    and place.ahead?.link == (if position < size - 1 { some(first_link + position) } else { none })
}

// A lineup's seats are numbered on from `first_seat`, and a link has the number of the seat behind
// it.
pub fn Place.new(lineup: [Int], position: Int, first_seat: Int) -> Place {
  seat = first_seat + position
  Place {
    seat,
    behind: lineup.get(position - 1).map(behind => Neighbor { painter: behind, link: seat - 1 }),
    ahead: lineup.get(position + 1).map(ahead => Neighbor { painter: ahead, link: seat }),
  }
}

// What a painter does next. They go through these in order for each panel.
pub type Task =
  | walk_back(Trail)  // from the end of this trail
  | take_over         // when the painter behind has answered
  | paint(Panel)      // when the painter ahead has said where they went
  | hand_over(Panel, Trail)

pub type Shift {
  pub readonly place: Place,
  pub readonly panels_left: Int,
  pub readonly keeps_stints: Bool,
  pub readonly task: Task,
  pub readonly timesheet: Timesheet,
}
  claim @timesheet.seat == @place.seat
  claim every method { @place == old @place }

// The painter's day begins at boundary `start`.
pub fn Shift.new(place: Place, start: Size, panels: Positive, keeps_stints: Bool) -> Shift {
  task: Task = :walk_back(Trail.standing_at(start))
  Shift {
    place,
    panels_left: panels,
    keeps_stints,
    task,
    timesheet: Timesheet { seat: place.seat },
  }
}

pub fn Shift.is_over(self) -> Bool { @panels_left == 0 }

pub fn Shift.sign_off(take self) -> Timesheet {
  require @is_over()

  claim result == old @timesheet

  @timesheet
}

// Returns false if the shift is over, or the task has to wait for a message.
pub inline fn Shift.do_task(edit self, route: Route, edit outbox: Outbox) -> Bool {
  // A task uses a link once at most, so however the threads overlap, they might as well have done
  // their tasks one at a time.
  claim Links.put_trail.calls.size
      + Links.take_trail.calls.size
      + Links.put_panel.calls.size
      + Links.take_panel.calls.size
    <= 1

  if @is_over() { return false }
  var trail_ahead: Trail? = none
  if @task is :paint(_) and @place.ahead is some(ahead) {
    trail_ahead = ahead.receive_trail() else return false
  }

  match take replace(edit @task, :take_over) {
    :walk_back(trail) => match @place.behind {
      some(behind) => outbox.send_trail(behind, trail)
      none => @task = :paint(Panel.fetch(route, trail))
    }
    :take_over => {
      behind = @place.behind else panic("the first painter fetches their own panels")
      panel = behind.receive_panel() else return false
      @task = :paint(panel)
    }
    :paint(panel) => @paint(panel, route, trail_ahead)
    :hand_over(panel, trail) => {
      if @place.ahead is some(ahead) { outbox.send_panel(ahead, panel) }
      @task = :walk_back(trail)
      @panels_left -= 1
    }
  }

  true
}

fn Shift.paint(edit self, take panel: Panel, route: Route, trail_ahead: Trail?) {
  took_at = panel.ready_at
  trail = panel.paint(route, trail_ahead)
  if @keeps_stints {
    stint = Stint { from: trail.from, to: trail.to(), took_at, gave_at: trail.turned_at }
    @timesheet.stints.push(stint)
  }

  @timesheet.left_at = trail.turned_at
  @task = :hand_over(panel, trail)
}
