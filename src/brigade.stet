// Runs lineups through an order of panels, with a thread for each painter.
//
// There's no shared clock. A painter's stint on a panel depends only on that panel, from the
// neighbor behind, and on the trail that the neighbor ahead left on the panel before. So each
// thread keeps its own simulated time, and the results don't depend on how threads are scheduled.
// Nor can the line jam, since every wait is for an earlier place or an earlier panel.
part seating

import cores
import ./handshake { Links, Neighbor, Outbox }
import ./lineup { Lineup, is_staffed }
import ./route { Route, is_route_of, starting_point, starting_stage, steps_in }
import ./shift { Place, Shift, is_wired, Stint, Timesheet }
import ./workable { is_workable }
import ./yard { Positive, Yard }

// A painter's thread works in many lineups at once. While it waits for a neighbor in one it gets on
// with another, so it seldom sleeps. Each lineup's trails hold about a time for each step, so a
// long line runs fewer together.
const max_lineups_at_once = 256
const steps_at_once = 1 << 22

// A painter hands in a timesheet after their last panel, and no painter reads one.
port Office {
  hand_in(seat: Int, take timesheet: Timesheet)
}

locked type Tray { timesheet: Timesheet? = none }

Tray is Office {
  fn hand_in(edit self, _seat: Int, take timesheet: Timesheet) {
    claim @timesheet == timesheet

    @timesheet = timesheet
  }
}

// Returns whether every simulated time will fit in an Int. Somebody is always painting or walking,
// so an order can't take longer than all of its painting and walking, done at the slowest pace.
pub fn fits_on_clock(yard: Yard, panels: Positive) -> Bool {
  longest_order(yard, panels) is not none
}

fn longest_order(yard: Yard, panels: Positive) -> Int? {
  var panel_time = 0
  for index, stage in yard.stages {
    slowest = try yard.painters.filter_map(painter => painter.pace_for(index)).max()
    unit_time = try Int(slowest).checked_add(yard.walk)
    panel_time = try panel_time.checked_add(try unit_time.checked_mul(stage.units))
  }

  panel_time.checked_mul(panels)
}

// No thread is started for a run that's larger than this.
pub spec fn is_within_limits(yard: Yard, panels: Int) -> Bool {
  yard.painters.size * steps_in(yard.stages) <= 10_000_000
    and yard.painters.size * panels <= 10_000_000
}

// Returns the most steps that a line may have with this yard's crew, and the most panels that an
// order may. A painter needs memory for each of them.
pub fn size_limit(yard: Yard) -> Int { 10_000_000 / yard.painters.size }

// Returns how many lineups to run together.
fn batch_size(step_count: Positive) -> Int {
  // However long the line is, a lineup gets run. Several only run together if their trails fit.
  claim 1 <= result <= max_lineups_at_once
  claim result == 1 or result * step_count <= steps_at_once

  (steps_at_once / step_count).clamp(1, max_lineups_at_once)
}

// This lineup was run on this order, and its own last painter let go of their last panel then.
spec fn was_timed(yard: Yard, lineup: Lineup, panels: Int, seconds: Int) -> Bool {
  any run_together(in_yard, batch, order_size, _) returned timesheets {
    in_yard == yard and order_size == panels and any index in 0..batch.size {
      batch[index] == lineup
        and timesheets.get(index) is some(own)
        and own.get(lineup.size - 1) is some(last)
        and last.left_at == seconds
    }
  }
}

// Returns how long each lineup takes to deliver the order.
pub fn measure(yard: Yard, lineups: [Lineup], panels: Positive) -> List<Int> {
  require fits_on_clock(yard, panels)
  proved require is_within_limits(yard, panels)
  proved require every lineup in lineups { is_workable(lineup, yard) }

  // Every lineup is run, and gets its own time.
  claim result.size == lineups.size
  claim every index, seconds in result { was_timed(yard, lineups[index], panels, seconds) }

  size = batch_size(yard.step_count())
  var times = List<Int>()
  while times.size < lineups.size {
    batch = lineups[times.size..].first_items(size)
    timesheets = run_together(yard, batch, panels, keeps_stints: false)
    times.append(timesheets.map(own => own[own.size - 1].left_at))
  }

  times
}

// Some call of `measure` gave this lineup this time.
pub spec fn was_measured(lineup: Lineup, seconds: Int) -> Bool {
  any measure(_, batch, _) returned found {
    any index in 0..batch.size { batch[index] == lineup and found.get(index) == seconds }
  }
}

// Returns every stint of a lineup, by place and then by panel.
pub fn trace(yard: Yard, lineup: Lineup, panels: Positive) -> List<List<Stint>> {
  require fits_on_clock(yard, panels)
  proved require is_within_limits(yard, panels)
  proved require is_workable(lineup, yard)

  run_together(yard, [lineup], panels, keeps_stints: true)[0].map(timesheet => timesheet.stints)
}

// Returns the timesheets, by lineup and then by place. Each place in each lineup has a seat number,
// which picks both its tray and the link ahead of it.
fn run_together(
  yard: Yard,
  lineups: [Lineup],
  panels: Positive,
  keeps_stints: Bool,
) -> List<List<Timesheet>> {
  proved require is_within_limits(yard, panels)
  proved require every lineup in lineups { is_workable(lineup, yard) }

  // Each lineup gets the timesheets from its own seats, just as they were collected.
  claim result.size == lineups.size
  claim every index, own in result {
    own.size == lineups[index].size and every position, timesheet in own {
      timesheet.seat == index * yard.painters.size + position
        and any collect returned found { found == timesheet }
    }
  }

  // Every seat has a link to itself, and only the painters use them.
  claim before handshake.new_links(count) { count == lineups.size * yard.painters.size }
  claim never uses Links except [run_painter]

  crew_size = yard.painters.size
  var links = handshake.new_links(lineups.size * crew_size)
  var trays = List.filled_by(lineups.size * crew_size, _ => Tray {})
  with Links = edit links, Office = edit trays {
    cores.each(crew_size, painter => {
      // A thread acts for its own painter, and for nobody else, on just the job that was asked for.
      claim before run_painter(in_yard, acting_for, in_lineups, order_size, with_stints) {
        acting_for == painter
          and in_yard == yard
          and in_lineups == lineups
          and order_size == panels
          and with_stints == keeps_stints
      }

      run_painter(yard, painter, lineups, panels, keeps_stints)
    })
  }

  List.filled_by(lineups.size, index => {
    List.filled_by(lineups[index].size, position => collect(trays, index * crew_size + position))
  })
}

fn collect(trays: [Tray], seat: Int) -> Timesheet {
  claim trays[seat].timesheet == result

  timesheet = trays[seat].timesheet else panic("every seat hands in a timesheet")
  if timesheet.seat != seat { panic("a timesheet goes in its own seat's tray") }
  timesheet
}

// All that one thread does. It can't edit what it's given, so its ports are all that it shares.
// None of them is a clock, and the Office never answers.
fn run_painter(yard: Yard, painter: Int, lineups: [Lineup], panels: Positive, keeps_stints: Bool)
    uses Links, Office, tasks {
  require every lineup in lineups { lineup.size <= yard.painters.size }

  spec seating = Seating { lineups, crew_size: yard.painters.size }

  // A painter only uses the links on either side of their own seats, each from the right end.
  claim before Links.put_trail(link, _) { painter_ahead(seating, link) == painter }
  claim before Links.take_panel(link) { painter_ahead(seating, link) == painter }
  claim before Links.take_trail(link) { painter_behind(seating, link) == painter }
  claim before Links.put_panel(link, _) { painter_behind(seating, link) == painter }

  // Mail is addressed to the painter at the other end, so that's who is woken.
  claim before Outbox.send_trail(_, to, _) { painter_behind(seating, to.link) == to.painter }
  claim before Outbox.send_panel(_, to, _) { painter_ahead(seating, to.link) == to.painter }

  // The thread sets up and runs each shift just as a Rehearsal does, so what's proved there holds
  // here.
  claim before Shift.new(place, start, order_size, _) {
    order_size == panels and is_as_rehearsed(place, start, seating, yard)
  }

  claim before Shift.do_task(_, route, _) {
    yard.painters.get(painter) is some(own) and is_route_of(route, yard, own)
  }

  claim never uses Links except [Shift.do_task]

  // A route is as large as the line, so only a painter who has a place in some lineup gets one.
  claim before Route.new(_, _) {
    any lineup in lineups { lineup.has(painter) }
  }

  // A painter only signs for their own seats, and hands in just what they signed.
  claim before Office.hand_in(seat, timesheet) {
    timesheet.seat == seat
      and painter_at(seating, seat) == painter
      and last Shift.sign_off returned signed
      and timesheet == signed
  }

  if not lineups.any(lineup => lineup.has(painter)) { return }
  route = Route.new(yard, yard.painters[painter])
  crew_size = yard.painters.size
  var shifts = List<Shift>()
  for index, lineup in lineups {
    invariant every shift in shifts { is_place_of(shift.place, painter, seating) }

    position = lineup.find(painter) else continue
    place = Place.new(lineup, position, index * crew_size)
    shifts.push(Shift.new(place, starting_point(yard, lineup, position), panels, keeps_stints))
  }

  handshake.poll_until(painter, crew_size, (edit outbox) => {
    // Each shift goes on until it's over, or has to wait for a neighbor's message.
    for edit shift in shifts {
      while shift.do_task(route, edit outbox) {}
    }

    shifts.all(shift => shift.is_over())
  })

  for shift in take shifts { Office.hand_in(shift.place.seat, shift.sign_off()) }
}
