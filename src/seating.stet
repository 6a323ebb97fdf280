// Who sits where when lineups run together, and which link is whose. Only claims use these terms.
part of brigade

// Each lineup has `crew_size` seats, and its painters take the first of them.
spec data Seating { lineups: [Lineup], crew_size: Int }

// Who has a seat, if anybody does.
spec fn painter_at(seating: Seating, seat: Int) -> Int? {
  if seat < 0 or seating.crew_size < 1 { return none }
  lineup = try seating.lineups.get(seat / seating.crew_size)
  lineup.get(seat % seating.crew_size)
}

// A link is only in use if it's between two seats of one lineup, and both are taken.
spec fn is_in_use(seating: Seating, link: Int) -> Bool {
  painter_at(seating, link) is not none
    and painter_at(seating, link + 1) is not none
    and link / seating.crew_size == (link + 1) / seating.crew_size
}

spec fn painter_behind(seating: Seating, link: Int) -> Int? {
  if is_in_use(seating, link) { painter_at(seating, link) } else { none }
}

spec fn painter_ahead(seating: Seating, link: Int) -> Int? {
  if is_in_use(seating, link) { painter_at(seating, link + 1) } else { none }
}

spec fn is_place_of(place: Place, painter: Int, seating: Seating) -> Bool {
  painter_at(seating, place.seat) == painter
    and (if place.behind is some(behind) {
      painter_behind(seating, behind.link) == behind.painter
        and painter_ahead(seating, behind.link) == painter
    })
    and (if place.ahead is some(ahead) {
      painter_behind(seating, ahead.link) == painter
        and painter_ahead(seating, ahead.link) == ahead.painter
    })
}

spec fn is_as_rehearsed(place: Place, start: Int, seating: Seating, yard: Yard) -> Bool {
  if place.seat < 0 or seating.crew_size < 1 { return false }
  lineup = seating.lineups.get(place.seat / seating.crew_size) else return false
  position = place.seat % seating.crew_size
  is_wired(place, position, lineup.size, place.seat - position)
    and start == steps_in(yard.stages[..starting_stage(yard, lineup, position)])
}
