// Finds what it costs a lineup when one of its painters is off.
import ./brigade { Lineup }
import ./ranking { Ranking, Score }
import ./workable
import ./yard { Positive, Yard }

// `others` is how the rest of the lineup did without the painter, or none if they can't work.
pub data Absence { painter: Int, others: Score? }

// Returns the lineup without the painter in this place, if that's workable.
fn without(yard: Yard, lineup: Lineup, place: Int) -> Lineup? {
  others = try Lineup.of(lineup[..place] + lineup[place + 1..])
  if workable.find_fault(yard, others) is none { others } else { none }
}

// Returns an absence for each painter, from first to last. The shorter lineups are run together,
// so that the threads seldom sleep.
fn measure(yard: Yard, lineup: Lineup, panels: Positive) -> List<Absence> {
  var absences = lineup.map(painter => Absence { painter, others: none })
  var places = List<Int>(), shorter = List<Lineup>()
  for place in 0..lineup.size {
    others = without(yard, lineup, place) else continue
    places.push(place)
    shorter.push(others)
  }

  for index, seconds in brigade.measure(yard, shorter, panels) {
    absences[places[index]].others = Score { lineup: shorter[index], seconds }
  }

  absences
}

// Returns the absences of the lineup that's recommended once this is done. A painter can hold the
// others up, and the recommendation has to be the best that was tried. So if a shorter lineup is
// quicker, it goes to the top of the ranking, and its own absences are tried in turn.
pub fn run(yard: Yard, edit ranked: Ranking, panels: Positive) -> List<Absence> {
  loop {
    best = ranked.recommended()
    absences = measure(yard, best.lineup, panels)
    scores = absences.filter_map(absence => absence.others)
    quickest = scores.min_by(score => score.seconds) else return absences
    if quickest.seconds >= best.seconds { return absences }
    ranked.add_best(quickest)
  }
}
