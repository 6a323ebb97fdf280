// Finds what it costs a lineup when one of its painters is off.
import ./brigade { is_within_limits, was_measured }
import ./lineup { Lineup, is_staffed }
import ./ranking { Ranking, Score }
import ./workable { is_workable }
import ./yard { Positive, Yard }

// `others` is how the rest of the lineup did without the painter, or none if they can't work.
pub data Absence { painter: Int, others: Score? }

// The absences from one lineup. `whole` is how it did with nobody off.
pub data Table { whole: Score, absences: List<Absence> }

// Whether the recommended lineup did at least as well as it would without any one of its painters.
// If not, a `shorter` lineup is recommended in its place.
pub type Outcome = unbeaten(Table) | beaten(original: Table, shorter: Table)

spec fn all_but(lineup: [Int], place: Int) -> [Int] {
  if 0 <= place < lineup.size { lineup[..place] + lineup[place + 1..] } else { lineup }
}

// There's an absence for each painter, from first to last. It has the others in the same order,
// with the time that was measured for them, unless they aren't workable.
spec fn are_absences_of(absences: [Absence], lineup: [Int], yard: Yard) -> Bool {
  absences.size == lineup.size and every place, absence in absences {
    absence.painter == lineup[place]
      and (absence.others is not none) == is_workable(all_but(lineup, place), yard)
      and if absence.others is some(score) {
        score.lineup == all_but(lineup, place) and was_measured(score.lineup, score.seconds)
      }
  }
}

spec fn Table.is_accurate(self, yard: Yard) -> Bool {
  are_absences_of(@absences, @whole.lineup, yard)
}

// Returns the lineup without the painter in this place, if that's workable.
fn without(yard: Yard, lineup: Lineup, place: Int) -> Lineup? {
  proved require is_staffed(lineup, yard.painters.size), 0 <= place < lineup.size

  claim (result is not none) == is_workable(all_but(lineup, place), yard)
  claim if result is some(others) { others == all_but(lineup, place) }

  others = try Lineup.of(lineup[..place] + lineup[place + 1..])
  if workable.find_fault(yard, others) is none { others } else { none }
}

// Returns an absence for each painter, from first to last. The shorter lineups are run together,
// so that the threads seldom sleep.
fn measure(yard: Yard, lineup: Lineup, panels: Positive) -> List<Absence> {
  proved require is_within_limits(yard, panels)
  proved require is_staffed(lineup, yard.painters.size)

  claim are_absences_of(result, lineup, yard)
  claim before brigade.measure(in_yard, _, order_size) { in_yard == yard and order_size == panels }

  // No time that was measured is left out.
  claim every brigade.measure(_, _, _) returned found {
    every seconds in found {
      any absence in result { absence.others is some(score) and score.seconds == seconds }
    }
  }

  var places = List<Int>(), shorter = List<Lineup>()
  for place in 0..lineup.size {
    invariant shorter.size == places.size and every index, found in places {
      0 <= found < place
        and shorter[index] == all_but(lineup, found)
        and is_workable(shorter[index], yard)
        and every earlier in 0..index { places[earlier] < found }
    }

    invariant every earlier in 0..place {
      if is_workable(all_but(lineup, earlier), yard) { places.has(earlier) }
    }

    others = without(yard, lineup, place) else continue
    places.push(place)
    shorter.push(others)
  }

  times = brigade.measure(yard, shorter, panels)
  List.filled_by(lineup.size, place => Absence {
    painter: lineup[place],
    others: places.find(place)
      .map(index => Score { lineup: shorter[index], seconds: times[index] }),
  })
}

fn Table.new(yard: Yard, whole: Score, panels: Positive) -> Table {
  proved require is_within_limits(yard, panels), is_staffed(whole.lineup, yard.painters.size)

  Table { whole, absences: measure(yard, whole.lineup, panels) }
}

// Returns the quickest of the shorter lineups, if it beats the whole one. The first wins a tie.
fn Table.improvement(self) -> Score? {
  scores = @absences.filter_map(absence => absence.others)
  quickest = try scores.min_by(score => score.seconds)
  if quickest.seconds < @whole.seconds { quickest } else { none }
}

// Tries the recommended lineup without each of its painters. A painter can hold the others up, and
// the recommendation has to be the best that was tried. So if a shorter lineup is quicker, it goes
// to the top of the ranking, and its own absences are tried in turn. The lineups on the way are
// neither asked about nor recommended, so only the first and the last keep their tables.
pub fn run(yard: Yard, edit ranked: Ranking, panels: Positive) -> Outcome {
  proved require is_within_limits(yard, panels)
  proved require every score in ranked.scores { is_workable(score.lineup, yard) }

  // There's a table for the lineup that was recommended, and a second just if a quicker one now is.
  claim match result {
    :unbeaten(table) => table.whole == (old ranked).recommended() and ranked == old ranked
    :beaten(original, shorter) => original.whole == (old ranked).recommended()
      and shorter.whole == ranked.recommended()
      and shorter.whole.seconds < original.whole.seconds
  }

  claim match result {
    :unbeaten(table) => table.is_accurate(yard)
    :beaten(original, shorter) => original.is_accurate(yard) and shorter.is_accurate(yard)
  }

  claim before brigade.measure(in_yard, _, order_size) { in_yard == yard and order_size == panels }

  // Nothing that was measured here was quicker than the recommended lineup.
  claim every brigade.measure(_, _, _) returned found {
    every seconds in found { ranked.recommended().seconds <= seconds }
  }

  // The ranking keeps all that it had, and only gains lineups that were measured to be quicker.
  claim every score in old ranked.scores { ranked.scores.has(score) }
  claim every score in ranked.scores {
    is_workable(score.lineup, yard)
      and ((old ranked.scores).has(score)
        or score.seconds < (old ranked).recommended().seconds
          and was_measured(score.lineup, score.seconds))
  }

  original = Table.new(yard, ranked.recommended(), panels)
  var quicker = original.improvement() else return :unbeaten(original)
  loop {
    invariant quicker.seconds < ranked.scores[0].seconds <= (old ranked).scores[0].seconds
    invariant every brigade.measure(_, _, _) returned found {
      every seconds in found { quicker.seconds <= seconds }
    }

    invariant is_workable(quicker.lineup, yard) and was_measured(quicker.lineup, quicker.seconds)

    ranked.add_best(quicker)
    shorter = Table.new(yard, ranked.recommended(), panels)
    quicker = shorter.improvement() else return :beaten(original, shorter)
  }
}
