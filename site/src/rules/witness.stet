// How old the first person in a chain was when it happened.
import ./calendar { Day, Span, age_on, year_length }
import ./handover { Puzzle }
import ./life { Ages }
import ./stays { Stay, Truth }

// `seen` has the days on which they could have been its witness.
pub fn witness_ages(puzzle: Puzzle, stay: Stay, seen: Span) -> Ages {
  proved require every day: Day { seen.has(day) == could_witness(puzzle, stay, day) }
  claim are_witness_ages(puzzle, stay, result)

  // They're youngest on the first of those days, if born as late as leaves them old enough.
  latest_birth = min(stay.born.last, seen.first - puzzle.memory_age * year_length)
  prove if stay.is_in_order() {
    sees_it(puzzle, stay, longest_from(stay, latest_birth), seen.first)
      and sees_it(puzzle, stay, longest_from(stay, stay.born.first), seen.last)
  }

  Ages { youngest: age_on(seen.first, latest_birth), oldest: age_on(seen.last, stay.born.first) }
}

pub spec fn could_witness(puzzle: Puzzle, stay: Stay, day: Day) -> Bool {
  puzzle.news.when.has(day)
    and stay.old_enough_from(:hopeful, puzzle.memory_age) <= day <= stay.died.last
    and (puzzle.news.place is none or stay.is_present(:hopeful, puzzle.memory_age, day))
}

// If they did see it from this home, their real age is in the range. They could have been either
// end.
pub spec fn are_witness_ages(puzzle: Puzzle, stay: Stay, ages: Ages) -> Bool {
  opaque
  (every age: Int {
    if could_see_it_at(puzzle, stay, age) { ages.youngest <= age <= ages.oldest }
  })
    and if stay.is_in_order() {
      could_see_it_at(puzzle, stay, ages.youngest) and could_see_it_at(puzzle, stay, ages.oldest)
    }
}

spec fn could_see_it_at(puzzle: Puzzle, stay: Stay, age: Int) -> Bool {
  any truth: Truth {
    any day: Day {
      sees_it(puzzle, stay, truth, day) and age_on(day, truth.born) == age
    }
  }
}

// With these real dates they were alive, old enough and, unless it was known everywhere, at home.
spec fn sees_it(puzzle: Puzzle, stay: Stay, truth: Truth, day: Day) -> Bool {
  stay.allows(truth)
    and puzzle.news.when.has(day)
    and truth.born <= day <= truth.died
    and age_on(day, truth.born) >= puzzle.memory_age
    and (puzzle.news.place is none or truth.arrived <= day <= truth.left)
}

spec fn longest_from(stay: Stay, born: Day) -> Truth {
  Truth { born, arrived: max(born, stay.arrived.first), left: stay.left.last, died: stay.died.last }
}
