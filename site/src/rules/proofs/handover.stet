// Why being present, as a puzzle reads it, can be trusted.
part of handover

// Whatever the real dates are, the certain reading never puts someone where they weren't, and the
// hopeful one never misses someone who was there.
//
// No other proof calls this, but none covers it. The claims about the days of a link (`shows_step`)
// and of a meeting (`tells_of`) are stated with `is_present`, and only this says what that means
// for real dates. README.md's words on a link's certain days rest on it.
pub proof fn readings_surround_the_truth(puzzle: Puzzle, stay: Stay, truth: Truth, day: Day) {
  require stay.born.has(truth.born) and stay.died.has(truth.died)
  require stay.arrived.has(truth.arrived) and stay.left.has(truth.left)

  spec was_there = truth.born <= day <= truth.died
    and truth.arrived <= day <= truth.left
    and calendar.age_on(day, truth.born) >= puzzle.memory_age
  claim if puzzle.reading == :certain and puzzle.is_present(stay, day) { was_there }
  claim if puzzle.reading == :hopeful and was_there { puzzle.is_present(stay, day) }
}
