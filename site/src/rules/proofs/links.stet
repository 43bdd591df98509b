// Why an unmarked link works, whatever the real dates are.
part of links

// If the links before this one worked, its teller had the story by `day`.
spec fn has_heard_by(puzzle: Puzzle, steps: [Step], at: Size, day: Int) -> Bool {
  every world: World {
    if gets_to(puzzle, steps, world, at) { real_day(puzzle, steps, world, at - 1) <= day }
  }
}
