// Why an unmarked link works, whatever the real dates are.
part of links

// If the links before this one worked, its teller had the story by `day`.
spec fn has_heard_by(puzzle: Puzzle, steps: [Step], at: Size, day: Int) -> Bool {
  every world: World {
    if gets_to(puzzle, steps, world, at) { soonest_day(puzzle, steps, world, at - 1) <= day }
  }
}

// Any day does for a step at home.
spec fn is_held_on(puzzle: Puzzle, step: Step, day: Int) -> Bool {
  occasion = step.occasion else return true
  puzzle.gatherings.get(occasion.gathering) is some(gathering) and gathering.times.has(day)
}

// The step could be put off until this day.
spec fn could_wait_until(puzzle: Puzzle, step: Step, day: Int) -> Bool {
  step.told_in < puzzle.stays.size
    and step.heard_in < puzzle.stays.size
    and is_held_on(puzzle, step, day)
    and step.day <= day <= together_until(puzzle, step, :hopeful)
}

// With nothing to wait for after `ready`, the two needn't have had a chance before this day.
spec fn could_come_to(puzzle: Puzzle, step: Step, ready: Int, day: Int) -> Bool {
  occasion = step.occasion else return day <= ready
  puzzle.gatherings.get(occasion.gathering) is some(gathering)
    and every span in gathering.times.spans {
      if ready <= span.first { day <= span.last }
    }
}

spec fn can_link(
  puzzle: Puzzle,
  steps: [Step],
  at: Size,
  heard_by: Int,
  shown_from: Int,
  deadline: Int,
) -> Bool {
  puzzle.reading == :hopeful
    and puzzle.is_trail(steps)
    and 1 <= at < steps.size
    and has_heard_by(puzzle, steps, at, heard_by)
    and heard_by <= shown_from
    and could_wait_until(puzzle, steps[at], steps[at].day)
    and could_wait_until(puzzle, steps[at], deadline)
}

spec fn is_link_for(
  puzzle: Puzzle,
  steps: [Step],
  at: Size,
  shown_from: Int,
  deadline: Int,
  link: Link,
) -> Bool {
  require 1 <= at < steps.size and could_wait_until(puzzle, steps[at], steps[at].day)

  told = told_by(puzzle, steps[at], max(shown_from, surely_together_from(puzzle, steps[at])))
  shows_step(puzzle, steps[at - 1], steps[at], link)
    and link.possible.last == deadline
    and link.could_be_on(min(told, deadline))
    and (if link.certain is some(certain) { certain.first >= shown_from })
    and if puzzle.has_real_dates() and is_real(deadline) { link.has_real_days() }
}

// The two surely have a chance to talk after `heard_by`.
spec fn comes_in_time(puzzle: Puzzle, steps: [Step], at: Size, heard_by: Int) -> Bool {
  require puzzle.is_trail(steps) and 1 <= at < steps.size

  step = steps[at]
  if step.occasion is some(occasion) {
    return any span in puzzle.gatherings[occasion.gathering].times.spans {
      heard_by <= span.first and surely_serves(puzzle, step, span)
    }
  }

  surely_meet(puzzle.stays[step.told_in], puzzle.stays[step.heard_in], puzzle.memory_age)
    and heard_by <= needed_by(puzzle, steps, at, :certain)
}

proof fn heard_by_is_kept(puzzle: Puzzle, steps: [Step], at: Size, heard_by: Int) {
  require puzzle.reading == :hopeful and puzzle.is_trail(steps) and 1 <= at < steps.size
  require has_heard_by(puzzle, steps, at, heard_by)
  claim could_wait_until(puzzle, steps[at], steps[at].day)
  claim has_heard_by(
    puzzle,
    steps,
    at + 1,
    told_by(puzzle, steps[at], max(heard_by, waits_until(puzzle, steps, at))),
  )
}

// That's what a step of the certain reading says of when its listener has the story.
spec fn is_on_time(puzzle: Puzzle, step: Step, heard_by: Int) -> Bool {
  step.heard_in < puzzle.stays.size
    and heard_by
      <= max(step.day, puzzle.stays[step.heard_in].first_day(:certain, puzzle.memory_age))
}

proof fn certain_steps_are_on_time(puzzle: Puzzle, steps: [Step], at: Size, heard_by: Int) {
  require puzzle.reading == :hopeful and puzzle.is_trail(steps) and 1 <= at < steps.size
  require is_certain_trail(puzzle, steps) and is_on_time(puzzle, steps[at - 1], heard_by)
  require at > 1 or heard_by == puzzle.news.when.last
  require could_wait_until(puzzle, steps[at], steps[at].day)
  claim comes_in_time(puzzle, steps, at, heard_by)
  claim is_on_time(
    puzzle,
    steps[at],
    told_by(puzzle, steps[at], max(heard_by, waits_until(puzzle, steps, at))),
  )
}
