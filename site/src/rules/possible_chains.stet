// The rule in handover.stet takes one vague date at a time. This shows that it allows just the
// chains that could really have happened, with one real life for each person. Only proofs use this.
import ./calendar { Day, age_on, last_day }
import ./handover { Puzzle, Stay, Step, Truth, are_whole_lives }
import ./real_chains { World, is_true_to_life, saw_it }
import ./worlds { dates_nearest }

// Alive, living there, and old enough to remember.
spec fn was_there(puzzle: Puzzle, truth: Truth, day: Int) -> Bool {
  truth.born <= day <= truth.died
    and truth.arrived <= day <= truth.left
    and age_on(day, truth.born) >= puzzle.memory_age
}

// With these real dates, the first person saw it, and each told the next on their step's day.
pub spec fn really_happens(puzzle: Puzzle, steps: [Step], world: World) -> Bool {
  is_true_to_life(puzzle, world)
    and steps.size > 0
    and (every step in steps {
      step.heard_in < puzzle.stays.size and was_there(puzzle, world.truths[step.heard_in], step.day)
    })
    and saw_it(puzzle, steps, world)
    and (puzzle.news.place is none or puzzle.stays[steps[0].heard_in].place == puzzle.news.place)
    and world.happened <= steps[0].day
    and every at in 1..steps.size {
      (before, step) = (steps[at - 1], steps[at])
      step.told_in < puzzle.stays.size
        and puzzle.stays[before.heard_in].leads_to(puzzle.stays[step.told_in])
        and before.day <= step.day
        and was_there(puzzle, world.truths[step.told_in], step.day)
        and puzzle.stays[step.told_in].place is not none
        and puzzle.stays[step.told_in].place == puzzle.stays[step.heard_in].place
    }
}

// So the page never says that nobody could have carried a story that somebody really did.
pub proof fn real_chains_are_allowed(puzzle: Puzzle, steps: [Step], world: World) {
  require puzzle.reading == :hopeful and really_happens(puzzle, steps, world)
  claim puzzle.is_trail(steps)
}

// And it never shows a chain whose links need dates that can't all be true.
pub proof fn allowed_chains_could_be_real(puzzle: Puzzle, steps: [Step]) {
  require puzzle.reading == :hopeful and are_whole_lives(puzzle.stays) and puzzle.is_chain(steps)
  claim any world: World { really_happens(puzzle, steps, world) }

  world = World {
    happened: min(steps[0].day, puzzle.news.when.last),
    truths: puzzle.stays.map(stay => lucky_dates(puzzle, steps, stay)),
  }

  prove every at, stay in puzzle.stays { world.truths[at] == lucky_dates(puzzle, steps, stay) }
  prove is_true_to_life(puzzle, world)
  prove every at in 0..steps.size { is_lucky(puzzle, steps, at) } by {
    lucky_steps(puzzle, steps, at)
  }

  prove really_happens(puzzle, steps, world)
}

// Each person's dates are early until they've heard the story, and then near the day that they tell
// it.
spec fn lucky_dates(puzzle: Puzzle, steps: [Step], stay: Stay) -> Truth {
  require puzzle.is_trail(steps)

  (home, day) = turn_of(puzzle, steps, stay.person)
  late = dates_nearest(stay, day)
  Truth {
    born: stay.born.first,
    arrived: if stay.home <= home { stay.arrived.first } else { late.arrived },
    left: if stay.home < home { stay.left.first } else { late.left },
    died: late.died,
  }
}

// The home in which someone hears the story, and the last day that they're needed.
spec fn turn_of(puzzle: Puzzle, steps: [Step], person: Size) -> (Size, Day) {
  opaque

  require puzzle.is_trail(steps)
  claim result.0 == 0
    or any stay in puzzle.stays { stay.person == person and stay.home == result.0 }

  at = steps.find_where(step => puzzle.hearer(step) == person) else return (0, last_day)
  (puzzle.stays[steps[at].heard_in].home, steps[min(at + 1, steps.size - 1)].day)
}

spec fn is_lucky(puzzle: Puzzle, steps: [Step], at: Size) -> Bool {
  require puzzle.is_trail(steps) and at < steps.size

  step = steps[at]
  was_there(puzzle, lucky_dates(puzzle, steps, puzzle.stays[step.heard_in]), step.day)
    and (at == 0
      or was_there(puzzle, lucky_dates(puzzle, steps, puzzle.stays[step.told_in]), step.day))
}

proof fn lucky_steps(puzzle: Puzzle, steps: [Step], at: Size) {
  require puzzle.reading == :hopeful and are_whole_lives(puzzle.stays)
  require puzzle.is_chain(steps) and at < steps.size
  claim is_lucky(puzzle, steps, at)

  turns_follow_the_chain(puzzle, steps, at)
  if at > 0 { turns_follow_the_chain(puzzle, steps, at - 1) }
  prove at + 1 == steps.size or puzzle.is_handover(steps[at], steps[at + 1])
}

proof fn turns_follow_the_chain(puzzle: Puzzle, steps: [Step], at: Size) {
  require puzzle.is_chain(steps) and at < steps.size

  spec heard = puzzle.stays[steps[at].heard_in]
  claim turn_of(puzzle, steps, heard.person).0 == heard.home
  claim turn_of(puzzle, steps, heard.person).1 == steps[min(at + 1, steps.size - 1)].day
}
