// The rule in handover.stet takes one vague date at a time. This shows that it allows just the
// chains that could really have happened, with one real life for each person.
import ../calendar { Day, age_on, last_day }
import ../handover { Puzzle, Step, Occasion, have_no_contradiction }
import ../stays { Stay, Truth, are_whole_lives }
import ./real_chains { World, is_true_to_life, saw_it }
import ./worlds { dates_nearest }

// Alive, and old enough to remember.
spec fn could_remember(puzzle: Puzzle, truth: Truth, day: Int) -> Bool {
  truth.born <= day <= truth.died and age_on(day, truth.born) >= puzzle.memory_age
}

spec fn was_there(puzzle: Puzzle, truth: Truth, day: Int) -> Bool {
  could_remember(puzzle, truth, day) and truth.arrived <= day <= truth.left
}

// Each of them was living in that home. At a get-together, or for news that was known everywhere,
// a first stay stands for the whole life.
spec fn could_take_part(
  puzzle: Puzzle,
  steps: [Step],
  at: Size,
  teller: Truth,
  listener: Truth,
) -> Bool {
  require at < steps.size and steps[at].heard_in < puzzle.stays.size

  step = steps[at]
  is_anywhere = puzzle.stays[step.heard_in].home == 0 and could_remember(puzzle, listener, step.day)
  if at == 0 {
    return was_there(puzzle, listener, step.day) or (puzzle.news.place is none and is_anywhere)
  }

  if step.occasion is not none {
    return is_anywhere and could_remember(puzzle, teller, step.day)
  }

  was_there(puzzle, teller, step.day) and was_there(puzzle, listener, step.day)
}

// Both were its guests, and that's the day that it was held.
spec fn were_guests(puzzle: Puzzle, world: World, step: Step, occasion: Occasion) -> Bool {
  require step.told_in < puzzle.stays.size and step.heard_in < puzzle.stays.size

  gathering = puzzle.gatherings.get(occasion.gathering) else return false
  gathering.guests.has(puzzle.stays[step.told_in].person)
    and gathering.guests.has(puzzle.stays[step.heard_in].person)
    and world.held.get(occasion.gathering) is some(days)
    and occasion.time < days.size
    and days[occasion.time] == step.day
}

// With these real dates, the first person saw it, and each told the next on their step's day.
pub spec fn really_happens(puzzle: Puzzle, steps: [Step], world: World) -> Bool {
  is_true_to_life(puzzle, world)
    and steps.size > 0
    and (every step in steps { step.heard_in < puzzle.stays.size })
    and steps[0].occasion is none
    and could_take_part(
      puzzle,
      steps,
      0,
      world.truths[steps[0].heard_in],
      world.truths[steps[0].heard_in],
    )
    and saw_it(puzzle, steps, world)
    and (puzzle.news.place is none or puzzle.stays[steps[0].heard_in].place == puzzle.news.place)
    and world.happened <= steps[0].day
    and every at in 1..steps.size {
      (before, step) = (steps[at - 1], steps[at])
      step.told_in < puzzle.stays.size
        and before.day <= step.day
        and could_take_part(
          puzzle,
          steps,
          at,
          world.truths[step.told_in],
          world.truths[step.heard_in],
        )
        and if step.occasion is some(occasion) {
          step.told_in == before.heard_in and were_guests(puzzle, world, step, occasion)
        } else {
          puzzle.stays[before.heard_in].leads_to(puzzle.stays[step.told_in])
            and puzzle.stays[step.told_in].place is not none
            and puzzle.stays[step.told_in].place == puzzle.stays[step.heard_in].place
        }
    }
}

// So the page never says that nobody could have carried a story that somebody really did.
pub proof fn real_chains_are_allowed(puzzle: Puzzle, steps: [Step], world: World) {
  require puzzle.reading == :hopeful and really_happens(puzzle, steps, world)
  claim puzzle.is_trail(steps) and have_no_contradiction(steps)
}

// And it never shows a chain whose links need dates that can't all be true.
pub proof fn allowed_chains_could_be_real(puzzle: Puzzle, steps: [Step]) {
  require puzzle.reading == :hopeful and are_whole_lives(puzzle.stays) and puzzle.is_chain(steps)
  require puzzle.has_living_guests()
  claim any world: World { really_happens(puzzle, steps, world) }

  world = World {
    happened: min(steps[0].day, puzzle.news.when.last),
    truths: puzzle.stays.map(stay => lucky_dates(puzzle, steps, stay)),
    held: range_list(0, puzzle.gatherings.size).map(at => lucky_days(puzzle, steps, at)),
  }

  prove every at, stay in puzzle.stays { world.truths[at] == lucky_dates(puzzle, steps, stay) }
  prove every at in 0..puzzle.gatherings.size { world.held[at] == lucky_days(puzzle, steps, at) }
  prove is_true_to_life(puzzle, world)
  prove every at in 0..steps.size { is_lucky(puzzle, steps, at) } by {
    lucky_steps(puzzle, steps, at)
  }

  prove really_happens(puzzle, steps, world)
}

// Each time of a get-together is on the day that the chain needs it, if it does.
spec fn lucky_days(puzzle: Puzzle, steps: [Step], gathering: Size) -> List<Day> {
  opaque

  require puzzle.is_chain(steps) and gathering < puzzle.gatherings.size

  spec spans = puzzle.gatherings[gathering].times.spans
  claim result.size == spans.size and every time, day in result { spans[time].has(day) }
  claim every step in steps {
    if step.occasion is some(occasion) and occasion.gathering == gathering {
      occasion.time < result.size and result[occasion.time] == step.day
    }
  }

  range_list(0, puzzle.gatherings[gathering].times.spans.size)
    .map(time => lucky_day(puzzle, steps, Occasion { gathering, time }))
}

spec fn lucky_day(puzzle: Puzzle, steps: [Step], occasion: Occasion) -> Day {
  opaque

  require puzzle.is_chain(steps) and occasion.gathering < puzzle.gatherings.size
  require occasion.time < puzzle.gatherings[occasion.gathering].times.spans.size
  claim puzzle.gatherings[occasion.gathering].times.spans[occasion.time].has(result)
  claim every step in steps {
    if step.occasion == occasion { step.day == result }
  }

  at = steps.find_where(step => step.occasion == occasion)
    else return puzzle.gatherings[occasion.gathering].times.spans[occasion.time].first
  steps[at].day
}

// Each person's dates are early until they've heard the story, and then near the day that they tell
// it. Everyone dies as late as can be.
spec fn lucky_dates(puzzle: Puzzle, steps: [Step], stay: Stay) -> Truth {
  require puzzle.is_trail(steps)

  (home, day) = turn_of(puzzle, steps, stay.person)
  late = dates_nearest(stay, day)
  Truth {
    born: stay.born.first,
    arrived: if stay.home <= home { stay.arrived.first } else { late.arrived },
    left: if stay.is_last {
      stay.died.last
    } else if stay.home < home {
      stay.left.first
    } else {
      late.left
    },
    died: stay.died.last,
  }
}

// The home in which someone hears the story, and the last day that they're needed.
spec fn turn_of(puzzle: Puzzle, steps: [Step], person: Size) -> (Size, Day) {
  opaque

  require puzzle.is_trail(steps)
  claim result.0 == 0
    or any stay in puzzle.stays { stay.person == person and stay.home == result.0 }

  at = steps.find_where(step => puzzle.hearer(step) == person) else return (0, last_day)
  (puzzle.stays[steps[at].heard_in].home, steps[min(at + 1, steps.size - 1)].day)
}

spec fn is_lucky(puzzle: Puzzle, steps: [Step], at: Size) -> Bool {
  require puzzle.is_trail(steps) and at < steps.size

  step = steps[at]
  listener = lucky_dates(puzzle, steps, puzzle.stays[step.heard_in])
  teller = if at == 0 { listener } else { lucky_dates(puzzle, steps, puzzle.stays[step.told_in]) }
  could_take_part(puzzle, steps, at, teller, listener)
}

proof fn lucky_steps(puzzle: Puzzle, steps: [Step], at: Size) {
  require puzzle.reading == :hopeful and are_whole_lives(puzzle.stays)
  require puzzle.is_chain(steps) and at < steps.size
  claim is_lucky(puzzle, steps, at)

  turns_follow_the_chain(puzzle, steps, at)
  if at > 0 { turns_follow_the_chain(puzzle, steps, at - 1) }
  prove at + 1 == steps.size or puzzle.is_handover(steps[at], steps[at + 1])
}

proof fn turns_follow_the_chain(puzzle: Puzzle, steps: [Step], at: Size) {
  require puzzle.is_chain(steps) and at < steps.size

  spec heard = puzzle.stays[steps[at].heard_in]
  claim turn_of(puzzle, steps, heard.person).0 == heard.home
  claim turn_of(puzzle, steps, heard.person).1 == steps[min(at + 1, steps.size - 1)].day
}
