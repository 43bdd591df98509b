// The worst ways that the dates could fall.
import ../calendar { Day, Span, last_day }
import ../handover { Puzzle, Step }
import ../stays { Stay, Truth, really_met, surely_meet }
import ./real_chains { World, could_fail, is_true_to_life, works }

pub spec fn nearest(date: Span, day: Day) -> Day { max(date.first, min(day, date.last)) }

pub spec fn dates_nearest(stay: Stay, day: Day) -> Truth {
  Truth {
    born: nearest(stay.born, day),
    died: nearest(stay.died, day),
    arrived: nearest(stay.arrived, day),
    left: nearest(stay.left, day),
  }
}

// One person's dates are as near to `day` as they can be, and everyone else's are as late.
pub spec fn world_where(puzzle: Puzzle, happened: Day, person: Size, day: Day) -> World {
  opaque

  require puzzle.has_only_homes() and puzzle.news.when.has(happened)
  claim result.happened == happened and result.truths.size == puzzle.stays.size
  claim every at, stay in puzzle.stays {
    result.truths[at] == dates_nearest(stay, if stay.person == person { day } else { last_day })
  }

  claim is_true_to_life(puzzle, result)

  truths = puzzle.stays.map(
    stay => dates_nearest(stay, if stay.person == person { day } else { last_day })
  )
  World { happened, truths }
}

// Two people miss each other if one leaves as early as can be, or is born as late and leaves then.
pub proof fn doubtful_meetings_can_fail(puzzle: Puzzle, steps: [Step], at: Size) {
  require puzzle.has_only_homes() and puzzle.is_chain(steps) and 1 <= at < steps.size
  require not surely_meet(
    puzzle.stays[steps[at].told_in],
    puzzle.stays[steps[at].heard_in],
    puzzle.memory_age,
  )
  claim could_fail(puzzle, steps, at)

  (teller, listener) = (puzzle.stays[steps[at].told_in], puzzle.stays[steps[at].heard_in])
  prove teller.person != listener.person
  leaver = if teller.surely_lasts_for(listener, puzzle.memory_age) { listener } else { teller }
  is_too_young = leaver.old_enough_from(:certain, puzzle.memory_age) > leaver.last_day(:certain)
  world = world_where(
    puzzle,
    puzzle.news.when.last,
    leaver.person,
    if is_too_young { leaver.born.last } else { 0 },
  )
  prove is_true_to_life(puzzle, world)
    and not really_met(
      world.truths[steps[at].told_in],
      world.truths[steps[at].heard_in],
      puzzle.memory_age,
    )
}

// The first handover fails if the event is as late as can be, and one of the two leaves as early.
pub proof fn late_news_can_fail(puzzle: Puzzle, steps: [Step], leaver: Size) {
  require puzzle.has_only_homes() and puzzle.is_trail(steps) and steps.size > 1
  require leaver == steps[1].told_in or leaver == steps[1].heard_in
  require puzzle.stays[leaver].last_day(:certain) < puzzle.news.when.last
  claim could_fail(puzzle, steps, 1)

  world = world_where(puzzle, puzzle.news.when.last, puzzle.stays[leaver].person, 0)
  prove is_true_to_life(puzzle, world) and not works(puzzle, steps, world, 1)
}
