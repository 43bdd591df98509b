// What it means for a chain to work, given everyone's real dates.
import ../calendar { Day, last_day, year_length }
import ../get_togethers { Gathering }
import ../handover { Puzzle, Step }
import ../stays { Truth, both_ready, really_met }

// One way that all the dates could fall: the event's day, the real dates of each stay, and the real
// day of each time that each get-together was held.
pub data World { happened: Day, truths: List<Truth>, held: List<List<Day>> = [] }

// Each person's own dates keep their order. Only a one-off ties one person's dates to another's.
pub spec fn is_possible(puzzle: Puzzle, world: World) -> Bool {
  puzzle.news.when.has(world.happened)
    and world.truths.size == puzzle.stays.size
    and (every at, stay in puzzle.stays {
      truth = world.truths[at]
      stay.allows(truth)
        and (stay.home > 0 or truth.arrived == truth.born)
        and (not stay.is_last or truth.left == truth.died)
    })
    and world.held.size == puzzle.gatherings.size
    and (every at, gathering in puzzle.gatherings {
      could_be_held(puzzle, gathering, world.held[at], world.truths)
    })
    and every at, stay in puzzle.stays {
      every later_at, later in puzzle.stays {
        if later.person == stay.person and later.home >= stay.home {
          world.truths[at].left <= world.truths[later_at].left
            and world.truths[at].born == world.truths[later_at].born
            and world.truths[at].died == world.truths[later_at].died
        }
      }
    }
}

// Each time is on one of its days, and every guest at a one-off is alive then.
pub spec fn could_be_held(
  puzzle: Puzzle,
  gathering: Gathering,
  days: [Day],
  truths: [Truth],
) -> Bool {
  require truths.size == puzzle.stays.size

  days.size == gathering.times.spans.size and every time, day in days {
    gathering.times.spans[time].has(day) and every at, stay in puzzle.stays {
      if gathering.is_one_off and gathering.guests.has(stay.person) {
        truths[at].born <= day <= truths[at].died
      }
    }
  }
}

// The first of these days that's no sooner than `from`. If there's none, it's after every death.
pub spec fn next_held(days: [Day], from: Int) -> Int {
  opaque

  claim result >= from and (result > last_day or any day in days { day == result })
  claim every day in days {
    if day >= from { result <= day }
  }

  days.filter(day => day >= from).min() else max(from, last_day + 1)
}

// `is_possible` allows some worlds that can't be, which does no harm to a claim about them all. A
// claim that there is a world needs this: each person has one birth, one death, and no gap between
// homes.
pub spec fn is_true_to_life(puzzle: Puzzle, world: World) -> Bool {
  is_possible(puzzle, world) and every at, stay in puzzle.stays {
    truth = world.truths[at]
    (stay.home > 0 or truth.arrived == truth.born)
      and (truth.left == truth.died
        or any later in puzzle.stays { stay.leads_to(later) and later.home > stay.home })
      and every later_at, later in puzzle.stays {
        if stay.leads_to(later) and later.home > stay.home {
          then = world.truths[later_at]
          then.born == truth.born
            and then.died == truth.died
            and truth.left <= then.arrived
            and (later.home > stay.home + 1 or truth.left == then.arrived)
        }
      }
  }
}

// The day of a step, if everyone passes the story on as soon as they can.
pub spec fn soonest_day(puzzle: Puzzle, steps: [Step], world: World, at: Size) -> Int {
  require at < steps.size and puzzle.is_trail(steps) and world.truths.size == puzzle.stays.size
  require world.held.size == puzzle.gatherings.size

  if at == 0 { return world.happened }
  (teller, listener) = (world.truths[steps[at].told_in], world.truths[steps[at].heard_in])
  heard = soonest_day(puzzle, steps, world, at - 1)
  occasion =
    steps[at].occasion else return max(heard, both_ready(teller, listener, puzzle.memory_age))
  old_enough = max(teller.born, listener.born) + puzzle.memory_age * year_length
  next_held(world.held[occasion.gathering], max(heard, old_enough))
}

// On that day, neither has died, or left the home that it's in.
pub spec fn works(puzzle: Puzzle, steps: [Step], world: World, at: Size) -> Bool {
  (teller, listener) = (world.truths[steps[at].told_in], world.truths[steps[at].heard_in])
  soonest_day(puzzle, steps, world, at)
    <= if steps[at].occasion is none {
      min(teller.left, listener.left)
    } else {
      min(teller.died, listener.died)
    }
}

pub spec fn gets_to(puzzle: Puzzle, steps: [Step], world: World, at: Size) -> Bool {
  is_possible(puzzle, world) and every earlier in 1..at { works(puzzle, steps, world, earlier) }
}

// However the dates fall, this handover works if those before it did.
pub spec fn always_works(puzzle: Puzzle, steps: [Step], at: Size) -> Bool {
  every world: World {
    if gets_to(puzzle, steps, world, at) { works(puzzle, steps, world, at) }
  }
}

// If that's so of every handover, the chain works from end to end with nothing supposed.
pub proof fn sure_links_make_a_sure_chain(puzzle: Puzzle, steps: [Step], world: World, end: Size) {
  require puzzle.is_trail(steps) and end <= steps.size and is_possible(puzzle, world)
  require every at in 1..end { always_works(puzzle, steps, at) }
  claim every at in 1..end { works(puzzle, steps, world, at) }

  if end > 1 { sure_links_make_a_sure_chain(puzzle, steps, world, end - 1) }
}

// The two never overlapped, or for the first handover, they parted before there was a story to
// tell. Neither is the fault of an earlier handover. This is for puzzles with no get-togethers.
pub spec fn could_fail(puzzle: Puzzle, steps: [Step], at: Size) -> Bool {
  require puzzle.is_trail(steps) and 1 <= at < steps.size

  any world: World {
    is_true_to_life(puzzle, world)
      and (not really_met(
        world.truths[steps[at].told_in],
        world.truths[steps[at].heard_in],
        puzzle.memory_age,
      ) or (at == 1 and not works(puzzle, steps, world, at)))
  }
}

// The chain's first person was alive, old enough and in the right place when it happened.
pub spec fn saw_it(puzzle: Puzzle, steps: [Step], world: World) -> Bool {
  truth = world.truths[steps[0].heard_in]
  truth.born + puzzle.memory_age * year_length <= world.happened <= truth.died
    and (puzzle.news.place is none or truth.arrived <= world.happened <= truth.left)
}

// This chain gets the story from the event to the listener, whatever the real dates are.
pub spec fn never_fails(puzzle: Puzzle, steps: [Step]) -> Bool {
  puzzle.is_chain(steps) and every world: World {
    if is_true_to_life(puzzle, world) {
      saw_it(puzzle, steps, world) and every at in 1..steps.size { works(puzzle, steps, world, at) }
    }
  }
}
