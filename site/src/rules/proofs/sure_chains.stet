// Why the certain reading misses no chain that works whatever the real dates are.
import ../calendar { last_day }
import ../doubts { surely_witnessed }
import ../handover { Puzzle, Step }
import ../stays { surely_meet }
import ./real_chains { World, never_fails, soonest_day, saw_it, works }
import ./worlds { world_where }

// The same people make a certain chain, on the days that they'd need if every date were late.
pub proof fn sure_chains_are_certain(puzzle: Puzzle, steps: [Step]) {
  require puzzle.has_only_homes() and never_fails(puzzle, steps)
  claim any sure: List<Step> {
    puzzle.read_as(:certain).is_chain(sure) and sure.size == steps.size
  }

  sure_witnesses(puzzle, steps)
  witness = puzzle.stays[steps[0].heard_in]
  prove surely_witnessed(puzzle, witness, puzzle.news.when.first)
  prove surely_witnessed(puzzle, witness, puzzle.news.when.last) and witness.is_in_order()
  if puzzle.news.place is not none {
    is_certain_from(puzzle, steps, steps[0].heard_in)
  } else if steps.size > 1 {
    // News that was known everywhere can be heard in any home, so take one that it surely comes in
    // time for.
    sure_handovers(puzzle, steps, 1)
    is_certain_from(puzzle, steps, steps[1].told_in)
  } else {
    lives_have_last_homes(puzzle, steps[0].heard_in)
    if puzzle.stays.find_where(it => it.person == witness.person and it.left == it.died)
        is some(last) {
      is_certain_from(puzzle, steps, last)
    }
  }
}

proof fn lives_have_last_homes(puzzle: Puzzle, at: Size) {
  require puzzle.has_only_homes() and at < puzzle.stays.size
  decreases (1 << 56) - puzzle.stays[at].home
  claim any last in puzzle.stays {
    last.person == puzzle.stays[at].person and last.left == last.died
  }

  stay = puzzle.stays[at]
  if puzzle.stays.find_where(it => stay.leads_to(it) and it.home > stay.home) is some(later) {
    lives_have_last_homes(puzzle, later)
  }
}

// The worst cases are an early event with a late life, and a late event with an early one.
pub proof fn sure_witnesses(puzzle: Puzzle, steps: [Step]) {
  require puzzle.has_only_homes() and never_fails(puzzle, steps)
  claim every day: Int {
    if puzzle.news.when.has(day) {
      surely_witnessed(puzzle, puzzle.stays[steps[0].heard_in], day)
    }
  }

  person = puzzle.stays[steps[0].heard_in].person
  prove saw_it(puzzle, steps, world_where(puzzle, puzzle.news.when.first, person, last_day))
  prove saw_it(puzzle, steps, world_where(puzzle, puzzle.news.when.last, person, 0))
}

spec fn all_late(puzzle: Puzzle) -> World {
  require puzzle.has_only_homes()

  world_where(puzzle, puzzle.news.when.last, 0, last_day)
}

// The worst case is that everyone before the listener is late, and the listener leaves early.
proof fn sure_handovers(puzzle: Puzzle, steps: [Step], at: Size) {
  require puzzle.has_only_homes() and never_fails(puzzle, steps) and 1 <= at < steps.size

  spec teller = puzzle.stays[steps[at].told_in]
  spec listener = puzzle.stays[steps[at].heard_in]
  claim surely_meet(teller, listener, puzzle.memory_age)
  claim soonest_day(puzzle, steps, all_late(puzzle), at - 1) <= listener.last_day(:certain)
  claim at > 1 or puzzle.news.when.last <= teller.last_day(:certain)

  if not surely_meet(teller, listener, puzzle.memory_age) {
    worlds.doubtful_meetings_can_fail(puzzle, steps, at)
  }

  prove works(puzzle, steps, world_where(puzzle, puzzle.news.when.last, teller.person, 0), at)
  prove works(puzzle, steps, world_where(puzzle, puzzle.news.when.last, listener.person, 0), at)
  later_people_change_nothing(puzzle, steps, at, at - 1)
}

proof fn later_people_change_nothing(puzzle: Puzzle, steps: [Step], later: Size, at: Size) {
  require puzzle.has_only_homes() and puzzle.is_chain(steps) and at < later < steps.size

  spec person = puzzle.stays[steps[later].heard_in].person
  claim soonest_day(puzzle, steps, world_where(puzzle, puzzle.news.when.last, person, 0), at)
    == soonest_day(puzzle, steps, all_late(puzzle), at)

  if at > 0 { later_people_change_nothing(puzzle, steps, later, at - 1) }
}

// The witness hears the story in the stay `first`.
spec fn certain_step(puzzle: Puzzle, steps: [Step], first: Size, at: Size) -> Step {
  require puzzle.has_only_homes() and puzzle.is_trail(steps)
  require first < puzzle.stays.size and at < steps.size

  if at == 0 {
    day = max(puzzle.news.when.last, puzzle.stays[first].hears_from(:certain, puzzle.memory_age))
    return Step { told_in: first, heard_in: first, day }
  }

  together = max(
    puzzle.stays[steps[at].told_in].first_day(:certain, puzzle.memory_age),
    puzzle.stays[steps[at].heard_in].hears_from(:certain, puzzle.memory_age),
  )

  heard = soonest_day(puzzle, steps, all_late(puzzle), at - 1)
  Step { ..steps[at], day: min(max(heard, together), last_day) }
}

spec fn can_start_in(puzzle: Puzzle, steps: [Step], first: Size) -> Bool {
  puzzle.has_only_homes()
    and puzzle.is_trail(steps)
    and first < puzzle.stays.size
    and puzzle.hearer(steps[0]) == puzzle.stays[first].person
    and (steps.size == 1 or puzzle.stays[first].leads_to(puzzle.stays[steps[1].told_in]))
    and puzzle.read_as(:certain).is_witness(certain_step(puzzle, steps, first, 0))
}

proof fn is_certain_from(puzzle: Puzzle, steps: [Step], first: Size) {
  require never_fails(puzzle, steps) and can_start_in(puzzle, steps, first)
  claim any sure: List<Step> {
    puzzle.read_as(:certain).is_chain(sure) and sure.size == steps.size
  }

  sure = range_list(0, steps.size).map(at => certain_step(puzzle, steps, first, at))
  prove every at in 1..steps.size {
    puzzle.read_as(:certain).is_handover(sure[at - 1], sure[at])
  } by {
    certain_handovers(puzzle, steps, first, at)
  }

  prove puzzle.read_as(:certain).is_chain(sure)
}

proof fn certain_handovers(puzzle: Puzzle, steps: [Step], first: Size, at: Size) {
  require never_fails(puzzle, steps) and can_start_in(puzzle, steps, first) and 1 <= at < steps.size
  claim puzzle.read_as(:certain)
    .is_handover(certain_step(puzzle, steps, first, at - 1), certain_step(puzzle, steps, first, at))

  sure_handovers(puzzle, steps, at)
  if at > 1 { sure_handovers(puzzle, steps, at - 1) }
  heard = puzzle.stays[certain_step(puzzle, steps, first, at - 1).heard_in]
  (teller, listener) = (puzzle.stays[steps[at].told_in], puzzle.stays[steps[at].heard_in])
  prove puzzle.is_handover(steps[at - 1], steps[at])
  prove heard.agrees_with(teller)
    and heard.is_in_order()
    and teller.is_in_order()
    and listener.is_in_order()
}
