// Why a chain's marks can be trusted, and why the shortest has none that's needless.
part of chain

spec fn leaves_plain_links_unmarked(puzzle: Puzzle, chain: Chain) -> Bool {
  puzzle.is_trail(chain.steps)
    and chain.links.size < chain.steps.size
    and every at, link in chain.links {
      if puzzle.gatherings.is_empty() and is_plainly_sure(puzzle, chain.steps, at + 1) {
        link.is_sure
      }
    }
}

spec fn has_no_needless_marks(puzzle: Puzzle, chain: Chain) -> Bool {
  puzzle.is_trail(chain.steps)
    and chain.links.size < chain.steps.size
    and every at, link in chain.links {
      if link.is_guess() { could_fail(puzzle, chain.steps, at + 1) }
    }
}

spec fn is_shortest(puzzle: Puzzle, steps: [Step]) -> Bool {
  puzzle.is_chain(steps) and every rival: List<Step> {
    if puzzle.is_chain(rival) { steps.size <= rival.size }
  }
}

proof fn shortest_chains_need_their_marks(puzzle: Puzzle, chain: Chain) {
  require puzzle.has_only_homes() and puzzle.reading == :hopeful
  require is_shortest(puzzle, chain.steps) and leaves_plain_links_unmarked(puzzle, chain)
  claim has_no_needless_marks(puzzle, chain)

  prove every at, link in chain.links {
    if link.is_guess() { could_fail(puzzle, chain.steps, at + 1) }
  } by {
    other_links_can_fail(puzzle, chain.steps, at + 1)
  }
}

proof fn other_links_can_fail(puzzle: Puzzle, steps: [Step], at: Size) {
  require puzzle.has_only_homes() and puzzle.reading == :hopeful
  require is_shortest(puzzle, steps) and 1 <= at < steps.size
  require not is_plainly_sure(puzzle, steps, at)
  claim could_fail(puzzle, steps, at)

  step = steps[at]
  (teller, listener) = (puzzle.stays[step.told_in], puzzle.stays[step.heard_in])
  if not surely_meet(teller, listener, puzzle.memory_age) {
    worlds.doubtful_meetings_can_fail(puzzle, steps, at)
  } else if at == 1 {
    leaves_first = teller.last_day(:certain) < listener.last_day(:certain)
    worlds.late_news_can_fail(
      puzzle,
      steps,
      if leaves_first { step.told_in } else { step.heard_in },
    )
  } else {
    // The teller might hear after the listener has left, so can't have moved in between.
    before = steps[at - 1]
    prove puzzle.stays[before.heard_in] == teller
    day = max(before.day, listener.hears_from(:hopeful, puzzle.memory_age))
    direct = Step { told_in: before.told_in, heard_in: step.heard_in, day }

    // Then whoever told them could have told the listener, and this chain wouldn't be the shortest.
    prove puzzle.is_handover(steps[at - 2], direct)
    short_cuts_make_shorter_chains(puzzle, steps, at, direct)
  }
}

proof fn short_cuts_make_shorter_chains(puzzle: Puzzle, steps: [Step], at: Size, direct: Step) {
  require puzzle.gatherings.is_empty()
    and puzzle.is_chain(steps)
    and 2 <= at < steps.size
    and puzzle.is_handover(steps[at - 2], direct)
  require direct.heard_in == steps[at].heard_in and direct.day <= steps[at].day
  claim not is_shortest(puzzle, steps)

  shorter = steps[..at - 1] + [direct] + steps[at + 1..]

  prove puzzle.is_trail(shorter)
  prove puzzle.is_chain(shorter)
}

proof fn marks_tell_the_truth(puzzle: Puzzle, chain: Chain) {
  require puzzle.has_only_homes()
    and is_fair(puzzle, chain)
    and has_no_needless_marks(puzzle, chain)
  claim has_true_marks(puzzle, chain)

  prove every at, link in chain.links {
    link.is_guess() or not could_fail(puzzle, chain.steps, at + 1)
  }

  if never_fails(puzzle, chain.steps) {
    sure_chains.sure_witnesses(puzzle, chain.steps)
    prove every at in 1..chain.steps.size { not could_fail(puzzle, chain.steps, at) }
  }

  if chain.is_unmarked() { unmarked_chains_never_fail(puzzle, chain) }
}

proof fn unmarked_chains_never_fail(puzzle: Puzzle, chain: Chain) {
  require is_fair(puzzle, chain) and chain.is_unmarked()
  claim never_fails(puzzle, chain.steps)

  prove every at in 1..chain.steps.size { always_works(puzzle, chain.steps, at) } by {
    prove not chain.links[at - 1].is_guess()
  }

  prove every world: World {
    if is_true_to_life(puzzle, world) {
      saw_it(puzzle, chain.steps, world)
        and every at in 1..chain.steps.size { works(puzzle, chain.steps, world, at) }
    }
  } by {
    prove surely_witnessed(puzzle, puzzle.stays[chain.steps[0].heard_in], world.happened)
    prove puzzle.stays[chain.steps[0].heard_in].allows(world.truths[chain.steps[0].heard_in])
    sure_links_make_a_sure_chain(puzzle, chain.steps, world, chain.steps.size)
  }
}
