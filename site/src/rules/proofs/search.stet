// What the search's claims are stated in, and the two lemmas that its main loop needs.
part of search

spec fn last(steps: [Step]) -> Step {
  require steps.size > 0

  steps[steps.size - 1]
}

spec fn avoids(steps: [Step], closed: [Size]) -> Bool {
  every step in steps { not closed.has(step.heard_in) }
}

spec fn reaches_listener(puzzle: Puzzle, steps: [Step]) -> Bool {
  puzzle.is_trail(steps) and puzzle.hearer(last(steps)) == some(puzzle.listener)
}

spec fn may_follow(puzzle: Puzzle, closed: [Size], before: Step, step: Step) -> Bool {
  puzzle.is_handover(before, step) and not closed.has(step.heard_in)
}

// Each kept trail follows the rules, and ends in its own stay.
spec fn are_sound(puzzle: Puzzle, trails: [List<Step>]) -> Bool {
  trails.size == puzzle.stays.size and every at, trail in trails {
    if trail.size > 0 { puzzle.is_trail(trail) and last(trail).heard_in == at }
  }
}

spec fn grew_by_one(next: [List<Step>], trails: [List<Step>]) -> Bool {
  every trail in next {
    any earlier in trails { trail.size <= earlier.size + 1 }
  }
}

// Some of the kept trails have been replaced by sooner ones, which go on from `trail`.
spec fn is_extended(
  puzzle: Puzzle,
  next: [List<Step>],
  trails: [List<Step>],
  trail: [Step],
) -> Bool {
  are_sound(puzzle, next) and is_no_later(next, trails) and every at in 0..next.size {
    next[at].size == trails[at].size or next[at].size == trail.size + 1
  }
}

// A kept trail gets to this step's stay at least as soon as the step does.
spec fn covers(trails: [List<Step>], step: Step) -> Bool {
  step.heard_in < trails.size
    and trails[step.heard_in].size > 0
    and last(trails[step.heard_in]).day <= step.day
}

spec fn is_no_later(next: [List<Step>], trails: [List<Step>]) -> Bool {
  next.size == trails.size and every at, trail in trails {
    if trail.size > 0 { next[at].size > 0 and last(next[at]).day <= last(trail).day }
  }
}

spec fn covers_witnesses(puzzle: Puzzle, closed: [Size], trails: [List<Step>]) -> Bool {
  every step: Step {
    if puzzle.is_witness(step) and not closed.has(step.heard_in) { covers(trails, step) }
  }
}

spec fn covers_handovers(
  puzzle: Puzzle,
  closed: [Size],
  trails: [List<Step>],
  next: [List<Step>],
) -> Bool {
  every trail in trails {
    if trail.size > 0 { covers_after(puzzle, closed, last(trail), next) }
  }
}

spec fn covers_after(puzzle: Puzzle, closed: [Size], before: Step, next: [List<Step>]) -> Bool {
  every step: Step {
    if may_follow(puzzle, closed, before, step) { covers(next, step) }
  }
}

spec fn covers_trails(puzzle: Puzzle, closed: [Size], trails: [List<Step>], people: Int) -> Bool {
  every rival: List<Step> {
    if puzzle.is_trail(rival) and avoids(rival, closed) and rival.size <= people {
      covers(trails, last(rival))
    }
  }
}

proof fn one_more_is_covered(
  puzzle: Puzzle,
  closed: [Size],
  trails: [List<Step>],
  next: [List<Step>],
  people: Int,
  rival: [Step],
) {
  require people >= 1
    and are_sound(puzzle, trails)
    and covers_trails(puzzle, closed, trails, people)
  require is_no_later(next, trails) and covers_handovers(puzzle, closed, trails, next)
  require puzzle.is_trail(rival) and avoids(rival, closed) and rival.size <= people + 1
  claim covers(next, last(rival))

  if rival.size > people {
    shorter_rival = rival[..rival.size - 1]
    prove puzzle.is_trail(shorter_rival) and avoids(shorter_rival, closed)
    prove covers(trails, last(shorter_rival))
    kept = trails[last(shorter_rival).heard_in]
    prove may_follow(puzzle, closed, last(kept), last(rival))
  }
}

proof fn settled_covers_all(puzzle: Puzzle, closed: [Size], trails: [List<Step>], rival: [Step]) {
  require every at, trail in trails {
    if trail.size > 0 { last(trail).heard_in == at }
  }

  require covers_witnesses(puzzle, closed, trails)
    and covers_handovers(puzzle, closed, trails, trails)
  require puzzle.is_trail(rival) and avoids(rival, closed)
  claim covers(trails, last(rival))

  prove every at in 0..rival.size { covers(trails, rival[at]) }
}
