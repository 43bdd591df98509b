// Finds the chain that has the fewest people.
//
// Hearing a story sooner is never worse than hearing it later in the same stay. So the search keeps
// one trail for each stay, the one that gets there soonest, and allows one more person each round.
import ./handover { Puzzle, Step }

part proofs/search

// Each stay's best trail so far, which is empty if the story hasn't got there.
type Trails = List<List<Step>>

pub fn fewest_tellers(puzzle: Puzzle) -> List<Step>? {
  claim if result is some(chain) { puzzle.is_chain(chain) }
  claim every rival: List<Step> {
    if puzzle.is_chain(rival) { result is some(chain) and chain.size <= rival.size }
  }

  shortest_chain(puzzle, [])
}

// The shortest trail may use someone twice, to get the story back to a home that they had left
// earlier in the same year. A chain has them hear it in at most one of those two stays, so this
// tries again with each one closed.
fn shortest_chain(puzzle: Puzzle, closed: [Size]) -> List<Step>? {
  claim if result is some(chain) { puzzle.is_chain(chain) }
  claim every rival: List<Step> {
    if puzzle.is_chain(rival) and avoids(rival, closed) {
      result is some(chain) and chain.size <= rival.size
    }
  }

  trail = try shortest_trail(puzzle, closed)
  (one, other) = repeated_stays(puzzle, trail) else return trail
  if one == other { panic("a shortest trail never comes back to the same stay") }
  prove every rival: List<Step> {
    if puzzle.is_chain(rival) and avoids(rival, closed) {
      avoids(rival, closed + [one]) or avoids(rival, closed + [other])
    }
  }

  shorter(shortest_chain(puzzle, closed + [one]), shortest_chain(puzzle, closed + [other]))
}

fn shorter(take first: List<Step>?, take second: List<Step>?) -> List<Step>? {
  if second is some(b) and not (first is some(a) and a.size <= b.size) { second } else { first }
}

// Two stays in which the same person hears the story.
fn repeated_stays(puzzle: Puzzle, trail: [Step]) -> (Size, Size)? {
  for later in 0..trail.size {
    for earlier in 0..later {
      if puzzle.hearer(trail[earlier]) == puzzle.hearer(trail[later]) {
        return (trail[earlier].heard_in, trail[later].heard_in)
      }
    }
  }

  none
}

// Nobody may hear the story in a stay that's `closed`.
fn shortest_trail(puzzle: Puzzle, closed: [Size]) -> List<Step>? {
  claim if result is some(trail) { reaches_listener(puzzle, trail) }
  claim every rival: List<Step> {
    if reaches_listener(puzzle, rival) and avoids(rival, closed) {
      result is some(trail) and trail.size <= rival.size
    }
  }

  var trails = witness_trails(puzzle, closed), earlier = Trails()
  spec var people = 1
  loop {
    // The kept trails have at most `people` people, and no other trail of that length gets anywhere
    // sooner. No shorter one reaches the listener, so the first that does is the shortest.
    invariant people >= 1 and every trail in trails { trail.size <= people }
    invariant covers_trails(puzzle, closed, trails, people)
    invariant every rival: List<Step> {
      if reaches_listener(puzzle, rival) and avoids(rival, closed) { rival.size >= people }
    }

    for at, stay in puzzle.stays {
      if stay.person == puzzle.listener and not trails[at].is_empty() { return trails[at] }
    }

    next = spread(puzzle, closed, trails, earlier)
    if next == trails {
      prove every rival: List<Step> {
        if puzzle.is_trail(rival) and avoids(rival, closed) { covers(trails, last(rival)) }
      } by {
        settled_covers_all(puzzle, closed, trails, rival)
      }

      return none
    }

    prove every rival: List<Step> {
      if puzzle.is_trail(rival) and avoids(rival, closed) and rival.size <= people + 1 {
        covers(next, last(rival))
      }
    } by {
      one_more_is_covered(puzzle, closed, trails, next, people, rival)
    }

    (earlier, trails) = (trails, next)
    spec people += 1
  }
}

// For each stay, whether the story could have been heard in it, by a trail of any length.
pub fn reached_stays(puzzle: Puzzle) -> List<Bool> {
  var trails = witness_trails(puzzle, []), earlier = Trails()
  loop {
    next = spread(puzzle, [], trails, earlier)
    if next == trails { return trails.map(trail => not trail.is_empty()) }
    (earlier, trails) = (trails, next)
  }
}

fn witness_trails(puzzle: Puzzle, closed: [Size]) -> Trails {
  claim are_sound(puzzle, result) and covers_witnesses(puzzle, closed, result)
  claim every trail in result { trail.size <= 1 }

  var trails = Trails()
  for at, stay in puzzle.stays {
    day = max(
      puzzle.reading.start(puzzle.news.when),
      stay.hears_from(puzzle.reading, puzzle.memory_age),
    )
    step = Step { told_in: at, heard_in: at, day }
    trails.push(if puzzle.is_witness(step) and not closed.has(at) { [step] } else { [] })
  }

  trails
}

// Lets everyone who has the story tell it once more, in any home from the one where they heard it.
// A trail that's the same as in the `earlier` round has already been followed.
fn spread(puzzle: Puzzle, closed: [Size], trails: Trails, earlier: Trails) -> Trails {
  proved require are_sound(puzzle, trails) and covers_handovers(puzzle, closed, earlier, trails)
  claim are_sound(puzzle, result) and is_no_later(result, trails) and grew_by_one(result, trails)
  claim covers_handovers(puzzle, closed, trails, result)

  var next = copy trails
  for heard_in, trail in trails {
    is_followed = heard_in < earlier.size and earlier[heard_in] == trail
    if not trail.is_empty() and not is_followed { carry_on(puzzle, closed, trail, edit next) }
  }

  next
}

fn carry_on(puzzle: Puzzle, closed: [Size], trail: [Step], edit next: Trails) {
  proved require puzzle.is_trail(trail) and are_sound(puzzle, next)
  claim is_extended(puzzle, next, old next, trail)
  claim covers_after(puzzle, closed, last(trail), next)

  heard = puzzle.stays[trail[trail.size - 1].heard_in]
  for told_in, stay in puzzle.stays {
    invariant every step: Step {
      if step.told_in < told_in and may_follow(puzzle, closed, last(trail), step) {
        covers(next, step)
      }
    }

    if stay.person == heard.person and stay.home >= heard.home {
      tell_everyone(puzzle, closed, trail, told_in, edit next)
    }
  }
}

fn tell_everyone(puzzle: Puzzle, closed: [Size], trail: [Step], told_in: Size, edit next: Trails) {
  proved require puzzle.is_trail(trail) and are_sound(puzzle, next)
  claim is_extended(puzzle, next, old next, trail)
  claim every step: Step {
    if step.told_in == told_in and may_follow(puzzle, closed, last(trail), step) {
      covers(next, step)
    }
  }

  before = trail[trail.size - 1]
  (place, gone) = (puzzle.stays[told_in].place, puzzle.stays[told_in].left.last)
  ready = max(before.day, puzzle.stays[told_in].first_day(puzzle.reading, puzzle.memory_age))
  for heard_in, stay in puzzle.stays {
    if stay.place != place or stay.left.last < ready or stay.arrived.first > gone { continue }
    if closed.has(heard_in) { continue }
    step = Step {
      told_in,
      heard_in,
      day: max(ready, stay.hears_from(puzzle.reading, puzzle.memory_age)),
    }

    is_sooner = not (next[heard_in].last() is some(known) and known.day <= step.day)
    if is_sooner and puzzle.is_handover(before, step) { next[heard_in] = trail + [step] }
  }
}
