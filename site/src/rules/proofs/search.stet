// What the search's claims are stated in, and the lemmas that its main loop needs.
part of search

spec fn last(steps: [Step]) -> Step {
  require steps.size > 0

  steps[steps.size - 1]
}

spec fn avoids(steps: [Step], closed: [Size]) -> Bool {
  every step in steps { not closed.has(step.heard_in) }
}

spec fn reaches_listener(puzzle: Puzzle, steps: [Step]) -> Bool {
  puzzle.is_trail(steps) and puzzle.hearer(last(steps)) == some(puzzle.listener)
}

// The route could go on by this step, without having been through its hearer.
spec fn may_follow(puzzle: Puzzle, closed: [Size], route: Route, step: Step) -> Bool {
  route.trail.size > 0
    and puzzle.is_handover(last(route.trail), step)
    and not closed.has(step.heard_in)
    and route.can_spare(puzzle.stays[step.heard_in].person, step.day)
}

// Each kept trail follows the rules, keeps out of the closed stays, and ends in its own stay.
spec fn are_sound(puzzle: Puzzle, closed: [Size], routes: [Route]) -> Bool {
  routes.size == puzzle.stays.size and every at, route in routes {
    if route.trail.size > 0 {
      puzzle.is_trail(route.trail)
        and avoids(route.trail, closed)
        and last(route.trail).heard_in == at
    }
  }
}

spec fn grew_by_one(next: [Route], routes: [Route]) -> Bool {
  every route in next {
    any earlier in routes { route.trail.size <= earlier.trail.size + 1 }
  }
}

// Some of the kept trails have been replaced by sooner ones, which go on from `trail`.
spec fn is_extended(
  puzzle: Puzzle,
  closed: [Size],
  next: [Route],
  routes: [Route],
  trail: [Step],
) -> Bool {
  are_sound(puzzle, closed, next) and is_no_later(next, routes) and every at in 0..next.size {
    next[at].trail.size == routes[at].trail.size or next[at].trail.size == trail.size + 1
  }
}

// A kept trail gets to this step's stay at least as soon as the step does.
spec fn covers(routes: [Route], step: Step) -> Bool {
  step.heard_in < routes.size and routes[step.heard_in].day() <= step.day
}

// It does so without that person, too.
spec fn spares(routes: [Route], step: Step, person: Size) -> Bool {
  step.heard_in < routes.size and routes[step.heard_in].can_spare(person, step.day)
}

spec fn is_no_later(next: [Route], routes: [Route]) -> Bool {
  next.size == routes.size and every at, route in routes { next[at].is_as_soon_as(route) }
}

spec fn covers_witnesses(puzzle: Puzzle, closed: [Size], routes: [Route]) -> Bool {
  every step: Step {
    if puzzle.is_witness(step) and not closed.has(step.heard_in) {
      covers(routes, step) and every person: Size {
        if puzzle.hearer(step) != person { spares(routes, step, person) }
      }
    }
  }
}

// `next` gets where this step does as soon, and can spare whoever the route could, but its hearer.
spec fn follows(puzzle: Puzzle, route: Route, step: Step, next: [Route]) -> Bool {
  covers(next, step) and every person: Size {
    if puzzle.hearer(step) != person and route.can_spare(person, step.day) {
      spares(next, step, person)
    }
  }
}

spec fn covers_handovers(puzzle: Puzzle, closed: [Size], routes: [Route], next: [Route]) -> Bool {
  every route in routes { covers_after(puzzle, closed, route, next) }
}

spec fn covers_after(puzzle: Puzzle, closed: [Size], route: Route, next: [Route]) -> Bool {
  every step: Step {
    if may_follow(puzzle, closed, route, step) { follows(puzzle, route, step, next) }
  }
}

spec fn covers_from(
  puzzle: Puzzle,
  closed: [Size],
  route: Route,
  told_in: Size,
  next: [Route],
) -> Bool {
  every step: Step {
    if step.told_in == told_in
        and step.occasion is none
        and may_follow(puzzle, closed, route, step) {
      follows(puzzle, route, step, next)
    }
  }
}

// The same for the steps at one get-together.
spec fn covers_at(
  puzzle: Puzzle,
  closed: [Size],
  route: Route,
  gathering: Size,
  next: [Route],
) -> Bool {
  every step: Step {
    if step.occasion?.gathering == gathering and may_follow(puzzle, closed, route, step) {
      follows(puzzle, route, step, next)
    }
  }
}

// Each carried trail is a kept one, from the same stay or an earlier home.
spec fn come_from(puzzle: Puzzle, carried: [Route], routes: [Route]) -> Bool {
  carried.size == routes.size
    and routes.size == puzzle.stays.size
    and every told_in, route in carried {
      route.trail.size == 0 or any at, kept in routes {
        route.trail == kept.trail and puzzle.stays[at].leads_to(puzzle.stays[told_in])
      }
    }
}

spec fn is_carried(puzzle: Puzzle, route: Route, heard_in: Size, carried: [Route]) -> Bool {
  carried.size == puzzle.stays.size
    and heard_in < carried.size
    and every told_in, stay in puzzle.stays {
      if puzzle.stays[heard_in].leads_to(stay) { carried[told_in].is_as_soon_as(route) }
    }
}

// Whatever a route could do in a later home, so can the one that was carried there.
proof fn carried_covers(
  puzzle: Puzzle,
  closed: [Size],
  routes: [Route],
  at: Size,
  carried: [Route],
  next: [Route],
) {
  require are_sound(puzzle, closed, routes)
    and come_from(puzzle, carried, routes)
    and at < routes.size
  require is_carried(puzzle, routes[at], at, carried)
  require every told_in, route in carried { covers_from(puzzle, closed, route, told_in, next) }
  require every gathering in 0..puzzle.gatherings.size {
    covers_at(puzzle, closed, routes[at], gathering, next)
  }

  claim covers_after(puzzle, closed, routes[at], next)

  prove every step: Step {
    if may_follow(puzzle, closed, routes[at], step) { follows(puzzle, routes[at], step, next) }
  } by {
    if step.occasion is some(occasion) {
      prove covers_at(puzzle, closed, routes[at], occasion.gathering, next)
    }
  }
}

// It's a trail with nobody in it twice, as a chain is, but it may end with anyone.
spec fn is_path(puzzle: Puzzle, steps: [Step]) -> Bool {
  puzzle.is_trail(steps) and every later in 0..steps.size {
    every earlier in 0..later { puzzle.hearer(steps[earlier]) != puzzle.hearer(steps[later]) }
  }
}

// The routes keep up with a chain as far as one of its steps, and can spare all who come after it.
spec fn keeps_up(puzzle: Puzzle, routes: [Route], chain: [Step], at: Size) -> Bool {
  require puzzle.is_trail(chain) and at < chain.size

  covers(routes, chain[at]) and every later in at + 1..chain.size {
    spares(routes, chain[at], puzzle.stays[chain[later].heard_in].person)
  }
}

spec fn covers_chains(puzzle: Puzzle, closed: [Size], routes: [Route], people: Int) -> Bool {
  every rival: List<Step> {
    if puzzle.is_chain(rival) and avoids(rival, closed) and people <= rival.size {
      people >= 1 and keeps_up(puzzle, routes, rival, people - 1)
    }
  }
}

proof fn keeps_up_once_more(
  puzzle: Puzzle,
  closed: [Size],
  routes: [Route],
  next: [Route],
  chain: [Step],
  at: Size,
) {
  require are_sound(puzzle, closed, routes) and covers_handovers(puzzle, closed, routes, next)
  require is_path(puzzle, chain) and avoids(chain, closed) and 1 <= at < chain.size
  require keeps_up(puzzle, routes, chain, at - 1)
  claim keeps_up(puzzle, next, chain, at)

  kept = routes[chain[at - 1].heard_in]
  prove follows(puzzle, kept, chain[at], next)
}

proof fn one_more_is_covered(
  puzzle: Puzzle,
  closed: [Size],
  routes: [Route],
  next: [Route],
  people: Int,
) {
  require are_sound(puzzle, closed, routes) and covers_handovers(puzzle, closed, routes, next)
  require people >= 1 and covers_chains(puzzle, closed, routes, people)
  claim covers_chains(puzzle, closed, next, people + 1)

  prove every rival: List<Step> {
    if puzzle.is_chain(rival) and avoids(rival, closed) and people < rival.size {
      keeps_up(puzzle, next, rival, people)
    }
  } by {
    keeps_up_once_more(puzzle, closed, routes, next, rival, people)
  }
}

// The routes keep up with every path for this many people, or to its end.
spec fn covers_paths(puzzle: Puzzle, routes: [Route], people: Int) -> Bool {
  people >= 1 and every rival: List<Step> {
    if is_path(puzzle, rival) { keeps_up(puzzle, routes, rival, min(people, rival.size) - 1) }
  }
}

proof fn paths_go_further(puzzle: Puzzle, routes: [Route], next: [Route], people: Int) {
  require are_sound(puzzle, [], routes) and covers_handovers(puzzle, [], routes, next)
  require is_no_later(next, routes) and covers_paths(puzzle, routes, people)
  claim covers_paths(puzzle, next, people + 1)

  prove every rival: List<Step> {
    if is_path(puzzle, rival) {
      keeps_up(puzzle, next, rival, min(people + 1, rival.size) - 1)
    }
  } by {
    if people < rival.size { keeps_up_once_more(puzzle, [], routes, next, rival, people) }
  }
}

proof fn settled_covers_all(
  puzzle: Puzzle,
  closed: [Size],
  routes: [Route],
  chain: [Step],
  at: Size,
) {
  require are_sound(puzzle, closed, routes) and covers_witnesses(puzzle, closed, routes)
  require covers_handovers(puzzle, closed, routes, routes)
  require is_path(puzzle, chain) and avoids(chain, closed) and at < chain.size
  claim keeps_up(puzzle, routes, chain, at)

  if at > 0 {
    settled_covers_all(puzzle, closed, routes, chain, at - 1)
    keeps_up_once_more(puzzle, closed, routes, routes, chain, at)
  }
}

// Nobody is in a chain twice, so no stay is.
proof fn chains_fit_the_stays(puzzle: Puzzle, chain: [Step]) {
  require is_path(puzzle, chain)
  claim chain.size <= puzzle.stays.size

  pigeonhole_in_range(chain, step => step.heard_in, 0, puzzle.stays.size)
}

spec fn open_count(puzzle: Puzzle, closed: [Size]) -> Int {
  range_list(0, puzzle.stays.size).count(at => not closed.has(at))
}

// Each retry closes a stay that was open, so they come to an end.
proof fn closing_leaves_fewer(puzzle: Puzzle, closed: [Size], more: [Size], stay: Size) {
  require stay < puzzle.stays.size and more.has(stay) and not closed.has(stay)
  claim open_count(puzzle, closed + more) < open_count(puzzle, closed)
}

// How many days the get-togethers could have been on. Each retry for a contradiction leaves fewer.
spec fn vague_days(puzzle: Puzzle) -> Int {
  puzzle.gatherings.sum(gathering => gathering.times.spans.sum(span => span.length()))
}

spec fn time_of(puzzle: Puzzle, occasion: Occasion) -> Span {
  require has_time(puzzle, occasion)

  puzzle.gatherings[occasion.gathering].times.spans[occasion.time]
}

spec fn has_time(puzzle: Puzzle, occasion: Occasion) -> Bool {
  occasion.gathering < puzzle.gatherings.size
    and occasion.time < puzzle.gatherings[occasion.gathering].times.spans.size
}

spec fn is_within(puzzle: Puzzle, occasion: Occasion, days: Span) -> Bool {
  has_time(puzzle, occasion)
    and time_of(puzzle, occasion).first <= days.first
    and days.last <= time_of(puzzle, occasion).last
}

// It's the same puzzle, except that this time has only these days.
spec fn is_narrowed(narrow: Puzzle, puzzle: Puzzle, occasion: Occasion, days: Span) -> Bool {
  narrow == Puzzle { ..puzzle, gatherings: narrow.gatherings }
    and narrow.gatherings.size == puzzle.gatherings.size
    and every number, gathering in narrow.gatherings {
      wide = puzzle.gatherings[number]
      gathering.guests == wide.guests
        and gathering.is_one_off == wide.is_one_off
        and gathering.times.spans.size == wide.times.spans.size
        and every time, span in gathering.times.spans {
          span
            == if number == occasion.gathering and time == occasion.time {
              days
            } else {
              wide.times.spans[time]
            }
        }
    }
}

proof fn narrowing_adds_no_chain(puzzle: Puzzle, narrow: Puzzle, occasion: Occasion, days: Span) {
  require puzzle.reading == :hopeful
    and is_within(puzzle, occasion, days)
    and is_narrowed(narrow, puzzle, occasion, days)
  claim every chain: List<Step> {
    if narrow.is_chain(chain) { puzzle.is_chain(chain) }
  }

  prove every before: Step {
    every step: Step {
      if narrow.is_handover(before, step) { puzzle.is_handover(before, step) }
    }
  }
}

proof fn narrowing_keeps_a_chain(
  puzzle: Puzzle,
  narrow: Puzzle,
  occasion: Occasion,
  days: Span,
  chain: [Step],
) {
  require puzzle.reading == :hopeful
    and is_narrowed(narrow, puzzle, occasion, days)
    and puzzle.is_chain(chain)
  require every step in chain {
    if step.occasion == occasion { days.has(step.day) }
  }

  claim narrow.is_chain(chain)

  prove every at in 1..chain.size { narrow.is_handover(chain[at - 1], chain[at]) }
}
