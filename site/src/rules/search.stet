// Finds the chain that has the fewest people.
//
// Hearing a story sooner is never worse than hearing it later in the same stay. So the search keeps
// one trail for each stay, the one that gets there soonest, and allows one more person each round.
//
// Someone who moves within a vague year could seem to hear the story in one home, and then hear it
// again in a home that they had already left. So each stay also keeps how soon the story could come
// without each person on its trail, and nobody is told it before it could have come without them.
import ./calendar { Span }
import ./handover { Occasion, Puzzle, Step, find_contradiction }
import ./routes { Route }
import ./stays { Stay, are_whole_lives }

part proofs/search

// There's one for each stay.
type Routes = List<Route>

// A trail to the listener, which may have someone in it twice. No chain has fewer than `least`
// people.
data Lead { trail: List<Step>, least: Size }

// A get-together whose date is vague could seem to be held early for one handover and late for
// another. It was really either before the later one's day or not, so this then tries both.
pub fn fewest_tellers(puzzle: Puzzle) -> List<Step>? {
  decreases vague_days(puzzle)
  claim if result is some(chain) { puzzle.is_chain(chain) }
  claim every rival: List<Step> {
    if puzzle.is_chain(rival) { result is some(chain) and chain.size <= rival.size }
  }

  claim terminates

  prove every rival: List<Step> {
    if puzzle.is_chain(rival) { rival.size <= puzzle.stays.size }
  } by {
    chains_fit_the_stays(puzzle, rival)
  }

  steps = try shortest_chain(puzzle, [], puzzle.stays.size)
  (one, other) = find_contradiction(steps) else return steps
  occasion = one.occasion else panic("only steps at a get-together contradict each other")
  time = puzzle.gatherings[occasion.gathering].times.spans[occasion.time]
  day = max(one.day, other.day)
  (before, after) =
    (Span { first: time.first, last: day - 1 }, Span { first: day, last: time.last })
  (early, late) = (held_within(puzzle, occasion, before), held_within(puzzle, occasion, after))
  proof narrowing_adds_no_chain(puzzle, early, occasion, before)
  proof narrowing_adds_no_chain(puzzle, late, occasion, after)
  prove every rival: List<Step> {
    if puzzle.is_chain(rival) { early.is_chain(rival) or late.is_chain(rival) }
  } by {
    if rival.any(step => step.occasion == occasion and step.day >= day) {
      narrowing_keeps_a_chain(puzzle, late, occasion, after, rival)
    } else {
      narrowing_keeps_a_chain(puzzle, early, occasion, before, rival)
    }
  }

  first = fewest_tellers(early) else return fewest_tellers(late)
  if first.size <= steps.size { return first }
  second = fewest_tellers(late) else return first
  if second.size < first.size { second } else { first }
}

fn held_within(take puzzle: Puzzle, occasion: Occasion, days: Span) -> Puzzle {
  proved require is_within(puzzle, occasion, days)
  claim is_narrowed(result, old puzzle, occasion, days)
  claim vague_days(result)
    == vague_days(old puzzle) - time_of(old puzzle, occasion).length() + days.length()

  edit gathering = puzzle.gatherings[occasion.gathering]
  gathering.times = gathering.times.narrowed(occasion.time, days)
  puzzle
}

// Looks among the chains of at most `most` people in which nobody hears the story in a `closed`
// stay.
//
// A trail may still have someone in it twice, if the story could also have gone round them. In a
// chain they hear it in the first of those stays and no other, or else not in that one, so this
// tries again both ways.
fn shortest_chain(puzzle: Puzzle, closed: [Size], most: Size) -> List<Step>? {
  decreases open_count(puzzle, closed)
  claim if result is some(chain) { puzzle.is_loose_chain(chain) and chain.size <= most }
  claim every rival: List<Step> {
    if puzzle.is_chain(rival) and avoids(rival, closed) and rival.size <= most {
      result is some(chain) and chain.size <= rival.size
    }
  }

  Lead { trail, least } = try shortest_trail(puzzle, closed, most)
  (one, other) = repeated_stays(puzzle, trail) else return trail
  if one == other { panic("a shortest trail never comes back to the same stay") }
  rest = puzzle.stays_like(one).filter(at => at != one)
  prove every rival: List<Step> {
    if puzzle.is_chain(rival) and avoids(rival, closed) {
      avoids(rival, closed + [one]) or avoids(rival, closed + rest)
    }
  }

  proof closing_leaves_fewer(puzzle, closed, [one], one)
  proof closing_leaves_fewer(puzzle, closed, rest, other)
  first = shortest_chain(puzzle, closed + [one], most)
    else return shortest_chain(puzzle, closed + rest, most)
  if first.size <= least { return first }
  shortest_chain(puzzle, closed + rest, first.size - 1) else first
}

// Two stays in which the same person hears the story.
fn repeated_stays(puzzle: Puzzle, trail: [Step]) -> (Size, Size)? {
  for later in 0..trail.size {
    for earlier in 0..later {
      if puzzle.hearer(trail[earlier]) == puzzle.hearer(trail[later]) {
        return (trail[earlier].heard_in, trail[later].heard_in)
      }
    }
  }

  none
}

fn shortest_trail(puzzle: Puzzle, closed: [Size], most: Size) -> Lead? {
  claim if result is some(lead) {
    reaches_listener(puzzle, lead.trail)
      and avoids(lead.trail, closed)
      and lead.trail.size <= lead.least <= most
  }

  claim every rival: List<Step> {
    if puzzle.is_chain(rival) and avoids(rival, closed) and rival.size <= most {
      result is some(lead) and lead.least <= rival.size
    }
  }

  var routes = witness_routes(puzzle, closed), earlier = Routes()
  for round in 0..most {
    // The kept trails have at most `round + 1` people, and no chain gets anywhere sooner with that
    // many.
    invariant every route in routes { route.trail.size <= round + 1 }
    invariant covers_chains(puzzle, closed, routes, round + 1)

    // No shorter chain reaches the listener, so none is shorter than the first trail that does.
    invariant every rival: List<Step> {
      if puzzle.is_chain(rival) and avoids(rival, closed) { rival.size > round }
    }

    for at, stay in puzzle.stays {
      if stay.person == puzzle.listener and not routes[at].trail.is_empty() {
        return Lead { trail: routes[at].trail, least: round + 1 }
      }
    }

    next = spread(puzzle, closed, routes, earlier)
    if next == routes {
      prove every rival: List<Step> {
        if puzzle.is_chain(rival) and avoids(rival, closed) { covers(routes, last(rival)) }
      } by {
        settled_covers_all(puzzle, closed, routes, rival, rival.size - 1)
      }

      return none
    }

    proof one_more_is_covered(puzzle, closed, routes, next, round + 1)
    (earlier, routes) = (routes, next)
  }

  none
}

// For each stay, whether a trail gets to its person by its end. The trail may have someone in it
// twice.
pub fn reached_stays(puzzle: Puzzle) -> List<Bool> {
  claim result.size == puzzle.stays.size
  claim every at, stay in puzzle.stays {
    every rival: List<Step> {
      if are_whole_lives(puzzle.stays)
          and stay.is_last
          and puzzle.told_to(stay.person).is_chain(rival) {
        result[at]
      }
    }
  }

  var routes = witness_routes(puzzle, []), earlier = Routes()
  for round in 0..puzzle.stays.size {
    invariant are_sound(puzzle, [], routes) and covers_witnesses(puzzle, [], routes)
    invariant covers_paths(puzzle, routes, round + 1)

    next = spread(puzzle, [], routes, earlier)
    proof paths_go_further(puzzle, routes, next, round + 1)
    if next == routes { break }
    (earlier, routes) = (routes, next)
  }

  prove every rival: List<Step> {
    if is_path(puzzle, rival) { covers(routes, last(rival)) }
  } by {
    chains_fit_the_stays(puzzle, rival)
    if covers_handovers(puzzle, [], routes, routes) {
      settled_covers_all(puzzle, [], routes, rival, rival.size - 1)
    }
  }

  carried_on(puzzle, routes, []).map(route => not route.trail.is_empty())
}

// Whether the story has got everywhere that it can within this many rounds, and the first trail to
// each person has nobody in it twice and no contradiction. If so, one short pass finds the chain to
// any listener.
pub fn needs_no_retries(puzzle: Puzzle, rounds: Size) -> Bool {
  var routes = witness_routes(puzzle, []), earlier = Routes(), reached = Set<Size>()
  for _ in 0..rounds {
    for at, route in routes {
      is_first = not route.trail.is_empty() and reached.add(puzzle.stays[at].person)
      if is_first and repeated_stays(puzzle, route.trail) is not none { return false }
      if is_first and find_contradiction(route.trail) is not none { return false }
    }

    next = spread(puzzle, [], routes, earlier)
    if next == routes { return true }
    (earlier, routes) = (routes, next)
  }

  false
}

fn witness_routes(puzzle: Puzzle, closed: [Size]) -> Routes {
  claim are_sound(puzzle, closed, result) and covers_witnesses(puzzle, closed, result)
  claim every route in result { route.trail.size <= 1 }

  var routes = Routes()
  for at, stay in puzzle.stays {
    day = max(
      puzzle.reading.start(puzzle.news.when),
      stay.hears_from(puzzle.reading, puzzle.memory_age),
    )
    step = Step { told_in: at, heard_in: at, day }
    saw_it = puzzle.is_witness(step) and not closed.has(at)
    routes.push(if saw_it { Route {}.then(step, stay.person) } else { Route {} })
  }

  routes
}

// Lets everyone who has the story tell it once more, at a get-together or in any home from the one
// where they heard it.
fn spread(puzzle: Puzzle, closed: [Size], routes: Routes, earlier: Routes) -> Routes {
  proved require are_sound(puzzle, closed, routes)
    and covers_handovers(puzzle, closed, earlier, routes)
  claim are_sound(puzzle, closed, result)
    and is_no_later(result, routes)
    and grew_by_one(result, routes)
  claim covers_handovers(puzzle, closed, routes, result)

  var next = told_at_gatherings(puzzle, closed, routes, earlier)
  spec gathered = next
  carried = carried_on(puzzle, routes, earlier)
  by_place = stays_by(puzzle, stay => stay.place)
  for told_in, route in carried {
    invariant are_sound(puzzle, closed, next)
      and is_no_later(next, routes)
      and is_no_later(next, gathered)
      and grew_by_one(next, routes)
    invariant every done in 0..told_in { covers_from(puzzle, closed, carried[done], done, next) }

    if not route.trail.is_empty() and by_place.get(puzzle.stays[told_in].place) is some(neighbors) {
      tell_everyone(puzzle, closed, route, told_in, neighbors, edit next)
    }
  }

  prove every at, route in routes { covers_after(puzzle, closed, route, next) } by {
    if is_new(routes, earlier, at) { carried_covers(puzzle, closed, routes, at, carried, next) }
  }

  next
}

// For each stay, the best that its person brings to it from there or from an earlier home. A route
// that's the same as in the `earlier` round is left out, since it has already been followed.
fn carried_on(puzzle: Puzzle, routes: Routes, earlier: Routes) -> Routes {
  proved require routes.size == puzzle.stays.size
  claim come_from(puzzle, result, routes)
  claim every at, route in routes {
    if is_new(routes, earlier, at) { is_carried(puzzle, route, at, result) }
  }

  by_person = stays_by(puzzle, stay => stay.person)
  var carried = List.filled(routes.size, Route {})
  for heard_in, heard in puzzle.stays {
    invariant come_from(puzzle, carried, routes)
    invariant every at in 0..heard_in {
      if is_new(routes, earlier, at) { is_carried(puzzle, routes[at], at, carried) }
    }

    if not is_new(routes, earlier, heard_in) { continue }
    own = by_person.get(heard.person) else panic("every stay is in a group")
    spec before = carried
    for done, told_in in own {
      invariant come_from(puzzle, carried, routes) and is_no_later(carried, before)
      invariant every at in own[..done] {
        if at < routes.size and heard.leads_to(puzzle.stays[at]) {
          carried[at].is_as_soon_as(routes[heard_in])
        }
      }

      if heard.leads_to(puzzle.stays[told_in]) {
        carried[told_in] = carried[told_in].best_with(routes[heard_in])
      }
    }
  }

  carried
}

fn is_new(routes: Routes, earlier: Routes, at: Size) -> Bool {
  not routes[at].trail.is_empty() and not (at < earlier.size and earlier[at] == routes[at])
}

// The positions of the stays that have each key.
fn stays_by<K: Key + Copy>(puzzle: Puzzle, key: fn(Stay) -> K) -> Map<K, List<Size>> {
  claim every at, stay in puzzle.stays { result.get(key(stay)) is some(group) and group.has(at) }

  var groups = Map<K, List<Size>>()
  for at, stay in puzzle.stays { groups.get_or_insert(key(stay), []).push(at) }
  groups
}

// `neighbors` are the stays in the teller's place.
fn tell_everyone(
  puzzle: Puzzle,
  closed: [Size],
  route: Route,
  told_in: Size,
  neighbors: [Size],
  edit next: Routes,
) {
  proved require told_in < puzzle.stays.size and every at, stay in puzzle.stays {
    if stay.place == puzzle.stays[told_in].place { neighbors.has(at) }
  }

  proved require puzzle.is_trail(route.trail) and avoids(route.trail, closed)
  proved require are_sound(puzzle, closed, next)
  claim is_extended(puzzle, closed, next, old next, route.trail)
  claim covers_from(puzzle, closed, route, told_in, next)

  before = route.trail[route.trail.size - 1]
  teller = puzzle.stays[told_in]
  ready = max(before.day, teller.first_day(puzzle.reading, puzzle.memory_age))
  for done, heard_in in neighbors {
    invariant every step: Step {
      if step.told_in == told_in
          and step.occasion is none
          and neighbors[..done].has(step.heard_in)
          and may_follow(puzzle, closed, route, step) {
        follows(puzzle, route, step, next)
      }
    }

    stay = puzzle.stays[heard_in]
    if stay.left.last < ready or stay.arrived.first > teller.left.last { continue }
    together = max(ready, stay.hears_from(puzzle.reading, puzzle.memory_age))
    step = Step { told_in, heard_in, day: max(together, route.day_without(stay.person)) }
    if next[heard_in].gains_from(route, step, stay.person)
        and puzzle.is_handover(before, step)
        and not closed.has(heard_in) {
      next[heard_in] = next[heard_in].best_with(route.then(step, stay.person))
    }
  }
}

// The routes, once each that's new has been told at all of its person's get-togethers.
fn told_at_gatherings(puzzle: Puzzle, closed: [Size], routes: Routes, earlier: Routes) -> Routes {
  proved require are_sound(puzzle, closed, routes)
  claim are_sound(puzzle, closed, result)
    and is_no_later(result, routes)
    and grew_by_one(result, routes)
  claim every at, route in routes {
    every number in 0..puzzle.gatherings.size {
      if is_new(routes, earlier, at) { covers_at(puzzle, closed, route, number, result) }
    }
  }

  var next = copy routes
  for number, gathering in puzzle.gatherings {
    invariant are_sound(puzzle, closed, next)
      and is_no_later(next, routes)
      and grew_by_one(next, routes)

    spec before = next
    guests = List.filled_by(puzzle.stays.size, at => Size(at)).filter(at => {
      puzzle.stays[at].home == 0 and gathering.guests.has(puzzle.stays[at].person)
    })

    for at, route in routes {
      invariant are_sound(puzzle, closed, next)
        and is_no_later(next, before)
        and grew_by_one(next, routes)
      invariant every done in 0..at {
        if is_new(routes, earlier, done) { covers_at(puzzle, closed, routes[done], number, next) }
      }

      if is_new(routes, earlier, at) and gathering.guests.has(puzzle.stays[at].person) {
        tell_guests(puzzle, closed, route, number, guests, edit next)
      }
    }
  }

  next
}

// `guests` are the first stays of those at that get-together.
fn tell_guests(
  puzzle: Puzzle,
  closed: [Size],
  route: Route,
  gathering: Size,
  guests: [Size],
  edit next: Routes,
) {
  proved require gathering < puzzle.gatherings.size and every at, stay in puzzle.stays {
    if stay.home == 0 and puzzle.gatherings[gathering].guests.has(stay.person) { guests.has(at) }
  }

  proved require puzzle.is_trail(route.trail) and avoids(route.trail, closed)
  proved require are_sound(puzzle, closed, next)
  claim is_extended(puzzle, closed, next, old next, route.trail)
  claim covers_at(puzzle, closed, route, gathering, next)

  before = route.trail[route.trail.size - 1]
  for done, heard_in in guests {
    invariant every step: Step {
      if step.occasion?.gathering == gathering
          and guests[..done].has(step.heard_in)
          and may_follow(puzzle, closed, route, step) {
        follows(puzzle, route, step, next)
      }
    }

    hearer = puzzle.stays[heard_in].person
    step =
      first_chance(puzzle, before, gathering, heard_in, route.day_without(hearer)) else continue
    if next[heard_in].gains_from(route, step, hearer)
        and puzzle.is_handover(before, step)
        and not closed.has(heard_in) {
      next[heard_in] = next[heard_in].best_with(route.then(step, hearer))
    }
  }
}

// The soonest step at this get-together, on or after the day `from`. If it isn't fair, none is.
pub fn first_chance(
  puzzle: Puzzle,
  before: Step,
  gathering: Size,
  heard_in: Size,
  from: Int,
) -> Step? {
  claim if result is some(step) {
    step.heard_in == heard_in and step.occasion?.gathering == gathering
  }

  claim every rival: Step {
    if rival.heard_in == heard_in
        and rival.occasion?.gathering == gathering
        and from <= rival.day
        and puzzle.is_handover(before, rival) {
      result is some(step) and step.day <= rival.day and puzzle.is_handover(before, step)
    }
  }

  times = puzzle.gatherings[gathering].times
  ready = puzzle.ready_from(before.day, puzzle.stays[before.heard_in], puzzle.stays[heard_in])
  soonest = max(ready, from)
  time = max(
    times.count_over(soonest),
    if puzzle.reading == :certain { times.count_begun(ready) } else { 0 },
  )
  day = max(soonest, puzzle.reading.start(try times.spans.get(time)))
  Step { told_in: before.heard_in, heard_in, day, occasion: Occasion { gathering, time } }
}
