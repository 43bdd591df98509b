// What became of one event's story in one family.
import ./calendar { Day, is_real, span_between }
import ./chain { Chain, find_chain, has_true_marks, is_fair }
import ./family { Event }
import ./get_togethers { Gathering }
import ./handover { News, Puzzle, Step }
import ./links { are_days_for, leave_time }
import ./lives { Lives }
import ./local_moves { without_local_moves }
import ./proofs/real_chains { never_fails }
import ./search
import ./stays { MemoryAge, Stay, are_stays_of, are_whole_lives, stays_of }

// Why a story couldn't have got to the child. A story that's `lost` was last known in that stay.
pub type DeadEnd = too_young | no_home | no_witness | lost(Stay)

// `fewest` may rely on guesses, and `without_guesses` never does.
pub type Story = told(fewest: Chain, without_guesses: Chain?) | untold(DeadEnd)

pub fn Story.of(event: Event, lives: Lives, memory_age: MemoryAge, today: Day) -> Story {
  spec asked = puzzle_for(event, lives, memory_age, today)

  // The story is told if it could have been, by as few people as could be.
  claim every rival: List<Step> {
    if asked.is_chain(rival) {
      result is :told(fewest, _) and fewest.steps.size <= rival.size
    }
  }

  claim if result is :told(fewest, _) {
    is_fair(asked, fewest)
      and (if fewest.is_unmarked() { never_fails(asked, fewest.steps) })
      and if lives.gatherings.is_empty() { has_true_marks(asked, fewest) }
  }

  claim if result is :told(_, some(sure)) {
    is_fair(asked, sure) and sure.is_unmarked() and never_fails(asked, sure.steps)
  }

  // If a chain is sure to work, leaving out guesses finds one as short, and only a shorter guess is
  // shown before it.
  claim every rival: List<Step> {
    if lives.gatherings.is_empty() and never_fails(asked, rival) {
      result is :told(fewest, some(sure))
        and sure.steps.size <= rival.size
        and (fewest.is_unmarked() or fewest.steps.size < rival.size)
    }
  }

  // A story that's lost is left with someone who could really have known it.
  claim if result is :untold(:lost(last)) { could_reach(asked, last.person) }

  // That's never someone who has died, if there's anyone living whom the child could still ask.
  claim if result is :untold(:lost(last)) and not lives.is_living(last.person) {
    every person in 1..lives.lives.size {
      if lives.is_living(person) { not could_reach(asked, person) }
    }
  }

  claim terminates

  puzzle = puzzle_for(event, lives, memory_age, today)
  fewest = find_chain(puzzle) else return :untold(dead_end(puzzle, lives))
  without_guesses = if fewest.guess_count() == 0 {
    some(copy fewest)
  } else {
    find_chain(puzzle.read_as(:certain))
  }

  :told(fewest, without_guesses)
}

// These don't limit a search. They only say which are short enough for the page to wait for.
const quick_stays = 400
const quick_rounds = 16
const quick_pairs = quick_stays * quick_stays

// Whether `Story.of` takes only a few short passes. Finding that out is always quick too.
pub fn is_quick(event: Event, lives: Lives, memory_age: MemoryAge, today: Day) -> Bool {
  puzzle = puzzle_for(event, lives, memory_age, today)
  puzzle.stays.size <= quick_stays
    and puzzle.gatherings.sum(it => pairs_at(it, puzzle)) <= quick_pairs
    and search.needs_no_retries(puzzle, quick_rounds)
    and search.needs_no_retries(puzzle.read_as(:certain), quick_rounds)
}

// In one round, each guest may tell each other from every stay that they could have heard it in.
fn pairs_at(gathering: Gathering, puzzle: Puzzle) -> Int {
  puzzle.stays.count(stay => gathering.guests.has(stay.person)) * gathering.guests.size
}

spec fn could_reach(puzzle: Puzzle, person: Size) -> Bool {
  any steps: List<Step> { puzzle.told_to(person).is_chain(steps) }
}

fn puzzle_for(event: Event, lives: Lives, memory_age: MemoryAge, today: Day) -> Puzzle {
  claim are_stays_of(result.stays, lives.lives.map(without_local_moves))
    and are_whole_lives(result.stays)
  claim every person in 0..lives.lives.size {
    any stay in result.stays { stay.person == person and stay.is_last }
  }

  claim if lives.has_living_guests() { result.has_living_guests() }
  claim result.listener == 0 and result.memory_age == memory_age and result.reading == :hopeful
  claim result.news.when == event.days(today) and result.gatherings == lives.gatherings
  claim if is_real(today) and lives.have_real_dates() { result.has_real_dates() }

  claim (result.news.place is none) == event.place.is_blank()
  claim if result.news.place is some(number) {
    number == (lives.places.find(event.place) else lives.places.towns.size)
  }

  // A place that nobody has named gets a number of its own, so that it isn't taken for everywhere.
  place: Size? = if event.place.is_blank() {
    none
  } else {
    lives.places.find(event.place) else lives.places.towns.size
  }

  news = News { when: event.days(today), place }
  Puzzle {
    stays: stays_of(lives.lives),
    news,
    listener: 0,
    memory_age,
    reading: :hopeful,
    gatherings: lives.gatherings,
  }
}

fn dead_end(puzzle: Puzzle, lives: Lives) -> DeadEnd {
  own_stays = puzzle.stays.filter(stay => stay.person == puzzle.listener)
  if not own_stays.any(stay => puzzle.is_old_enough(stay, stay.died.last)) { return :too_young }

  last = last_bearer(puzzle, lives) else return :no_witness
  is_guest = puzzle.gatherings.any(it => it.guests.has(puzzle.listener))
  if own_stays.all(stay => stay.place is none) and not is_guest { :no_home } else { :lost(last) }
}

// The last home of whoever could have known the story latest, taking the living first. One pass
// rules most people out, but it may get to someone by using a person twice, so it takes a search to
// be sure of them.
fn last_bearer(puzzle: Puzzle, lives: Lives) -> Stay? {
  claim if result is some(last) { could_reach(puzzle, last.person) }
  claim if are_whole_lives(puzzle.stays)
      and result is some(last)
      and not lives.is_living(last.person) {
    every stay in puzzle.stays {
      if stay.is_last and stay.person != puzzle.listener and lives.is_living(stay.person) {
        not could_reach(puzzle, stay.person)
      }
    }
  }

  reached = search.reached_stays(puzzle)
  var hopefuls = List<Stay>()
  for at, stay in puzzle.stays {
    invariant every done, other in puzzle.stays[..at] {
      if reached[done] and other.is_last and other.person != puzzle.listener { hopefuls.has(other) }
    }

    if reached[at] and stay.is_last and stay.person != puzzle.listener { hopefuls.push(stay) }
  }

  hopefuls.sort_by(it => (not lives.is_living(it.person), -it.last_day(:hopeful), -it.home))
  prove every at, stay in puzzle.stays {
    if reached[at] and stay.is_last and stay.person != puzzle.listener { hopefuls.has(stay) }
  }

  for at, stay in hopefuls {
    invariant every tried in hopefuls[..at] { not could_reach(puzzle, tried.person) }

    if search.fewest_tellers(puzzle.told_to(stay.person)) is not none { return stay }
  }

  none
}

// One way that it could have gone: a day for the event, and then one in each link's shared years.
pub fn likely_days(chain: Chain) -> List<Day> {
  claim result.size == chain.links.size + 1
  claim chain.seen.has(result[0]) and every at, link in chain.links {
    link.could_be_on(result[at + 1]) and result[at] <= result[at + 1]
  }

  claim if chain.has_real_days() {
    every day in result { is_real(day) }
  }

  latest = latest_days(chain) else panic("each link leaves time for the next")
  var days: List<Day> = [min(chain.seen.typical_day(), latest[0])]
  for at, link in chain.links {
    invariant days.size == at + 1 and days[at] <= latest[at] and chain.seen.has(days[0])

    from = min(max(link.typical_day(), days[at]), latest[at + 1])
    days.push(link.days_between(from, latest[at + 1])?.first else panic("its latest day would do"))
  }

  days
}

// The last day for the event, and for each link, that leaves a day for each link after it.
fn latest_days(chain: Chain) -> List<Day>? {
  claim if leave_time(chain.seen.first, chain.links) { result is not none }
  claim if result is some(days) {
    days.size == chain.links.size + 1
      and chain.seen.has(days[0])
      and (every at, link in chain.links {
        link.could_be_on(days[at + 1]) and days[at] <= days[at + 1]
      })
      and if chain.has_real_days() {
        every day in days { is_real(day) }
      }
  }

  var days = List.filled(chain.links.size + 1, Day(0)), deadline: Day = calendar.last_day
  for at in reverse 0..chain.links.size {
    invariant days.size == chain.links.size + 1
      and deadline == if at == chain.links.size { calendar.last_day } else { days[at + 1] }

    invariant every way: List<Int> {
      if are_days_for(way, chain.seen.first, chain.links) {
        at == chain.links.size or way[at] <= deadline
      }
    }

    deadline = (try chain.links[at].days_between(0, deadline)).last
    days[at + 1] = deadline
  }

  days[0] = (try span_between(chain.seen.first, min(chain.seen.last, deadline))).last
  days
}
