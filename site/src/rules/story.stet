// What became of one event's story in one family.
import ./calendar { Day, Span }
import ./chain { Chain, find_chain }
import ./family { Event }
import ./handover { MemoryAge, News, Puzzle, Stay }
import ./lives { Lives }
import ./search

// Why a story couldn't have got to the child. A story that's `lost` was last known in that stay.
pub type DeadEnd = too_young | no_home | no_witness | lost(Stay)

// `fewest` may rely on guesses, and `without_guesses` never does.
pub type Story = told(fewest: Chain, without_guesses: Chain?) | untold(DeadEnd)

pub fn Story.of(event: Event, lives: Lives, memory_age: MemoryAge, today: Day) -> Story {
  puzzle = puzzle_for(event, lives, memory_age, today)
  fewest = find_chain(puzzle) else return :untold(dead_end(puzzle))
  without_guesses = if fewest.guess_count() == 0 {
    some(copy fewest)
  } else {
    find_chain(puzzle.read_as(:certain))
  }

  :told(fewest, without_guesses)
}

fn puzzle_for(event: Event, lives: Lives, memory_age: MemoryAge, today: Day) -> Puzzle {
  // A place that nobody has named gets a number of its own, so that it isn't taken for everywhere.
  place: Size? = if event.place.is_blank() {
    none
  } else {
    lives.find_place(event.place) else lives.places.size
  }

  news = News { when: event.days(today), place }
  Puzzle { stays: handover.stays_of(lives.lives), news, listener: 0, memory_age, reading: :hopeful }
}

fn dead_end(puzzle: Puzzle) -> DeadEnd {
  own_stays = puzzle.stays.filter(stay => stay.person == puzzle.listener)
  if not own_stays.any(stay => puzzle.is_old_enough(stay, stay.died.last)) { return :too_young }

  reached = search.reached_stays(puzzle)
  var bearers = List<Stay>()
  for at, stay in puzzle.stays {
    if reached[at] and stay.person != puzzle.listener { bearers.push(stay) }
  }

  last = bearers.max_by(stay => (stay.last_day(:hopeful), stay.home)) else return :no_witness
  if own_stays.all(stay => stay.place is none) { :no_home } else { :lost(last) }
}

// One way that it could have gone: a day for the event, and then one in each link's shared years.
pub fn likely_days(chain: Chain, event: Span) -> List<Day> {
  spans = [event] + chain.links.map(link => link.years())
  var days = List<Day>()
  for at, span in spans {
    deadline = spans[at..].map(later => later.last).min() else span.last
    days.push(min(max(span.typical_day(), days.last() else 0), deadline))
  }

  days
}
