// Says which vague dates a link in a chain is relying on.
import ./calendar { Span, last_day, year_length }
import ./get_togethers { Gathering }
import ./handover { Puzzle }
import ./stays { Stay }

// What has to have gone the right way, and for which person.
pub type Doubt =
  | old_enough(Size)
  | arrived(Size)
  | not_yet_left(Size)
  | still_alive(Size)
  | had_heard(Size)

// Which of a stay's dates could keep it from overlapping `other` on or after `from`, when the rest
// go by the puzzle's reading. Its arrival can't come after its own end, so those two aren't
// compared. A date that's known exactly is never in doubt. `was_guest` says that they heard
// the story at a get-together on the day `from`, so being alive then isn't in doubt either.
pub fn doubts_about(
  puzzle: Puzzle,
  stay: Stay,
  other: Stay,
  from: Int,
  was_guest: Bool = false,
) -> List<Doubt> {
  (reading, memory_age) = (puzzle.reading, puzzle.memory_age)
  latest_start = other.last_day(reading)
  both_ready = max(stay.old_enough_from(reading, memory_age), other.first_day(reading, memory_age))
  earliest_end = max(from, both_ready)
  old_enough = stay.old_enough_from(:certain, memory_age)
  checks = [
    (
      Doubt.old_enough(stay.person),
      stay.born,
      old_enough > min(latest_start, stay.last_day(reading)),
    ),
    (Doubt.arrived(stay.person), stay.arrived, stay.home > 0 and stay.arrived.last > latest_start),
    (
      Doubt.not_yet_left(stay.person),
      stay.left,
      not stay.is_last and stay.left.first < earliest_end,
    ),
    (
      Doubt.still_alive(stay.person),
      stay.died,
      stay.died.first < if was_guest { both_ready } else { earliest_end },
    ),
  ]

  checks.filter(((_, date, is_risky)) => is_risky and not date.is_one_day()).map(check => check.0)
}

// What could spoil a handover at a get-together, which could have been at any of these `times`, if
// the teller had the story by `heard_by`. Whatever could spoil them all alone comes first. Failing
// that, it takes several together.
pub fn doubts_at(
  puzzle: Puzzle,
  gathering: Gathering,
  times: [Span],
  teller: Stay,
  listener: Stay,
  heard_by: Int,
) -> List<Doubt> {
  // Each doubt comes with the days that are safe from it.
  var checks = List<(Doubt, Int, Int)>()
  for stay in [teller, listener] {
    checks.push(
      (:old_enough(stay.person), stay.old_enough_from(:certain, puzzle.memory_age), last_day)
    )
    if not gathering.is_one_off { checks.push((:still_alive(stay.person), 0, stay.died.first)) }
  }

  checks.push((:had_heard(teller.person), heard_by, last_day))
  spoiled = checks.map(((doubt, first, last)) => {
    (doubt, times.count(time => time.first < first or time.last > last))
  })

  least = if spoiled.any(it => it.1 == times.size) { times.size } else { 1 }
  spoiled.filter(it => it.1 >= least).map(it => it.0)
}

// What might have kept someone from witnessing the news. Here an exact date can be in doubt too,
// since the news itself may be vague.
pub fn witness_doubts(puzzle: Puzzle, stay: Stay) -> List<Doubt> {
  // There's no doubt just when they were a witness whichever day it happened, and whatever their
  // dates.
  claim result.is_empty() == every day: Int {
    if puzzle.news.when.has(day) { surely_witnessed(puzzle, stay, day) }
  }

  Span { first, last } = puzzle.news.when
  prove if every day: Int {
    if puzzle.news.when.has(day) { surely_witnessed(puzzle, stay, day) }
  } {
    surely_witnessed(puzzle, stay, first) and surely_witnessed(puzzle, stay, last)
  }

  var doubts = List<Doubt>()
  if stay.born.last + puzzle.memory_age * year_length > first {
    doubts.push(:old_enough(stay.person))
  }

  if stay.died.first < last { doubts.push(:still_alive(stay.person)) }
  if puzzle.news.place is none { return doubts }

  if stay.home > 0 and stay.arrived.last > first { doubts.push(:arrived(stay.person)) }
  if not stay.is_last and stay.left.first < last { doubts.push(:not_yet_left(stay.person)) }
  doubts
}

pub spec fn surely_witnessed(puzzle: Puzzle, stay: Stay, day: Int) -> Bool {
  stay.born.last + puzzle.memory_age * year_length <= day <= stay.died.first
    and (puzzle.news.place is none or stay.arrived.last <= day <= stay.left.first)
}
