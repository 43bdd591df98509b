import ./model {
  Sketch, Tale, Vague, exactly, random_tale, settler, tales_of_both_kinds, tangled_tale, traveler,
}
import ./stays { Reading }
import ./calendar
import ./party_model { random_saga }

fn people_in(tale: Tale) -> List<Size>? {
  puzzle = tale.puzzle(:hopeful)
  (try fewest_tellers(puzzle)).map(step => puzzle.stays[step.heard_in].person)
}

fn first_trail(puzzle: Puzzle) -> List<Step>? {
  shortest_trail(puzzle, [], puzzle.stays.size)?.trail
}

test "the search agrees with trying every real life that people could have had" {
  set_time_limit(120s)
  var lengths = Set<Int>()
  for seed in 0..1500 {
    tale = random_tale(u64(seed))
    length = people_in(tale)?.size else 0
    expect (seed, length) == (seed, tale.fewest() else 0)
    _ = lengths.add(length)
  }

  // The tales are varied enough to mean something.
  expect [0, 1, 2, 3, 4].all(length => lengths.has(length))
}

// The news breaks in place 1 in year 10, and the listener is only in place 0, in year 12. The
// witness moved from place 0 to place 1 at some time in years 10 to 12.
const witness = Sketch {
  dates: [exactly(0), Vague { first: 10, last: 12 }, exactly(20)],
  places: [0, 1],
}

const listener = Sketch { dates: [exactly(10), exactly(12)], places: [0] }

test "a story can't go back to a home that its teller has left" {
  expect people_in(Tale { people: [listener, witness], when: exactly(10), place: 1 }) is none
}

test "a story can't get back to an old home by being told to the same person twice" {
  wanderer = Sketch {
    dates: [exactly(0), exactly(11), exactly(11), exactly(11)],
    places: [2, 1, 0],
  }

  tale = Tale { people: [listener, witness, wanderer], when: exactly(10), place: 1 }
  puzzle = tale.puzzle(:hopeful)
  twice = [(2, 2, 10), (2, 4, 11), (5, 1, 11), (1, 0, 12)].map(((told_in, heard_in, year)) => {
    Step { told_in, heard_in, day: year * calendar.year_length }
  })

  expect puzzle.is_trail(twice) and first_trail(puzzle) is none
  expect people_in(tale) is none and tale.fewest() is none

  // With a neighbor to carry it, there's a fair chain that's as long as the unfair one.
  neighbor = Sketch { dates: [exactly(0), exactly(20)], places: [0] }
  expect people_in(Tale { ..tale, people: tale.people + [neighbor] }) == [1, 2, 3, 0]
}

test "two people can't make three journeys, though either could make any one of them" {
  twin = traveler([3, 0, 2, 3, 1, 2])
  people = List.filled_by(4, place => settler(place)) + [twin, twin]
  tale = Tale { people, when: exactly(3), place: 1 }
  expect first_trail(tale.puzzle(:hopeful)) is not none
  expect people_in(tale) is none and tale.fewest() is none
  expect people_in(Tale { ..tale, people: tale.people + [twin] })?.size == 5
}

test "the search agrees with the model when everyone moves at once" {
  set_time_limit(120s)
  var retry_count = 0
  for seed in 0..1000 {
    tale = tangled_tale(u64(seed))
    expect (seed, people_in(tale)?.size) == (seed, tale.fewest())
    puzzle = tale.puzzle(:hopeful)
    if first_trail(puzzle) != fewest_tellers(puzzle) { retry_count += 1 }
  }

  expect retry_count > 300
}

test "if a puzzle is said to need no retries, the first trail to each person is a chain" {
  set_time_limit(120s)
  var verdicts = List<Bool>()
  for number, tale in tales_of_both_kinds(1000) + List.filled_by(500, at => tangled_tale(u64(at))) {
    for reading in Reading.all {
      puzzle = tale.puzzle(reading)
      verdicts.push(needs_no_retries(puzzle, 16))
      if verdicts.last() == false { continue }
      for person in 0..tale.people.size {
        trail = first_trail(puzzle.told_to(person)) else continue
        expect (number, repeated_stays(puzzle, trail)) == (number, none)
      }
    }
  }

  expect verdicts.count(it => it) > 2000 and verdicts.count(it => not it) > 200
}

test "with get-togethers, the search agrees with trying every world, with guesses and without" {
  set_time_limit(120s)
  var lengths = Set<Int>(), gathered_count = 0, contradiction_count = 0
  for seed in 0..6000 {
    saga = random_saga(u64(seed))
    for reading in Reading.all {
      puzzle = saga.puzzle(reading)
      steps = fewest_tellers(puzzle) else []
      expect (seed, reading, steps.size)
        == (seed, reading, saga.fewest(is_sure: reading == :certain) else 0)
      _ = lengths.add(steps.size)
      if steps.any(step => step.occasion is not none) { gathered_count += 1 }
      if find_contradiction(first_trail(puzzle) else []) is not none {
        expect not needs_no_retries(puzzle, 16)
        contradiction_count += 1
      }
    }
  }

  expect [0, 2, 3, 4].all(length => lengths.has(length))
    and gathered_count > 500
    and contradiction_count > 5
}
