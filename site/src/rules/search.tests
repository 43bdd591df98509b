import ./model { Sketch, Tale, Vague, exactly, random_tale }

fn people_in(tale: Tale) -> List<Size>? {
  puzzle = tale.puzzle(:hopeful)
  (try fewest_tellers(puzzle)).map(step => puzzle.stays[step.heard_in].person)
}

test "the search agrees with trying every real life that people could have had" {
  set_time_limit(120s)
  var lengths = Set<Int>()
  for seed in 0..1500 {
    tale = random_tale(u64(seed))
    length = people_in(tale)?.size else 0
    expect (seed, length) == (seed, tale.fewest() else 0)
    _ = lengths.add(length)
  }

  // The tales are varied enough to mean something.
  expect [0, 1, 2, 3, 4].all(length => lengths.has(length))
}

// The news breaks in place 1 in year 10, and the listener is only in place 0, in year 12. The
// witness moved from place 0 to place 1 at some time in years 10 to 12.
const witness = Sketch {
  dates: [exactly(0), Vague { first: 10, last: 12 }, exactly(20)],
  places: [0, 1],
}

const listener = Sketch { dates: [exactly(10), exactly(12)], places: [0] }

test "a story can't go back to a home that its teller has left" {
  expect people_in(Tale { people: [listener, witness], when: exactly(10), place: 1 }) is none
}

test "nor can it get back there by being told to the same person twice" {
  wanderer = Sketch {
    dates: [exactly(0), exactly(11), exactly(11), exactly(11)],
    places: [2, 1, 0],
  }

  tale = Tale { people: [listener, witness, wanderer], when: exactly(10), place: 1 }
  expect shortest_trail(tale.puzzle(:hopeful), [])?.size == 4
  expect people_in(tale) is none and tale.fewest() is none

  // With a neighbor to carry it, there's a fair chain that's as long as the unfair one.
  neighbor = Sketch { dates: [exactly(0), exactly(20)], places: [0] }
  expect people_in(Tale { ..tale, people: tale.people + [neighbor] }) == [1, 2, 3, 0]
}
