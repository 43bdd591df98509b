import ./model {
  Sketch, Tale, exactly, random_tale, settler, tales_of_both_kinds, tangled_tale, traveler,
}

test "the days that the page picks come in order, each within its shared years" {
  set_time_limit(120s)
  for seed in 0..3000 {
    puzzle = random_tale(u64(seed)).puzzle(:hopeful)
    chain = find_chain(puzzle) else continue
    days = likely_days(chain)
    expect days == days.sorted() and puzzle.news.when.has(days[0])
    for at, link in chain.links {
      expect (seed, link.years().has(days[at + 1])) == (seed, true)
    }
  }
}

test "the first of those days is one on which the witness could have seen it" {
  set_time_limit(120s)
  for number, tale in tales_of_both_kinds(3000) {
    puzzle = tale.puzzle(:hopeful)
    chain = find_chain(puzzle) else continue
    (day, stay) = (likely_days(chain)[0], puzzle.stays[chain.steps[0].heard_in])
    expect (number, puzzle.is_old_enough(stay, day) and day <= stay.died.last) == (number, true)
    expect (number, tale.place is none or puzzle.is_present(stay, day)) == (number, true)
  }
}

// Whether the model can get the story to this person, in one of their homes up to that one.
fn could_know(tale: Tale, person: Size, home: Size) -> Bool {
  var people = copy tale.people
  people.swap(0, person)
  people[0] = people[0].until_leaving(home)
  Tale { ..tale, people }.fewest() is not none
}

// Someone who stays in one place, and outlives everyone in a tangled tale.
fn survivor(place: Size) -> Sketch { Sketch { dates: [exactly(0), exactly(20)], places: [place] } }

// The listener is out of reach, and a survivor waits beyond the tangle.
fn stranded_tale(seed: u64) -> Tale {
  tale = tangled_tale(seed)
  Tale { ..tale, people: [survivor(9), survivor(0)].list() + tale.people[1..] }
}

test "a story that's lost is left with the last person who could really have known it" {
  set_time_limit(120s)
  var lost_count = 0
  tales = tales_of_both_kinds(2000)
    + List.filled_by(300, at => tangled_tale(u64(at)))
    + List.filled_by(300, at => stranded_tale(u64(at)))
  for number, tale in tales {
    puzzle = tale.puzzle(:hopeful)
    if find_chain(puzzle) is not none { continue }
    bearers = puzzle.stays.filter(stay => could_know(tale, stay.person, stay.home))
    match dead_end(puzzle) {
      :no_witness => expect (number, bearers.size) == (number, 0)
      :lost(last) => {
        expect (number, some(last)) == (number, bearers.max_by(it => (it.left.last, it.home)))
        lost_count += 1
      }
      :too_young | :no_home => {}
    }
  }

  expect lost_count > 200
}

test "a lost story isn't left with someone whom two people would need three journeys to reach" {
  twin = traveler([3, 0, 2, 3, 1, 2])
  people = [survivor(9), survivor(0), settler(1), settler(2), settler(3), twin, twin]
  expect dead_end(Tale { people, when: exactly(3), place: 1 }.puzzle(:hopeful)) is :lost(last)
    and last.person != 1
}
