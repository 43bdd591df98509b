import ./calendar { year_length }
import ./model { Sketch, Tale, Vague, exactly }
import ./search

fn years_of(span: Span) -> (Int, Int) { (span.first / year_length, span.last / year_length) }

// The people are listed from the listener back, and the news is from year 2, in place 0.
fn links_between(people: List<Sketch>) -> List<Link> {
  puzzle = Tale { people, when: exactly(2), place: 0 }.puzzle(:hopeful)
  links_of(puzzle, search.fewest_tellers(puzzle) else panic("there's no chain"))
}

fn at_home(born: Vague, died: Vague) -> Sketch { Sketch { dates: [born, died], places: [0] } }

test "the sure years are those that no vague date can take away" {
  girl = at_home(Vague { first: 10, last: 11 }, exactly(40))
  [link] =
    links_between([girl, at_home(exactly(0), Vague { first: 20, last: 22 })]) else panic("one link")
  expect years_of(link.possible) == (12, 22) and years_of(link.years()) == (13, 20)
  expect not link.is_guess() and link.doubts.is_empty()
}

test "a guess names each date that it relies on, and no others" {
  girl = at_home(Vague { first: 10, last: 11 }, Vague { first: 40, last: 41 })
  expect links_between([girl, at_home(exactly(0), exactly(12))])[0].doubts == [:old_enough(0)]
  expect links_between([girl, at_home(exactly(0), Vague { first: 12, last: 30 })])[0].doubts
    == [:still_alive(1), :old_enough(0)]
  expect links_between([girl, at_home(exactly(0), Vague { first: 5, last: 30 })])[0].doubts
    == [:still_alive(1)]

  leaver = Sketch {
    dates: [exactly(0), Vague { first: 20, last: 21 }, exactly(30)],
    places: [0, 2],
  }

  comer = Sketch {
    dates: [exactly(10), Vague { first: 20, last: 21 }, exactly(40)],
    places: [1, 0],
  }

  expect links_between([comer, leaver])[0].doubts == [:not_yet_left(1), :arrived(0)]
}

test "shared years stop when the story has to move on" {
  // The witness and her friend are together until year 30, but the courier leaves in year 15.
  girl = Sketch { dates: [exactly(20), exactly(40)], places: [1] }
  courier = Sketch { dates: [exactly(10), exactly(15), exactly(40)], places: [0, 1] }
  friend = at_home(exactly(5), exactly(30))
  puzzle = Tale {
    people: [girl, courier, friend, at_home(exactly(0), exactly(30))],
    when: exactly(2),
    place: 0,
  }.puzzle(:hopeful)

  steps = [(4, 4, 2), (4, 3, 7), (3, 1, 12), (2, 0, 22)].map(((told_in, heard_in, year)) => Step {
    told_in,
    heard_in,
    day: year * year_length,
  })

  expect links_of(puzzle, steps).map(link => years_of(link.years()))
    == [(7, 15), (12, 15), (22, 40)]
}

test "a link is in doubt if its teller may not have heard in time" {
  last = at_home(exactly(0), Vague { first: 12, last: 20 })
  middle = at_home(Vague { first: 10, last: 11 }, exactly(40))
  tale = Tale {
    people: [last, middle, at_home(exactly(0), exactly(30))],
    when: exactly(2),
    place: 0,
  }

  steps = [(2, 2, 2), (2, 1, 12), (1, 0, 12)].map(((told_in, heard_in, year)) => Step {
    told_in,
    heard_in,
    day: year * year_length,
  })

  links = links_of(tale.puzzle(:hopeful), steps)
  expect links[0].doubts.is_empty()
    and links[1].doubts == [:old_enough(1), :still_alive(0), :had_heard(1)]
}

// Born in year 0, with all their moves at some time in years 20 to 21.
fn traveler(places: List<Size>) -> Sketch {
  moves = List.filled(places.size - 1, Vague { first: 20, last: 21 })
  Sketch { dates: [exactly(0)].list() + moves + [exactly(40)], places }
}

test "a visitor's own arrival isn't blamed when it's the other person who may come too late" {
  expect links_between([traveler([2, 1]), traveler([0, 1, 0])])[0].doubts
    == [:not_yet_left(1), :arrived(0)]
}

test "a link is judged supposing that the one before it worked" {
  links = links_between([traveler([4]), traveler([2, 1, 4, 2]), traveler([0, 1, 0])])
  expect links.map(link => link.is_guess()) == [true, false]
  expect links[1].certain is none and years_of(links[1].years()) == (20, 21)
}

test "a link isn't marked because the next one may come too soon" {
  links = links_between([
    Sketch { dates: [exactly(0), exactly(20)], places: [1] },
    traveler([2, 0, 1]),
    traveler([0]),
  ])

  expect links.map(link => link.doubts) == [[], [:arrived(1), :had_heard(1)]]
  expect not links[0].is_guess() and years_of(links[0].years()) == (20, 20)
}

test "the first link is in doubt if the witness may have moved on before it happened" {
  girl = Sketch { dates: [exactly(0), exactly(40)], places: [1] }
  tale = Tale { people: [girl, traveler([0, 1, 2])], when: Vague { first: 20, last: 21 }, place: 0 }
  puzzle = tale.puzzle(:hopeful)
  links = links_of(puzzle, search.fewest_tellers(puzzle) else panic("there's no chain"))
  expect links[0].doubts == [:not_yet_left(1), :had_heard(1)]
}
