import ./calendar { year_length }
import ./model { Sketch, Tale, Vague, exactly }
import ./search

fn years_of(span: Span) -> (Int, Int) { (span.first / year_length, span.last / year_length) }

// The people are listed from the listener back, and the news is from year 2, in place 0.
fn links_between(people: List<Sketch>) -> List<Link> {
  puzzle = Tale { people, when: exactly(2), place: 0 }.puzzle(:hopeful)
  links_of(puzzle, search.fewest_tellers(puzzle) else panic("there's no chain"))
}

fn at_home(born: Vague, died: Vague) -> Sketch { Sketch { dates: [born, died], places: [0] } }

test "the sure years are those that no vague date can take away" {
  girl = at_home(Vague { first: 10, last: 11 }, exactly(40))
  [link] =
    links_between([girl, at_home(exactly(0), Vague { first: 20, last: 22 })]) else panic("one link")
  expect years_of(link.possible) == (12, 22) and years_of(link.years()) == (13, 20)
  expect not link.is_guess() and link.doubts.is_empty()
}

test "a guess names each date that it relies on, and no others" {
  girl = at_home(Vague { first: 10, last: 11 }, Vague { first: 40, last: 41 })
  expect links_between([girl, at_home(exactly(0), exactly(12))])[0].doubts == [:old_enough(0)]
  expect links_between([girl, at_home(exactly(0), Vague { first: 12, last: 30 })])[0].doubts
    == [:still_alive(1), :old_enough(0)]
  expect links_between([girl, at_home(exactly(0), Vague { first: 5, last: 30 })])[0].doubts
    == [:still_alive(1)]

  leaver = Sketch {
    dates: [exactly(0), Vague { first: 20, last: 21 }, exactly(30)],
    places: [0, 2],
  }

  comer = Sketch {
    dates: [exactly(10), Vague { first: 20, last: 21 }, exactly(40)],
    places: [1, 0],
  }

  expect links_between([comer, leaver])[0].doubts == [:not_yet_left(1), :arrived(0)]
}

test "shared years stop when the story has to move on" {
  // The witness and her friend are together until year 30, but the courier leaves in year 15.
  girl = Sketch { dates: [exactly(20), exactly(40)], places: [1] }
  courier = Sketch { dates: [exactly(10), exactly(15), exactly(40)], places: [0, 1] }
  friend = at_home(exactly(5), exactly(30))
  puzzle = Tale {
    people: [girl, courier, friend, at_home(exactly(0), exactly(30))],
    when: exactly(2),
    place: 0,
  }.puzzle(:hopeful)

  steps = [(4, 4, 2), (4, 3, 7), (3, 1, 12), (2, 0, 22)].map(((told_in, heard_in, year)) => Step {
    told_in,
    heard_in,
    day: year * year_length,
  })

  expect links_of(puzzle, steps).map(link => years_of(link.years()))
    == [(7, 15), (12, 15), (22, 40)]
}

test "a link is in doubt if its teller may not have heard in time" {
  last = at_home(exactly(0), Vague { first: 12, last: 20 })
  middle = at_home(Vague { first: 10, last: 11 }, exactly(40))
  tale = Tale {
    people: [last, middle, at_home(exactly(0), exactly(30))],
    when: exactly(2),
    place: 0,
  }

  steps = [(2, 2, 2), (2, 1, 12), (1, 0, 12)].map(((told_in, heard_in, year)) => Step {
    told_in,
    heard_in,
    day: year * year_length,
  })

  links = links_of(tale.puzzle(:hopeful), steps)
  expect links[0].doubts.is_empty()
    and links[1].doubts == [:old_enough(1), :still_alive(0), :had_heard(1)]
}
