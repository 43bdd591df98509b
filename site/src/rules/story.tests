import ./life { Life }
import ./places { Places }
import ./model {
  Sketch, Tale, exactly, random_tale, settler, tales_of_both_kinds, tangled_tale, traveler,
}

test "the days that the page picks come in order, each within its shared years" {
  set_time_limit(120s)
  for seed in 0..3000 {
    puzzle = random_tale(u64(seed)).puzzle(:hopeful)
    chain = find_chain(puzzle) else continue
    days = likely_days(chain)
    expect days == days.sorted() and puzzle.news.when.has(days[0])
    for at, link in chain.links {
      expect (seed, link.years().has(days[at + 1])) == (seed, true)
    }
  }
}

test "the first day that the page picks is one on which the witness could have seen the event" {
  set_time_limit(120s)
  for number, tale in tales_of_both_kinds(3000) {
    puzzle = tale.puzzle(:hopeful)
    chain = find_chain(puzzle) else continue
    (day, stay) = (likely_days(chain)[0], puzzle.stays[chain.steps[0].heard_in])
    expect (number, puzzle.is_old_enough(stay, day) and day <= stay.died.last) == (number, true)
    expect (number, tale.place is none or puzzle.is_present(stay, day)) == (number, true)
  }
}

// Whether the model can get the story to this person, in one of their homes up to that one.
fn could_know(tale: Tale, person: Size, home: Size) -> Bool {
  var people = copy tale.people
  people.swap(0, person)
  people[0] = people[0].until_leaving(home)
  Tale { ..tale, people }.fewest() is not none
}

// Someone who stays in one place, and outlives everyone in a tangled tale.
fn survivor(place: Size) -> Sketch { Sketch { dates: [exactly(0), exactly(20)], places: [place] } }

// The listener is out of reach, and a survivor waits beyond the tangle.
fn stranded_tale(seed: u64) -> Tale {
  tale = tangled_tale(seed)
  Tale { ..tale, people: [survivor(9), survivor(0)].list() + tale.people[1..] }
}

// Each bit of `living` says that one of the tale's people is still alive.
fn lives_in(tale: Tale, living: Int) -> Lives {
  lives = List.filled_by(tale.people.size, at => {
    person = tale.people[at]
    gone_on: Day? = if is_among(living, at) { none } else { calendar.last_day }
    Life.of(
      person.dates.map(date => date.span()),
      person.places.map(it => some(it)),
      gone_on: gone_on,
    )
  })

  Lives { places: Places {}, lives, gatherings: [] }
}

fn is_among(living: Int, person: Int) -> Bool { (living >> person) % 2 == 1 }

test "a story that's lost is left with the last who could really have known it, the living first" {
  set_time_limit(120s)
  var lost_count = 0
  tales = tales_of_both_kinds(2000)
    + List.filled_by(300, at => tangled_tale(u64(at)))
    + List.filled_by(300, at => stranded_tale(u64(at)))
  for number, tale in tales {
    puzzle = tale.puzzle(:hopeful)
    if find_chain(puzzle) is not none { continue }
    bearers = puzzle.stays.filter(stay => could_know(tale, stay.person, stay.home))
    for living in [0, number] {
      match dead_end(puzzle, lives_in(tale, living)) {
        :no_witness => expect (number, bearers.size) == (number, 0)
        :lost(last) => {
          askable = bearers.filter(it => is_among(living, it.person))
          latest = (if askable.is_empty() { bearers } else { askable }).max_by(
            it => (it.left.last, it.home)
          )
          expect (number, some(last)) == (number, latest)
          lost_count += 1
        }
        :too_young | :no_home => {}
      }
    }
  }

  expect lost_count > 400
}

test "a lost story isn't left with someone whom two people would need three journeys to reach" {
  twin = traveler([3, 0, 2, 3, 1, 2])
  people = [survivor(9), survivor(0), settler(1), settler(2), settler(3), twin, twin]
  tale = Tale { people, when: exactly(3), place: 1 }
  expect dead_end(tale.puzzle(:hopeful), lives_in(tale, 0)) is :lost(last) and last.person != 1
}
