// Chains that go through get-togethers, against the model that tries every world.
import ./calendar { year_length }
import ./chain { Chain, find_chain }
import ./handover { Puzzle }
import ./stays { Reading }
import ./party_model { Holder, Saga, World, random_saga, venue_of }
import ./story { likely_days }

// Whether each link could fail, by the two missing each other or, supposing that the links before
// it worked, by the story coming too late.
fn real_marks(saga: Saga, puzzle: Puzzle, chain: Chain) -> List<Bool> {
  var holder = Holder {
    person: chain.witness,
    home: 0,
    heard: saga.worlds.map(it => some(it.happened)),
  }

  var marks = List<Bool>()
  for at, link in chain.links {
    venue = venue_of(puzzle, chain.steps[at + 1])
    next = saga.tells(holder, link.listener, venue)
    could_miss = saga.worlds.any(it => it.chances(link.teller, link.listener, venue, 0).is_empty())
    marks.push(
      could_miss or next.heard.count(it => it is none) > holder.heard.count(it => it is none)
    )
    holder = next
  }

  marks
}

test "a link is marked, with a reason, just when the dates could fall so that it fails" {
  set_time_limit(120s)
  var marks = List<Bool>()
  for seed in 0..6000 {
    saga = random_saga(u64(seed))
    puzzle = saga.puzzle(:hopeful)
    chain = find_chain(puzzle) else continue
    expect (seed, chain.links.map(it => it.is_guess())) == (seed, real_marks(saga, puzzle, chain))
    expect (seed, chain.links.all(it => it.is_guess() != it.doubts.is_empty())) == (seed, true)
    marks += chain.links.filter(it => it.gathering is not none).map(it => it.is_guess())
  }

  expect marks.count(it => it) > 200 and marks.count(it => not it) > 200
}

test "leaving out guesses leaves no marks, and a sure chain is shown if it's as short as any" {
  set_time_limit(120s)
  for seed in 0..6000 {
    saga = random_saga(u64(seed))
    shown = find_chain(saga.puzzle(:hopeful)) else continue
    sure = find_chain(saga.puzzle(:certain))
    expect (seed, sure?.guess_count() else 0) == (seed, 0)
    expect (seed, shown.guess_count() == 0)
      == (seed, saga.fewest(is_sure: true) == shown.steps.size)
  }
}

// For each link, the years that it has in any way that the whole chain could go in this world.
fn years_that_serve(saga: Saga, puzzle: Puzzle, chain: Chain, world: World) -> List<List<Int>> {
  if not saga.saw_it(world, chain.witness, puzzle.stays[chain.steps[0].heard_in].home) { return [] }
  var years = List<List<Int>>(), heard = world.happened
  for at, link in chain.links {
    years.push(
      world.chances(link.teller, link.listener, venue_of(puzzle, chain.steps[at + 1]), heard)
    )
    heard = years[at].min() else return []
  }

  for at in reverse 1..years.size {
    deadline = years[at].max() else panic("the soonest years are in order")
    years[at - 1].retain(year => year <= deadline)
  }

  years
}

test "a link's possible years run from the first that serves to the last" {
  set_time_limit(120s)
  for seed in 0..6000 {
    saga = random_saga(u64(seed))
    puzzle = saga.puzzle(:hopeful)
    chain = find_chain(puzzle) else continue
    ways = saga.worlds.map(world => years_that_serve(saga, puzzle, chain, world))
    for at, link in chain.links {
      years = ways.flat_map(way => way.get(at) else []).map(year => year * year_length)
      expect (seed, years.min(), years.max())
        == (seed, some(link.possible.first), some(link.possible.last))
    }
  }
}

test "the days that are picked are in order, and need no get-together to be on two days at once" {
  set_time_limit(120s)
  for seed in 0..6000 {
    saga = random_saga(u64(seed))
    for reading in Reading.all {
      chain = find_chain(saga.puzzle(reading)) else continue
      days = likely_days(chain)
      var held = Map<(Size, Size), Int>()
      for at, link in chain.links {
        day = days[at + 1]
        expect (seed, days[at] <= day and link.years().has(day)) == (seed, true)
        gathering = link.gathering else continue
        time = link.times?.spans.find_where(it => it.has(day)) else panic("it wasn't held then")
        expect (seed, held.get_or_insert((gathering, time), day)) == (seed, day)
      }
    }
  }
}
