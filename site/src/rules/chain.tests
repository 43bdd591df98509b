import ./calendar { year_length }
import ./model { Sketch, Tale, Vague, exactly, is_at_home, random_tale, tales_of_both_kinds }

fn chain_for(tale: Tale) -> Chain {
  find_chain(tale.puzzle(:hopeful)) else panic("there's no chain")
}

test "of two chains that are equally short, the one with no guess is shown" {
  girl = Sketch { dates: [exactly(20), exactly(40)], places: [0] }
  doubtful = Sketch { dates: [exactly(0), Vague { first: 10, last: 30 }], places: [0] }
  sure = Sketch { dates: [exactly(0), exactly(25)], places: [0] }
  expect chain_for(Tale { people: [girl, doubtful, sure], when: exactly(5), place: 0 }).people()
    == [2, 0]
}

test "two people who moved house together are shown where they had longest" {
  move = Vague { first: 12, last: 13 }
  girl = Sketch { dates: [exactly(10), move, exactly(40)], places: [0, 1] }
  granny = Sketch { dates: [Vague { first: 0, last: 4 }, move, exactly(30)], places: [0, 1] }
  chain = chain_for(Tale { people: [girl, granny], when: exactly(5), place: 0 })
  expect chain.witness_doubts == [:old_enough(1)]
  expect chain.links[0].place == 1 and not chain.links[0].is_guess()
}

test "years that are certain are shown before a visit, even one that could have been longer" {
  girl = Sketch { dates: [exactly(0), exactly(1), exactly(40)], places: [2, 0] }
  visit = Vague { first: 10, last: 16 }
  granny = Sketch {
    dates: [exactly(0), visit, visit, exactly(20), exactly(22)],
    places: [1, 0, 1, 0],
  }

  link = chain_for(Tale { people: [girl, granny], when: exactly(5), place: 1 }).links[0]
  expect link.years().first == 20 * year_length and not link.is_guess()
}

test "an unmarked link is true of every real life, and a marked one says why it may not be" {
  set_time_limit(120s)
  var sure_count = 0, guess_count = 0
  for seed in 0..3000 {
    tale = random_tale(u64(seed))
    puzzle = tale.puzzle(:hopeful)
    chain = find_chain(puzzle) else continue
    for at, link in chain.links {
      expect link.is_guess() == not link.doubts.is_empty()
      if link.is_guess() { guess_count += 1 } else { sure_count += 1 }
      sure = link.certain else continue
      for stay in [chain.steps[at + 1].told_in, chain.steps[at + 1].heard_in].map(
        it => puzzle.stays[it]
      ) {
        for real in tale.people[stay.person].real_lives() {
          expect [sure.first, sure.last].all(day => is_at_home(real, stay.home, day / year_length))
        }
      }
    }
  }

  expect sure_count > 200 and guess_count > 200
}

test "leaving out guesses leaves no marks, and finds a chain whenever an unmarked one was shown" {
  set_time_limit(120s)
  for seed in 0..3000 {
    tale = random_tale(u64(seed))
    (any_chain, sure_chain) = (find_chain(tale.puzzle(:hopeful)), find_chain(tale.puzzle(:certain)))
    if sure_chain is some(sure) { expect (seed, sure.guess_count()) == (seed, 0) }
    if any_chain is some(chain) {
      expect (seed, chain.guess_count() == 0) == (seed, sure_chain?.steps.size == chain.steps.size)
    }
  }
}

test "a link is marked just when the two could have missed each other, or the story came too late" {
  set_time_limit(120s)
  var short_stay_count = 0
  for number, tale in tales_of_both_kinds(8000) {
    puzzle = tale.puzzle(:hopeful)
    chain = find_chain(puzzle) else continue
    var bearers = tale.people[chain.witness].bearers(tale.when)
    for at, link in chain.links {
      step = chain.steps[at + 1]
      (told, heard) = (puzzle.stays[step.told_in], puzzle.stays[step.heard_in])
      (teller, listener) = (tale.people[told.person], tale.people[heard.person])
      outcomes = listener.hearings(heard.home, bearers, told.home)
      can_break = outcomes.has(none) or not teller.always_meets(told.home, listener, heard.home)
      expect (number, at, link.is_guess()) == (number, at, can_break)
      expect (number, at, link.doubts.is_empty()) == (number, at, not can_break)
      if not can_break and [told, heard].any(stay => stay.arrived.last > stay.left.first) {
        short_stay_count += 1
      }

      // The next link is judged supposing that this one worked.
      bearers = outcomes.filter_map(it => it)
      soonest = bearers.map(it => it.heard * year_length).min()
      expect (number, at, soonest) == (number, at, some(link.possible.first))
    }
  }

  expect short_stay_count > 100
}

test "with no guesses, a chain is as short as any that works whatever the real lives were" {
  set_time_limit(120s)
  var lengths = Set<Int>()
  for number, tale in tales_of_both_kinds(4000) {
    fewest = tale.fewest_sure()
    sure = find_chain(tale.puzzle(:certain))
    expect (number, sure?.steps.size, sure?.guess_count() else 0) == (number, fewest, 0)
    _ = lengths.add(fewest else 0)

    // Such a chain is preferred to one with guesses, if it's as short.
    shown = find_chain(tale.puzzle(:hopeful)) else continue
    expect (number, shown.guess_count() == 0) == (number, fewest == shown.steps.size)
  }

  expect [0, 1, 2, 3, 4].all(length => lengths.has(length))
}
