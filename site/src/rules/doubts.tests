import ../helpers { today }
import ./chain { Chain, find_chain }
import ./dates { When }
import ./family { Event, Family, Move, Person }
import ./lives { Lives }
import ./model { Tale, memory_age, tales_of_both_kinds }
import ./story { Story }

const ivy = Person { id: 1, name: "Ivy", born: :year(2016), birthplace: "Leeds" }

fn chain_from(gran: Person, when: When) -> Chain {
  fire = Event { id: 1, title: "The fire", when, place: "Leeds" }
  story = Story.of(fire, Lives.of(Family { people: [ivy, gran] }, today), 5, today)
  :told(chain, _) = story else panic("there's no chain")
  chain
}

test "a guess names a move that was in the same year as a death" {
  moves = [Move { place: "Hull", when: :year(2021) }]
  gran = Person { ..ivy, id: 2, born: :year(1930), moves, death: :on(:year(2021)) }
  expect chain_from(gran, :year(1956)).links[0].doubts.has(:not_yet_left(1))
}

test "a guess names a move that was in the same years as a birth" {
  moves = [Move { place: "Leeds", when: :about(1950) }]
  gran = Person { id: 2, name: "Gran", born: :about(1950), birthplace: "Cork", moves }
  expect chain_from(gran, :year(1953)).witness_doubts == [:old_enough(1), :arrived(1)]
}

// What would keep someone who had this real life from being in that home between those years.
fn mishaps(stay: Stay, real: [Int], first: Int, last: Int) -> List<Doubt> {
  (born, died) = (real[0], real[real.size - 1])
  var found = List<Doubt>()
  if born + memory_age > last { found.push(:old_enough(stay.person)) }
  if born <= last < real[stay.home] { found.push(:arrived(stay.person)) }
  if real[stay.home + 1] < first <= died { found.push(:not_yet_left(stay.person)) }
  if died < first { found.push(:still_alive(stay.person)) }
  found
}

// The mishaps that would keep someone from the other person, whichever life the other had.
fn mishaps_with(tale: Tale, stay: Stay, other: Stay) -> List<Doubt> {
  others = tale.people[other.person].real_lives()
  first = others.map(real => max(real[other.home], real[0] + memory_age)).min() else 0
  last = others.map(real => real[other.home + 1]).max() else 0
  tale.people[stay.person].real_lives().flat_map(real => mishaps(stay, real, first, last))
}

test "a mark names each of a person's dates that could spoil things all alone" {
  set_time_limit(120s)
  var mishap_count = 0
  for number, tale in tales_of_both_kinds(4000) {
    puzzle = tale.puzzle(:hopeful)
    chain = find_chain(puzzle) else continue
    for at, link in chain.links {
      step = chain.steps[at + 1]
      (teller, listener) = (puzzle.stays[step.told_in], puzzle.stays[step.heard_in])
      for mishap in mishaps_with(tale, teller, listener) + mishaps_with(tale, listener, teller) {
        expect (number, at, mishap, link.doubts.has(mishap)) == (number, at, mishap, true)
        mishap_count += 1
      }
    }

    if tale.place is none { continue }
    witness = puzzle.stays[chain.steps[0].heard_in]
    var possible = Set<Doubt>()
    for bearer in tale.people[witness.person].bearers(tale.when) {
      for it in mishaps(witness, bearer.real, bearer.heard, bearer.heard) { _ = possible.add(it) }
    }

    expect (number, possible.keys().filter(it => not chain.witness_doubts.has(it))) == (number, [])
  }

  expect mishap_count > 500
}
