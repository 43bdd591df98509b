import ./chain { Chain }
import ./dates { When }
import ./family { Event, Family, Move, Person }
import ./lives { Lives }
import ./story { Story }

const today = calendar.day_of(2027, 3, 1)
const ivy = Person { id: 1, name: "Ivy", born: :year(2016), birthplace: "Leeds" }

fn chain_from(gran: Person, when: When) -> Chain {
  fire = Event { id: 1, title: "The fire", when, place: "Leeds" }
  story = Story.of(fire, Lives.of(Family { people: [ivy, gran] }, today), 5, today)
  :told(chain, _) = story else panic("there's no chain")
  chain
}

test "a guess names a move that was in the same year as a death" {
  moves = [Move { place: "Hull", when: :year(2021) }]
  gran = Person { ..ivy, id: 2, born: :year(1930), moves, death: :on(:year(2021)) }
  expect chain_from(gran, :year(1956)).links[0].doubts.has(:not_yet_left(1))
}

test "or in the same years as a birth" {
  moves = [Move { place: "Leeds", when: :about(1950) }]
  gran = Person { id: 2, name: "Gran", born: :about(1950), birthplace: "Cork", moves }
  expect chain_from(gran, :year(1953)).witness_doubts == [:old_enough(1), :arrived(1)]
}
