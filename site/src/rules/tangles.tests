// Large families in which the story seems to get through by being told to someone twice. The event
// is in Cork in 1950, where only Nan saw it, and Ivy lives in Leeds.
import ../helpers { family_of, ivy, kin, today }
import ./family { Family, Person }
import ./lives { Lives }
import ./story { Story }

pub fn trips(year: Int, places: [Text]) -> List<(Text, Text)> {
  places.map(place => (place, "{year}"))
}

pub fn adult(name: Str, birthplace: Str, moves: List<(Text, Text)> = []) -> Person {
  kin(name, "1960", birthplace: birthplace, moves: moves)
}

// Each goes to Leeds, then Cork, and then back to a town of her own, all in 2024.
pub fn aunts(count: Size) -> List<Person> {
  List.filled_by(count, at => {
    adult("Aunt {at}", "Town {at}", trips(2024, ["Leeds", "Cork", "Town {at}"]))
  })
}

// Each stays in an aunt's town, so he could seem to tell her the story before she set out.
pub fn uncles(count: Size) -> List<Person> {
  List.filled_by(count, at => adult("Uncle {at}", "Town {at}"))
}

// Between them they take the story from `start` to every aunt's town, in that year.
pub fn pedlars(towns: Size, start: Str, year: Int) -> List<Person> {
  List
    .filled_by(towns, at => Text("Town {at}"))
    .chunks(12)
    .list()
    .map(round => { adult("Pedlar", start, trips(year, round)) })
}

// Each takes the story from one of these places to the next, a year after the last one did.
pub fn relay(places: [Text], year: Int) -> List<Person> {
  List.filled_by(places.size - 1, at => {
    adult("Cousin {at}", places[at], trips(year + at, [places[at + 1]]))
  })
}

pub fn family_with(relatives: [Person]) -> Family {
  family_of([ivy, kin("Nan", "1935", birthplace: "Cork")] + relatives, "1950", "Cork")
}

// How many people the shortest chain has, if there is one.
pub fn fewest_with(relatives: [Person]) -> Int? {
  family = family_with(relatives)
  match Story.of(family.events[0], Lives.of(family, today), 5, today) {
    :told(chain, _) => chain.steps.size
    :untold(_) => none
  }
}

// A search that tried each aunt both ways would never finish these, which have up to 150 people.
test "aunts who each go to Leeds before Cork can't bring the story back" {
  expect fewest_with(aunts(148)) is none
}

test "aunts can't bring the story back by hearing it at home from someone whom they told later" {
  expect fewest_with(aunts(74) + uncles(74)) is none
}

test "aunts can't bring the story back if it gets to their towns without them, but too late" {
  expect fewest_with(aunts(71) + uncles(71) + pedlars(71, "Cork", 2026)) is none
}

test "aunts can bring the story back if it gets to their towns in time" {
  expect fewest_with(aunts(71) + uncles(71) + pedlars(71, "Cork", 2000)) == 4
}

test "a long way round isn't hidden by the aunts' short cuts" {
  cousins = relay(["Cork", "Cobh", "Bray", "Hull", "York", "Leeds"], 1980)
  expect fewest_with(aunts(71) + uncles(71) + cousins) == 7
}

// Each could take the story on any leg from Cork to Leeds, but only on one, since she makes them in
// the wrong order. Somebody lives at each stop.
pub fn couriers(count: Size, legs: Size) -> List<Person> {
  stops = List.filled_by(legs - 1, at => Text("Town {at}"))
  way = [Text("Cork")].list() + stops + [Text("Leeds")]
  var places = List<Text>()
  for leg in reverse 0..legs { places.extend(way[leg..leg + 2]) }
  uncles(legs - 1) + List.filled(count, adult("Courier", places[0], trips(2024, places[1..])))
}

test "the retries stop at a chain that's as short as any could be" {
  expect fewest_with(couriers(40, 6)) == 8
}

test "one courier too few can't carry the story, however they share out the legs" {
  expect fewest_with(couriers(4, 5)) is none
}
