// Which of the places that were typed in a family are the same, and what each is called.
import unicode
import ./address { Address }
import ./family { Family, Person }

// A place's number is its position in `towns`, which are in the order that they were first typed.
pub data Places { spellings: Spellings = Spellings {}, towns: List<Town> = [] }
pub data Town { name: Text, first: Address }

pub fn Places.of(family: Family) -> Places {
  (settled, visited) = (homes_and_events(family), family.get_togethers.map(party => party.place))
  spellings = Spellings { settled: addresses_of(settled), visited: addresses_of(visited) }
  var places = Places { spellings }
  for name in settled + visited {
    if name.is_blank() { continue }
    if places.find(name) is some(number) {
      if length(name) < length(places.towns[number].name) { places.towns[number].name = name }
    } else {
      places.towns.push(Town { name, first: Address.of(name) })
    }
  }

  places
}

pub fn Places.find(self, name: Str) -> Size? {
  if name.is_blank() { return none }
  address = Address.of(name)
  @towns.find_where(town => @spellings.are_one_place(town.first, address))
}

pub spec fn Places.has_homes_of(self, person: Person) -> Bool {
  @has(person.birthplace) and every move in person.moves { @has(move.place) }
}

spec fn Places.has(self, name: Str) -> Bool { name.is_blank() or @find(name) is not none }

pub fn Places.names(self) -> List<Text> { @towns.map(town => town.name) }

fn homes_and_events(family: Family) -> List<Text> {
  family.people.flat_map(it => [it.birthplace] + it.moves.map(move => move.place))
    + family.events.map(it => it.place)
}

fn addresses_of(names: [Text]) -> Set<Address> {
  Set.of(names.filter(name => not name.is_blank()).map(name => Address.of(name)))
}

// "Cork" and "cork " are as long as each other, so whichever was typed first is kept.
fn length(name: Str) -> Int { unicode.name_key(name).char_count() }

// `settled` has the addresses of a family's homes and events, and `visited` its get-togethers'.
pub data Spellings { settled: Set<Address> = Set(), visited: Set<Address> = Set() }

// Two addresses that fit are one place, unless a third fits just one of them. So "Perth" never
// joins "Perth, Scotland" to "Perth, Australia". A get-together's address only has a say among
// those that the homes and events can't tell from it, since adding one must never part two people's
// homes.
pub fn Spellings.are_one_place(self, a: Address, b: Address) -> Bool {
  if not a.fits(b) { return false }
  a == b
    or (@look_alike(a, b)
      and @visited.all(third => third.fits(a) == third.fits(b) or not @look_alike(third, a)))
}

fn Spellings.look_alike(self, a: Address, b: Address) -> Bool {
  @settled.all(third => third.fits(a) == third.fits(b))
}
