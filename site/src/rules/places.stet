// Which of the places that were typed in a family are the same, and what each is called.
import unicode
import ./address { Address }
import ./family { Family, Person }
import ./place_keys { key_of }

part proofs/places

// A place's number is its position in `towns`, which are in the order that they were first typed.
pub data Places { addresses: Addresses = Addresses {}, towns: List<Town> = [] }
pub data Town { name: Text, first: Address }

pub fn Places.of(family: Family) -> Places {
  spec typed = homes_and_events(family) + get_together_places(family)

  claim every name in typed { (result.find(name) is none) == name.is_blank() }
  claim every person in family.people { result.has_homes_of(person) }

  // Addresses that don't fit are never one place. Any others are, unless a third tells them apart.
  claim every a in typed {
    every b in typed {
      if result.joins(a, b) {
        Address.of(a).fits(Address.of(b))
      } else {
        not are_alike(a, b, typed)
      }
    }
  }

  // Get-togethers have no say in where homes and events are.
  claim result.joins_just_the_alike(homes_and_events(family))

  claim every a in typed {
    every b in typed {
      if not (a.has(',') or b.has(',') or a.is_blank() or b.is_blank()) {
        result.joins(a, b) == (key_of(a) == key_of(b))
      }
    }
  }

  // A town's name is the shortest that was typed for it.
  claim every number, town in result.towns {
    typed.has(town.name) and result.find(town.name) == number
  }

  claim every name in typed {
    if result.find(name) is some(number) { length(result.towns[number].name) <= length(name) }
  }

  (settled, visited) = (homes_and_events(family), get_together_places(family))
  addresses = Addresses { settled: addresses_of(settled), visited: addresses_of(visited) }
  places = numbered(settled[..] + visited[..], addresses)
  prove are_addresses_of(addresses.settled, settled)
    and are_addresses_of(addresses.visited, visited)
  prove every a in typed {
    every b in typed { is_matched_fairly(a, b, places, settled, visited) }
  } by {
    matches_fairly(a, b, places, settled, visited)
  }

  // Without these two steps, the proof needs a long search and can be lost to a harmless edit.
  prove every name in settled { places.has(name) }
  prove every a in settled {
    every b in settled { places.joins(a, b) == are_alike(a, b, settled) }
  } by {
    matches_fairly(a, b, places, settled, visited)
  }

  places
}

fn numbered(names: [Text], addresses: Addresses) -> Places {
  proved require every name in names { name.is_blank() or addresses.has(Address.of(name)) }
  claim result.addresses == addresses and result.has_towns_of(names)

  var places = Places { addresses }
  for at, name in names {
    invariant places.addresses == addresses and places.has_towns_of(names[..at])

    if name.is_blank() { continue }
    if places.find(name) is some(number) {
      if length(name) < length(places.towns[number].name) { places.towns[number].name = name }
    } else {
      places.towns.push(Town { name, first: Address.of(name) })
    }
  }

  places
}

pub fn Places.find(self, name: Str) -> Size? {
  claim if result is some(number) {
    @is_number_of(number, name)
  } else {
    name.is_blank()
      or every town in @towns { not @addresses.are_one_place(town.first, Address.of(name)) }
  }

  if name.is_blank() { return none }
  address = Address.of(name)
  @towns.find_where(town => @addresses.are_one_place(town.first, address))
}

spec fn Places.joins(self, a: Str, b: Str) -> Bool { @find(a) is not none and @find(a) == @find(b) }

spec fn Places.joins_just_the_alike(self, names: [Text]) -> Bool {
  every a in names {
    every b in names { @joins(a, b) == are_alike(a, b, names) }
  }
}

// Neither is blank, and each of these names fits both of them or neither.
spec fn are_alike(a: Str, b: Str, names: [Text]) -> Bool {
  not a.is_blank() and not b.is_blank() and every name in names {
    name.is_blank() or Address.of(name).fits(Address.of(a)) == Address.of(name).fits(Address.of(b))
  }
}

pub spec fn Places.has_homes_of(self, person: Person) -> Bool {
  @has(person.birthplace) and every move in person.moves { @has(move.place) }
}

spec fn Places.has(self, name: Str) -> Bool { name.is_blank() or @find(name) is not none }

pub fn Places.names(self) -> List<Text> { @towns.map(town => town.name) }

pub fn homes_and_events(family: Family) -> List<Text> {
  claim every person in family.people {
    result.has(person.birthplace) and every move in person.moves { result.has(move.place) }
  }

  claim every event in family.events { result.has(event.place) }

  family.people.flat_map(it => [it.birthplace] + it.moves.map(move => move.place))
    + family.events.map(it => it.place)
}

pub fn get_together_places(family: Family) -> List<Text> {
  claim result.size == family.get_togethers.size
    and every at, place in result { place == family.get_togethers[at].place }

  family.get_togethers.map(it => it.place)
}

fn addresses_of(names: [Text]) -> Set<Address> {
  claim are_addresses_of(result, names)

  Set.of(names.filter(name => not name.is_blank()).map(name => Address.of(name)))
}

// "Cork" and "cork " are as long as each other, so whichever was typed first is kept. This doesn't
// use `key_of`, which would make "New  York" as short as "New York", and could show the stray
// space.
fn length(name: Str) -> Int { unicode.name_key(name).char_count() }

// The addresses of all of a family's places, which decide together which of them are one. Those of
// its homes and events are `settled`, and its get-togethers' are `visited`.
pub data Addresses { settled: Set<Address> = Set(), visited: Set<Address> = Set() }

// Two addresses that fit are one place, unless a third fits just one of them. So "Perth" never
// joins "Perth, Scotland" to "Perth, Australia". A get-together's address only has a say among
// those that the homes and events can't tell from it, since adding one must never part two people's
// homes.
pub fn Addresses.are_one_place(self, a: Address, b: Address) -> Bool {
  if not a.fits(b) { return false }
  a == b
    or (@look_alike(a, b)
      and @visited.all(third => third.fits(a) == third.fits(b) or not @look_alike(third, a)))
}

fn Addresses.look_alike(self, a: Address, b: Address) -> Bool {
  @settled.all(third => third.fits(a) == third.fits(b))
}
