// Why a place's number can stand for all of its spellings.
part of places

spec fn are_addresses_of(addresses: Set<Address>, names: [Text]) -> Bool {
  (every name in names { name.is_blank() or addresses.has(Address.of(name)) })
    and every address in addresses {
      any name in names { not name.is_blank() and Address.of(name) == address }
    }
}

spec fn Addresses.has(self, address: Address) -> Bool {
  @settled.has(address) or @visited.has(address)
}

// A name's number is that of the first town that it matches.
spec fn Places.is_number_of(self, number: Size, name: Str) -> Bool {
  not name.is_blank()
    and number < @towns.size
    and @addresses.are_one_place(@towns[number].first, Address.of(name))
    and every earlier in 0..number {
      not @addresses.are_one_place(@towns[earlier].first, Address.of(name))
    }
}

// Each of these names has a town, which goes by the shortest of them.
spec fn Places.has_towns_of(self, names: [Text]) -> Bool {
  (every number, town in @towns {
    @addresses.has(town.first) and names.has(town.name) and @is_number_of(number, town.name)
  })
    and every name in names {
      name.is_blank() or any number, town in @towns {
        @is_number_of(number, name) and length(town.name) <= length(name)
      }
    }
}

proof fn matching_spreads(addresses: Addresses, a: Address, b: Address, c: Address) {
  require addresses.has(a) and addresses.has(b) and addresses.has(c)
  claim addresses.are_one_place(a, b) == addresses.are_one_place(b, a)
  claim if addresses.are_one_place(a, b) {
    addresses.are_one_place(c, a) == addresses.are_one_place(c, b)
  }
}

proof fn visits_part_no_homes(addresses: Addresses, a: Address, b: Address) {
  require addresses.settled.has(a) and addresses.settled.has(b)
  claim addresses.are_one_place(a, b) == addresses.look_alike(a, b)
}

proof fn numbers_match(a: Text, b: Text, places: Places, names: [Text]) {
  require places.has_towns_of(names) and names.has(a) and names.has(b)
  require places.addresses.has(Address.of(a)) and places.addresses.has(Address.of(b))
  require not a.is_blank() and not b.is_blank()
  claim places.joins(a, b) == places.addresses.are_one_place(Address.of(a), Address.of(b))

  prove every town in places.towns {
    if places.addresses.are_one_place(town.first, Address.of(a))
        or places.addresses.are_one_place(town.first, Address.of(b)) {
      places.addresses.are_one_place(Address.of(a), Address.of(b))
        == (places.addresses.are_one_place(town.first, Address.of(a))
          and places.addresses.are_one_place(town.first, Address.of(b)))
    }
  } by {
    matching_spreads(places.addresses, Address.of(a), Address.of(b), town.first)
    matching_spreads(places.addresses, town.first, Address.of(a), Address.of(b))
  }
}

spec fn is_matched_fairly(
  a: Text,
  b: Text,
  places: Places,
  settled: [Text],
  visited: [Text],
) -> Bool {
  (if places.joins(a, b) {
    Address.of(a).fits(Address.of(b))
  } else {
    not are_alike(a, b, settled + visited)
  }) and if settled.has(a) and settled.has(b) { places.joins(a, b) == are_alike(a, b, settled) }
}

proof fn matches_fairly(a: Text, b: Text, places: Places, settled: [Text], visited: [Text]) {
  require are_addresses_of(places.addresses.settled, settled)
    and are_addresses_of(places.addresses.visited, visited)
  require places.has_towns_of(settled + visited)
    and (settled + visited).has(a)
    and (settled + visited).has(b)
  claim is_matched_fairly(a, b, places, settled, visited)

  if not a.is_blank() and not b.is_blank() {
    numbers_match(a, b, places, settled + visited)
    if settled.has(a) and settled.has(b) {
      visits_part_no_homes(places.addresses, Address.of(a), Address.of(b))
    }
  }
}
