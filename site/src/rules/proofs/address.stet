// Why a story never passes between two countries.
part of address

// Towns that end in two different countries are two towns, whatever is typed in between.
pub proof fn countries_keep_towns_apart(a: Str, b: Str) {
  require town_in(a) != "" and town_in(b) != ""

  spec (here, there) = (countries_of(a), countries_of(b))
  claim if Address.of(a).fits(Address.of(b)) {
    here.is_empty() or there.is_empty() or any country in here { there.has(country) }
  }

  (one, other) = (Address.of(a).region.countries, Address.of(b).region.countries)
  if Address.of(a).fits(Address.of(b)) and not here.is_empty() and not there.is_empty() {
    shared = if is_within(one, other) { one[0] } else { other[0] }
    prove one.has(shared) and other.has(shared)
    prove here.has(shared) and there.has(shared)
  }
}

// The countries that a place's last part could mean, if the page knows it.
spec fn countries_of(name: Str) -> [Text] {
  last = ending_of(name).last() else return []
  Region.named(last).countries
}
