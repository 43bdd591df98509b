// A place as it's typed: a town, and then perhaps its county and its country, each after a comma.
import ./place_keys { key_of }
import ./regions { Region }

part proofs/address

pub data Address { town: Text, region: Region = Region {} }

pub fn Address.of(name: Str) -> Address {
  claim if town_in(name) != "" { result.town == town_in(name) }
  claim if town_in(name) != "" and ending_of(name).last() is some(key) {
    lies_in(result.region, Region.named(key))
  }

  claim if not name.has(',') { result == Address { town: key_of(name) } }

  (first, rest) = name.cut(',')
  town = key_of(first)
  if rest is none { return Address { town } }
  keys = ending_of(name)
  if town == "" {
    Address { town: ",{keys.join(",")}" }
  } else {
    Address { town, region: region_of(keys) }
  }
}

pub spec fn town_in(name: Str) -> Text { key_of(name.cut(',').0) }

// What follows the town, a part at a time. A bare name has none.
pub fn ending_of(name: Str) -> List<Text> {
  after = name.cut(',').1 else return []
  after.split(',').list().map(part => key_of(part)).filter(key => key != "")
}

fn region_of(keys: [Text]) -> Region {
  claim if keys.last() is some(key) { lies_in(result, Region.named(key)) }

  var region = Region {}
  for done, key in keys.reversed() {
    invariant if done == 0 {
      region.countries.is_empty()
    } else {
      lies_in(region, Region.named(keys[keys.size - 1]))
    }

    part = Region.named(key)
    region.counties += part.counties

    // A part can only narrow the country that follows it, so "Dover, Kent, USA" isn't in England.
    if lies_in(part, region) { region.countries = part.countries }
  }

  region
}

// The inner one couldn't be in any country that the outer one rules out.
fn lies_in(inner: Region, outer: Region) -> Bool {
  outer.countries.is_empty()
    or (not inner.countries.is_empty() and is_within(inner.countries, outer.countries))
}

// Whether the two could be one town: either may say more than the other, but nothing different.
pub fn Address.fits(self, other: Address) -> Bool {
  claim if result { @town == other.town }
  claim if self == other { result }
  claim if @town == other.town and (@region == Region {} or other.region == Region {}) { result }

  @town == other.town
    and agree(@region.counties, other.region.counties)
    and agree(@region.countries, other.region.countries)
}

fn agree(a: [Text], b: [Text]) -> Bool { is_within(a, b) or is_within(b, a) }

fn is_within(some_names: [Text], all_names: [Text]) -> Bool {
  some_names.all(name => all_names.has(name))
}
