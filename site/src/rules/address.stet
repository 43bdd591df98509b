// A place as it's typed: a town, and then perhaps its county and its country, each after a comma.
import unicode
import ./regions { Region }

pub data Address { town: Text, region: Region = Region {} }

pub fn Address.of(name: Str) -> Address {
  claim if town_in(name) != "" { result.town == town_in(name) }
  claim if not name.has(',') { result == Address { town: unicode.name_key(name) } }

  (first, rest) = name.cut(',')
  town = unicode.name_key(first)
  after = rest else return Address { town }
  keys = after.split(',').list().map(part => unicode.name_key(part)).filter(key => key != "")
  if town == "" {
    Address { town: ",{keys.join(",")}" }
  } else {
    Address { town, region: region_of(keys) }
  }
}

pub spec fn town_in(name: Str) -> Text { unicode.name_key(name.cut(',').0) }

fn region_of(keys: [Text]) -> Region {
  var region = Region {}
  for key in keys.reversed() {
    part = Region.named(key)
    region.counties += part.counties

    // A part can only narrow the country that follows it, so "Dover, Kent, USA" isn't in England.
    if is_within(region.countries, part.countries) { region.countries = part.countries }
  }

  region
}

// Whether the two could be one town: either may say more than the other, but nothing different.
pub fn Address.fits(self, other: Address) -> Bool {
  claim if result { @town == other.town }
  claim if self == other { result }
  claim if @town == other.town and (@region == Region {} or other.region == Region {}) { result }

  @town == other.town
    and agree(@region.counties, other.region.counties)
    and agree(@region.countries, other.region.countries)
}

fn agree(a: [Text], b: [Text]) -> Bool { is_within(a, b) or is_within(b, a) }

fn is_within(some_names: [Text], all_names: [Text]) -> Bool {
  some_names.all(name => all_names.has(name))
}
