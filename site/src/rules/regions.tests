import random
import ./address { Address }

// Names of countries, and the real lands that someone could mean by each. They include every
// country that lies in another, or that shares a name with another or with a county of one.
const lands: List<(Text, List<Int>)> = [
  ("England", [1]), ("Scotland", [2]), ("Wales", [3]), ("Northern Ireland", [4]),
  ("UK", [1, 2, 3, 4]), ("United Kingdom", [1, 2, 3, 4]),
  ("Republic of Ireland", [5]), ("Éire", [5]), ("Ireland", [4, 5]),
  ("USA", [6]), ("United States", [6]), ("Georgia", [6, 7]), ("Australia", [8]), ("Canada", [9]),
  ("North Korea", [10]), ("South Korea", [11]), ("Korea", [10, 11]), ("France", [12]),
]

fn newtown(between: [Text], country: Str) -> Address {
  Address.of("Newtown, {between.join(", ")}, {country}")
}

fn expect_countries_apart(one: [Text], other: [Text]) {
  others = lands.map(it => newtown(other, it.0))
  for (country, meant) in lands {
    address = newtown(one, country)

    // Saying more about a town never takes it out of the country that was typed.
    expect (one, country, address.fits(newtown([], country))) == (one, country, true)
    for at, (rival, also_meant) in lands {
      if meant.any(land => also_meant.has(land)) { continue }
      expect (one, country, other, rival, address.fits(others[at]))
        == (one, country, other, rival, false)
    }
  }
}

test "a town is in the country that was typed, and no other, whatever comes between" {
  names = known.keys() + ["Nowhereshire"]
  for name in names {
    expect_countries_apart([name], [])
    expect_countries_apart([name], [name])
  }

  var rng = random.new(1)
  for _ in 0..300 {
    between = List.filled_by(3, _ => names[rng.below(names.size)])
    expect_countries_apart(between, between[rng.below(4)..])
  }
}
