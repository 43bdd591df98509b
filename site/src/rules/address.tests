import random

fn fit(a: Str, b: Str) -> Bool { Address.of(a).fits(Address.of(b)) }

fn expect_one_town(names: List<Text>) {
  for a in names {
    for b in names { expect (a, b, fit(a, b)) == (a, b, true) }
  }
}

fn expect_all_different(names: List<Text>) {
  for a in names {
    for b in names { expect (a, b, fit(a, b)) == (a, b, a == b) }
  }
}

test "a town's county, its country or both can be left out" {
  expect_one_town([
    "Leeds",
    "Leeds, Yorkshire",
    "Leeds, England",
    "Leeds, Yorkshire, England",
    "Leeds, UK",
    "Leeds, West Yorkshire, England, United Kingdom",
  ])

  expect_one_town(["Boston", "Boston, MA", "Boston, Massachusetts", "Boston, United States"])
  expect_one_town(["Belfast, Antrim", "Belfast, Ireland", "Belfast, Northern Ireland"])
}

test "a county that the page has never heard of can be left out" {
  expect_one_town(["Lyon", "Lyon, Rhône", "Lyon, France", "Lyon, Rhône, France"])
}

test "case, spaces round a comma and a stray comma don't matter" {
  for name in ["leeds ,England", "LEEDS,ENGLAND", " Leeds\u{a0},  england ", "Leeds,, England,"] {
    expect Address.of(name) == Address.of("Leeds, England")
  }

  expect Address.of("Leeds,") == Address.of("Leeds")
}

test "the town comes first, and has to match in full" {
  expect_all_different([
    "Leeds, England", "Headingley, Leeds", "Leeds Castle", "England", "Leeds England",
    "Leds, England", "Léeds, England", ", England", ", Yorkshire", ",",
  ])

  expect fit(", England", " ,england") and not fit("Headingley, Leeds", "Leeds")
}

test "towns of one name in different countries or counties are different" {
  expect_all_different(["Perth, Scotland", "Perth, Australia", "Perth, Ontario"])
  expect_all_different(["London, England", "London, Ontario", "London, KY", "London, Kiribati"])
  expect_all_different(["Boston, Lincolnshire", "Boston, USA"])
  expect_all_different(["Newport, Wales, UK", "Newport, Shropshire, UK", "Newport, Isle of Wight"])
  expect_all_different(["Neustadt, Hessen, Germany", "Neustadt, Sachsen, Germany"])
  expect_all_different(["Salem, Marion, Oregon", "Salem, Marion, Illinois"])
  expect_all_different(["Dover, Kent, England", "Dover, Kent, USA"])
}

test "a name that two regions share could be either, and no other" {
  expect_one_town(["Perth, WA", "Perth, Western Australia", "Perth, Australia"])
  expect_one_town(["Seattle, WA", "Seattle, Washington", "Seattle, USA"])
  expect_all_different(["Perth, WA", "Perth, Scotland"])
  expect_all_different(["Athens, Georgia", "Athens, Ohio", "Athens, Greece"])
}

test "any text has an address, which fits itself" (parts: List<Text>) {
  expect fit(parts.join(","), parts.join(" , "))
}

// Every character that Unicode calls white space, and the two spaces that have no width.
const spaces: List<Text> = List
    .filled_by(0x3001, code => Char.of(code) else ' ')
    .filter(letter => letter.is_space())
    .map(letter => "{letter}")
  + ["\u{200b}", "\u{feff}"]

const apostrophes: List<Text> = ["'", "’", "‘", "ʼ"]

// The same place, as another keyboard or a paste from the web might give it.
fn retyped(name: Str, edit rng: random.Rng) -> Text {
  var text = ""
  for letter in name.chars {
    match letter {
      ' ' => for _ in 0..=rng.below(3) { text.add(spaces[rng.below(spaces.size)]) }
      '\'' => text.add(apostrophes[rng.below(apostrophes.size)])
      else => text.push_char(letter)
    }
  }

  text
}

test "the kind of space or apostrophe never matters in any part, but leaving one out does" {
  names = [
    "St John's",
    "St Johns",
    "StJohn's",
    "St John s",
    " 's Hertogenbosch , The Netherlands ",
    "New York, New York, United States of America",
    "New York, New Zealand",
    "Port Laoise, Queen's County",
    "Port Laoise, King's County",
    " , Isle of Wight",
  ]

  var rng = random.new(1)
  for _ in 0..100 {
    for a in names {
      typed = retyped(a, edit rng)
      expect Address.of(typed) == Address.of(a)
      for b in names { expect (typed, b, fit(typed, b)) == (typed, b, a == b) }
    }
  }
}
