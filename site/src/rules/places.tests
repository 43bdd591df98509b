import random
import ../helpers { christmas, date, kin }
import ./family { Event, GetTogether }

fn family_in(homes: List<Text>, events: List<Text> = [], get_togethers: List<Text> = []) -> Family {
  Family {
    people: homes.map(home => kin("Someone", "1950", birthplace: home)),
    events: events.map(place => Event { id: 1, title: "The fair", when: date("1960"), place }),
    get_togethers: get_togethers.map(place => GetTogether { ..christmas(), place }),
  }
}

// The name that each place is shown by.
fn shown(homes: List<Text>, events: List<Text> = [], get_togethers: List<Text> = []) -> List<Text> {
  places = Places.of(family_in(homes, events: events, get_togethers: get_togethers))
  (homes + events + get_togethers).map(
    name => places.names()[places.find(name) else return Text("nowhere")]
  )
}

test "with no commas, each place is as it was first spelled, and a blank is nowhere" {
  expect shown(["cork ", "", "Straße", "Cork", " "], events: ["STRASSE"])
    == ["cork ", "nowhere", "Straße", "cork ", "nowhere", "Straße"]
  expect shown(["STRASSE", "Straße"]) == ["STRASSE", "STRASSE"]
  expect Places.of(Family {}).names().is_empty()
}

test "the shortest name has the fewest letters, and the first wins a tie" {
  expect shown(["Lyon, Rhône", "Lyon, France"]) == ["Lyon, Rhône", "Lyon, Rhône"]
  expect shown(["Lyon, France", "Lyon, Rhône"]) == ["Lyon, Rhône", "Lyon, Rhône"]
  expect shown(["York, UK", "YORK"], events: ["york"]) == ["YORK", "YORK", "YORK"]
}

test "a stray space inside a name makes it longer, so the tidy one is shown" {
  expect shown(["New  York", "New York"]) == ["New York", "New York"]
}

test "a plain name that could be either of two towns is neither" {
  expect shown(["Perth", "Perth, Scotland", "Perth, Australia", "Perth, Perthshire", "perth"])
    == ["Perth", "Perth, Scotland", "Perth, Australia", "Perth, Scotland", "Perth"]
  expect shown(["Perth", "Perth, Scotland"], events: ["Perth, Australia"])
    == ["Perth", "Perth, Scotland", "Perth, Australia"]
}

test "get-togethers in two towns of one name stay apart, and leave the homes as they were" {
  expect shown(["Perth", "perth"], get_togethers: ["Perth, Scotland", "Perth, Australia", "PERTH"])
    == ["Perth", "Perth", "Perth, Scotland", "Perth, Australia", "Perth"]
  expect shown(["Perth", "Perth, Scotland"], get_togethers: [
    "Perth, Australia", "Perth, Perthshire",
  ]) == ["Perth", "Perth", "Perth, Australia", "Perth"]
}

// A model with no parsing: each spelling, and the real towns that someone could mean by it.
const meanings: List<(Text, List<Int>)> = [
  ("Leeds", [1]), ("leeds ,England", [1]), ("Leeds, Yorkshire", [1]), ("Leeds, Yorkshire, UK", [1]),
  ("Headingley, Leeds", [2]), ("England", [3]),
  ("Newport", [4, 5, 6, 7]), ("Newport, UK", [4, 5, 6]), ("Newport, England", [4, 5]),
  ("Newport, Shropshire", [4]), ("NEWPORT, Shropshire, England", [4]),
  ("Newport, Isle of Wight", [5]),
  ("Newport, Wales", [6]), ("Newport, Gwent", [6]), ("Newport, RI", [7]), ("Newport, USA", [7]),
]

fn meant_by(name: Str) -> List<Int> {
  meanings.first_where(it => it.0 == name)?.1 else panic("it's listed")
}

fn could_be_one(a: Str, b: Str) -> Bool { meant_by(a).any(town => meant_by(b).has(town)) }

fn draw(edit rng: random.Rng, most: Int) -> List<Text> {
  List.filled_by(rng.below(most + 1), _ => meanings[rng.below(meanings.size)].0)
}

test "places match as the towns that they could mean do, in whatever order they were typed" {
  var rng = random.new(1)
  for _ in 0..1500 {
    (homes, events, get_togethers) = (draw(edit rng, 5), draw(edit rng, 2), draw(edit rng, 3))
    (settled, typed) = (homes + events, homes + events + get_togethers)
    places = Places.of(family_in(homes, events: events, get_togethers: get_togethers))
    backwards = Places.of(family_in(settled.reversed(), get_togethers: get_togethers.reversed()))
    for a in typed {
      name = places.names()[places.find(a) else panic("it was typed")]
      expect typed.has(name) and places.find(name) == places.find(a)
      expect name.char_count() <= a.char_count()
      for b in typed {
        is_one = places.find(a) == places.find(b)
        expect is_one == (backwards.find(a) == backwards.find(b))
        if not could_be_one(a, b) { expect not is_one }
        if typed.all(it => could_be_one(it, a) == could_be_one(it, b)) { expect is_one }
        if settled.has(a) and settled.has(b) {
          expect is_one == settled.all(it => could_be_one(it, a) == could_be_one(it, b))
        }
      }
    }
  }
}
