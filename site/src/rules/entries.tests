import ../helpers { family_of, ivy, kin, today, wedding }
import ./invented { invented_family }

// She's the mother of Daniel, who was born on 21 January 1981.
const ada = PersonEntry { name: "Ada", role: :mother, tied_to: 4, born: "1950" }

fn verdict(take entry: PersonEntry, id: Int = 99) -> Text {
  entry.tidy()
  _ = entry.read(id, invented_family, today) catch problem { return problem.message }
  "fine"
}

fn moving(dates: [Str]) -> PersonEntry {
  PersonEntry {
    ..ada,
    moves: List.filled_by(dates.size, row => MoveEntry {
      row,
      place: "Place {row}",
      when: dates[row],
    }),
  }
}

fn dying(date: Str) -> PersonEntry { PersonEntry { ..moving(["1990"]), fate: :died, died: date } }

test "everyone in the invented family comes back from a form unchanged" {
  for person in invented_family.people {
    expect PersonEntry.of(person).read(person.id, invented_family, today) == person
  }

  for event in invented_family.events { expect EventEntry.of(event).read(event.id, today) == event }
}

test "a form asks for whatever is missing" {
  expect verdict(ada) == "fine"
  expect verdict(PersonEntry { ..ada, name: " " }) == "Type a name."
  expect verdict(PersonEntry { ..ada, name: "a".repeat(51) }) == "Use 50 letters or fewer."
  expect verdict(PersonEntry { ..ada, role: none }).starts_with("Choose how")
  expect verdict(PersonEntry { ..ada, tied_to: 77 }).starts_with("Choose how")
  expect verdict(dying("")).starts_with("Type a date")
  expect verdict(PersonEntry { ..ada, moves: [MoveEntry { row: 0, when: "1960" }] })
    == "Say where the move was to."
  expect EventEntry { title: "Fire", when: "1900" }.read(1, today) fails Problem {
    field: :place,
    ..,
  }
}

test "a name that can't be seen is refused too, though only once the dates have been read" {
  unseen = PersonEntry { ..ada, name: "\u{200b}" }
  expect verdict(unseen) == "Type a name."
  expect verdict(PersonEntry { ..unseen, born: "soon" }).starts_with("Type a date")
}

test "a missing tie is refused first, unless the dates can all be read and would miss a one-off" {
  // This takes the place of Frank, who was at a wedding in 1979.
  frank = PersonEntry { name: "Frank", born: "1980" }
  expect verdict(frank, id: 9).starts_with("No day would suit all the guests")
  for other in [
    PersonEntry { ..frank, born: "soon" },
    PersonEntry { ..frank, moves: [MoveEntry { row: 0, place: "Hull", when: "soon" }] },
    PersonEntry { ..frank, fate: :died, died: "soon" },
    PersonEntry { ..frank, born: "1950", fate: :died, died: "2030" },
  ] {
    expect verdict(other, id: 9) == "Choose how they’re related, and to whom."
  }
}

test "dates that can't be right are refused, and those that just could be aren't" {
  expect verdict(PersonEntry { ..ada, born: "2 March 2027" }) == "That date hasn’t come yet."
  expect verdict(PersonEntry { ..ada, born: "1905" }).starts_with("That would make Ada over 120.")
  expect verdict(PersonEntry { ..ada, born: "1906" }) == "fine"
  expect verdict(moving(["1949"])) == "That’s before Ada was born."
  expect verdict(moving(["about 1949"])) == "fine"
  expect verdict(dying("1949")) == "That’s before Ada was born."
  expect verdict(dying("1989")) == "That’s before Ada’s last move."
  expect verdict(dying("1990")) == "fine"
  expect verdict(dying("2028")) == "That date hasn’t come yet."
}

test "a parent has to be older than their child, whichever of them is being typed" {
  expect verdict(PersonEntry { ..ada, born: "1990" })
    == "Ada would be too young to be Daniel Okafor’s parent."
  expect verdict(PersonEntry { ..ada, role: :daughter })
    == "Daniel Okafor would be too young to be Ada’s parent."
  daniel = PersonEntry { name: "Daniel", role: :father, tied_to: 1, born: "1951" }
  expect verdict(daniel, id: 4) == "Ngozi Okafor would be too young to be Daniel’s parent."
}

// She's the mother of someone who was born then.
fn as_mother(entry: PersonEntry, birth: Str, get_togethers: List<GetTogether> = []) -> Text {
  people = [ivy, kin("Nana", birth), kin("Ada", "1900")]
  family = Family { ..family_of(people, "1970", ""), get_togethers }
  _ = PersonEntry { ..entry, tied_to: 1 }.read(2, family, today) catch problem {
    return problem.message
  }

  "fine"
}

const too_old = "Ada would have been over 100 when Nana was born."
const long_gone = "Ada would have died more than a year before Nana was born."

test "a parent is refused from their 101st birthday, however the dates fall" {
  for (born, birth, expected) in [
    ("2 May 1864", "1 May 1965", "fine"),
    ("2 May 1864", "2 May 1965", too_old),
    ("29 February 1864", "28 February 1965", "fine"),
    ("29 February 1864", "1 March 1965", too_old),
    ("about 1858", "about 1965", "fine"),
    ("about 1857", "about 1965", too_old),
  ] {
    entry = PersonEntry { ..ada, born, fate: :unknown }
    expect (born, birth, as_mother(entry, birth)) == (born, birth, expected)
  }
}

test "a parent may have died a year before the birth, and not a day more" {
  for (died, birth, expected) in [
    ("2 May 1964", "2 May 1965", "fine"),
    ("1 May 1964", "2 May 1965", long_gone),
    ("28 February 1963", "29 February 1964", "fine"),
    ("27 February 1963", "29 February 1964", long_gone),
    ("about 1958", "about 1965", "fine"),
    ("about 1957", "about 1965", long_gone),
  ] {
    entry = PersonEntry { ..ada, born: "1910", fate: :died, died }
    expect (died, birth, as_mother(entry, birth)) == (died, birth, expected)
  }
}

test "a move or a one-off can show that a parent was born too early" {
  vague = PersonEntry { ..ada, born: "about 1862", fate: :unknown }
  for (year, expected) in [("1864", "fine"), ("1863", too_old)] {
    moves = [MoveEntry { row: 0, place: "Hull", when: year }]
    expect as_mother(PersonEntry { ..vague, moves }, "1965") == expected
    get_together = GetTogether { ..wedding(when: year), guests: [2] }
    expect as_mother(vague, "1965", get_togethers: [get_together]) == expected
  }
}

test "a friend, a sister or a wife may be over 100 years older, though a parent may not" {
  for role in [Role.friend, Role.sister, Role.wife] {
    expect as_mother(PersonEntry { ..ada, role, born: "1835", fate: :unknown }, "1965") == "fine"
  }
}

test "moves are sorted only if they're plainly out of order" {
  var muddled = moving(["1990", "1960"]), visit = moving(["June 1990", "1990"])
  muddled.moves.push(MoveEntry { row: 2 })
  muddled.tidy()
  visit.tidy()
  expect muddled.moves.map(it => it.row) == [1, 0] and visit.moves.map(it => it.row) == [0, 1]
}

type Blur = month | year | about

// Each is the date of a move in one of the 36 months from January 1990.
fn blurred(month: Int, blur: Blur) -> Text {
  year = 1990 + month / 12
  match blur {
    :month => "{calendar.month_name(month % 12 + 1)} {year}"
    :year => "{year}"
    :about => "about {year}"
  }
}

fn journey(stops: [(u8, Blur)]) -> List<Text> {
  stops[..min(stops.size, 6)].sorted_by(it => it.0 % 36).map(it => blurred(Int(it.0) % 36, it.1))
}

test "moves that were forgotten find their places, and the others keep their order" (
  remembered: List<(u8, Blur)>,
  forgotten: List<(u8, Blur)>,
) {
  known = journey(remembered)
  dates = known + journey(forgotten).reversed()
  var entry = moving(dates.map(it => it[..]))
  entry.tidy()
  rows = entry.moves.map(it => it.row)
  expect rows.filter(row => row < known.size) == List.filled_by(known.size, row => row)
  expect rows.sorted() == List.filled_by(dates.size, row => row) and verdict(entry) == "fine"
}
