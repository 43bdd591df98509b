import ./entries { Fate, MoveEntry, PersonEntry }
import ./invented { invented_family }

const today = calendar.day_of(2027, 3, 1)

fn verdict(from: Str, to: Str) -> Text {
  _ = read_file(json.encode(invented_family).replace(from, to), today) catch bad {
    return bad.reason
  }

  "fine"
}

expect read_file(file_text(invented_family), today) == invented_family
expect read_file("\{}", today) fails BadFile { .. }

test "a file that has been spoiled is refused" {
  expect verdict("Theo", "Leo") == "fine"
  expect verdict(`"id":2,"name"`, `"id":3,"name"`) == not_a_family().reason
  expect verdict("14 March 2016", "31 February 2016") == not_a_family().reason
  expect verdict(`"1987"`, `"1887"`)
    == "The file has a mistake in “Lily Flynn”. That’s before Lily Flynn was born."
  expect verdict("14 March 2016", "14 March 1816").contains("over 120")
  expect verdict("20 July 1969", "2969").contains("The Moon landing")
}

test "a file still opens after someone in it would have turned 121" {
  text = `{"people": [{"id": 1, "name": "Ivy", "born": "2017"}, {"id": 2, "name": "Per", "born": "1906"}]}`
  expect read_file(text, today).people.size == 2
  expect read_file(text, calendar.day_of(2028, 1, 1)).people.size == 2
}

test "whatever a form takes can be saved, and opened on any later day" (
  age: u8,
  fate: Fate,
  years_to_saving: u8,
  years_to_opening: u8,
) {
  year = 2027 + Int(years_to_saving) % 20
  entry = PersonEntry {
    name: "Per",
    role: :friend,
    tied_to: 1,
    born: "{year - Int(age)}",
    moves: [MoveEntry { row: 0, place: "Cork", when: "about {year - Int(age) / 2}" }],
    fate,
    died: "{year - Int(age) / 3}",
  }

  var family = Family { people: [invented_family.people[0]] }
  family.people.push(entry.read(2, family, calendar.day_of(year, 1, 1)) catch _ { return })
  later = calendar.day_of(year + Int(years_to_opening), 1, 1)
  expect read_file(file_text(family), later) == family
}
