import ./entries { Fate, MoveEntry, PersonEntry }
import ../helpers { christmas, date, died, four_generations, today, wedding }
import ./family { GetTogether }
import ./invented { invented_family }

fn verdict(from: Str, to: Str) -> Text {
  _ = read_file(json.encode(invented_family).replace(from, to), today) catch bad {
    return bad.reason
  }

  "fine"
}

expect read_file(file_text(invented_family), today) == invented_family
expect read_file("\{}", today) fails BadFile { .. }

test "a file that has been spoiled is refused" {
  expect verdict("Theo", "Leo") == "fine"
  expect verdict(`"id":2,"name"`, `"id":3,"name"`) == not_a_family().reason
  expect verdict("14 March 2016", "31 February 2016") == not_a_family().reason
  expect verdict(`"1987"`, `"1887"`)
    == "The file has a mistake in “Lily Flynn”. That’s before Lily Flynn was born."
  expect verdict("14 March 2016", "14 March 1816").contains("over 120")
  expect verdict("20 July 1969", "2969").contains("The Moon landing")
}

test "a file still opens after someone in it would have turned 121" {
  text = `{"people": [{"id": 1, "name": "Ivy", "born": "2017"}, {"id": 2, "name": "Per", "born": "1906"}]}`
  expect read_file(text, today).people.size == 2
  expect read_file(text, calendar.day_of(2028, 1, 1)).people.size == 2
}

test "whatever a form takes can be saved, and opened on any later day" (
  age: u8,
  fate: Fate,
  years_to_saving: u8,
  years_to_opening: u8,
) {
  year = 2027 + Int(years_to_saving) % 20
  entry = PersonEntry {
    name: "Per",
    role: :friend,
    tied_to: 1,
    born: "{year - Int(age)}",
    moves: [MoveEntry { row: 0, place: "Cork", when: "about {year - Int(age) / 2}" }],
    fate,
    died: "{year - Int(age) / 3}",
  }

  var family = Family { people: [invented_family.people[0]] }
  family.people.push(entry.read(2, family, calendar.day_of(year, 1, 1)) catch _ { return })
  later = calendar.day_of(year + Int(years_to_opening), 1, 1)
  expect read_file(file_text(family), later) == family
}

fn reason_for(family: Family) -> Text {
  _ = read_file(file_text(family), today) catch bad { return bad.reason }
  "fine"
}

test "a file keeps each kind of get-together, even one that has lost its guests" {
  ended = GetTogether { ..christmas(), id: 3, repeat: :until(2021), guests: [] }
  family = four_generations([wedding(), christmas(), ended])
  expect read_file(file_text(family), today) == family
}

test "a file is refused if no day suits a one-off's guests, and someone is named" {
  start = "The file has a mistake in “Kate’s wedding”. No day suits all the guests."
  expect reason_for(four_generations([wedding()], elsie_died: died("2020")))
    == "{start} Elsie had already died."
  expect reason_for(four_generations([wedding(when: "1 May 2017")]))
    == "{start} Ivy wasn’t born yet."
  expect reason_for(four_generations([wedding(when: "2017")], elsie_died: died("1 May 2017")))
    == "{start} Elsie died before Ivy was born."
  expect reason_for(four_generations([wedding(when: "2017")], elsie_died: died("2 May 2017")))
    == "fine"

  var family = four_generations([wedding()], elsie_died: :unknown)
  family.people[3].born = date("1901")
  expect reason_for(family) == "{start} That would make Elsie over 120."
}

test "a file's guests are in the family, once each, and it has up to 30 get-togethers" {
  for get_togethers in [
    [christmas(guests: [0, 4])].list(),
    [christmas(guests: [0, 0])],
    [wedding(), wedding()],
  ] {
    expect reason_for(four_generations(get_togethers)) == not_a_family().reason
  }

  many = List.filled_by(31, id => GetTogether { ..christmas(), id })
  expect reason_for(four_generations(many[1..])) == "fine"
  expect reason_for(four_generations(many)) == "That family has over 30 get-togethers."
}
