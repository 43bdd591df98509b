// Stories that are passed on at get-togethers, as the page shows them.
import test_tabs { css, wait }
import ../helpers {
  at_home, christmas, date, died, four_generations, in_lane, kin, open_saved, story_in, story_of,
  wedding,
}
import ../rules/family { Family, GetTogether, Move, Person }

with test_tabs

const everyone: List<Int> = [0, 1, 2, 3]

test "a wedding lets Elsie tell Ivy, wherever Ivy lives" {
  expect story_of(four_generations([])) == at_home
  var family = four_generations([wedding()])
  family.people[0].birthplace = ""
  expect story_of(family) == ["Elsie", "Kate’s wedding, York, 2023", "Ivy"]

  tab = open_saved(four_generations([wedding()]))
  expect story_in(tab) == ["Elsie", "Kate’s wedding, York, 2023", "Ivy"]
  tab.click(css(".handover-card"))
  wait(1s)
  expect tab.value("Cursor’s date") == "16 June 2023" and tab.texts(in_lane("Ivy", ".age")) == ["6"]
  expect tab.texts(css(".years-shown")) == ["Showing 2022–2024"]
}

test "if Ivy was too young for the wedding Mum tells her, and if she may have been it's a guess" {
  expect story_of(four_generations([wedding(when: "June 2021")]))
    == ["Elsie", "Kate’s wedding, York, 2021", "Mum", "Reading, 2022–2027", "Ivy"]

  tab = open_saved(four_generations([wedding(when: "2022")]))
  expect story_in(tab)
    == ["Elsie", "Kate’s wedding, York, 2022", "Guess Only if you were already old enough.", "Ivy"]
  tab.click(css(".handover-card"))
  expect tab.value("Cursor’s date") == "1 July 2022"
  tab.click("Leave out guesses")
  expect story_in(tab)
    == ["Elsie", "Kate’s wedding, York, 2022", "Mum", "Reading, 2022–2027", "Ivy"]
}

test "Christmas lets Nana tell Ivy, in the years that are sure" {
  expect story_of(four_generations([christmas(when: "1990")]))[3] == "Christmas, Leeds, 2023–2026"
  expect story_of(four_generations([GetTogether { ..christmas(), repeat: :until(2021) }]))
    == at_home

  tab = open_saved(four_generations([christmas()]))
  expect story_in(tab) == ["Elsie", "Hull, 1960–1976", "Nana", "Christmas, Leeds, 2022–2026", "Ivy"]
  tab.click(css(".handover-card", showing: "Christmas"))
  expect tab.value("Cursor’s date") == "25 December 2024"
}

test "Elsie comes to Christmas for as long as she's alive" {
  get_togethers = [christmas(guests: everyone)].list()
  expect story_of(four_generations(get_togethers))
    == ["Elsie", "Christmas, Leeds, 2022–2024", "Ivy"]
  expect story_of(four_generations(get_togethers, elsie_died: died("2022")))
    == ["Elsie", "Christmas, Leeds, 2022", "Guess Only if Elsie was still alive.", "Ivy"]
  expect story_of(four_generations(get_togethers, elsie_died: died("November 2022"))).size == 5
}

test "a yearly link that only fails if two things go wrong names both" {
  var family = four_generations([christmas(guests: everyone)], elsie_died: died("2023"))
  family.people[0].born = date("2017")
  expect story_of(family) == [
    "Elsie",
    "Christmas, Leeds, 2022–2023",
    "Guess Only if Elsie was still alive, and you were already old enough.",
    "Ivy",
  ]
}

test "an unknown death is no guess at a one-off, but is at a yearly one" {
  expect story_of(four_generations([wedding()], elsie_died: :unknown))
    == ["Elsie", "Kate’s wedding, York, 2023", "Ivy"]
  guess = "Guess Only if Elsie was still alive."
  for (when, years) in [("25 December 1990", "2022–2026"), ("1990", "2022–2026")] {
    expect story_of(
      four_generations([christmas(when: when, guests: everyone)], elsie_died: :unknown)
    ) == ["Elsie", guess, "Christmas, Leeds, {years}", guess, "Ivy"]
  }
}

// Tom tells Nana at a picnic in 2023, and she's at a party with Ivy.
fn with_tom(party_when: Str) -> Family {
  var family = four_generations([
    GetTogether { id: 1, name: "Picnic", place: "Reading", when: date("2023"), guests: [4, 2] },
    GetTogether { id: 2, name: "Party", place: "Leeds", when: date(party_when), guests: [2, 0] },
  ])

  family.people.push(Person { ..kin("Tom", "1960", birthplace: "Cork"), id: 4 })
  (family.events[0].when, family.events[0].place) = (date("1970"), "Cork")
  family
}

test "two get-togethers in the same year could have been in either order" {
  expect story_of(with_tom("2024"))
    == ["Tom", "Picnic, Reading, 2023", "Nana", "Party, Leeds, 2024", "Ivy"]
  tab = open_saved(with_tom("2023"))
  expect story_in(tab) == [
    "Tom",
    "Picnic, Reading, 2023",
    "Nana",
    "Party, Leeds, 2023",
    "Guess Only if Nana had heard in time.",
    "Ivy",
  ]

  tab.click("Leave out guesses")
  expect tab.is_visible("No chain is sure")
}

test "a get-together doesn't bring in someone who only lives there" {
  tab = open_saved(with_tom("2022"))
  expect tab.is_visible("Nobody here could have carried it to you")
  expect tab.has_text(css(".story"), "Is a relative, a move or a get-together missing?")
}

test "a get-together doesn't make its guests witnesses of an event in its place" {
  var family = four_generations([wedding()])
  (family.events[0].when, family.events[0].place) = (date("June 2023"), "York")
  expect open_saved(family).has_text(css(".story"), "Nobody here was in York then")
}

test "a guest's death can show that a wedding was before Ivy was old enough" {
  expect story_of(four_generations([wedding(when: "2022")], elsie_died: died("March 2022")))
    == ["Elsie", "Kate’s wedding, York, 2022", "Mum", "Reading, 2022–2027", "Ivy"]
}

test "whoever heard a story at a one-off was alive to take it home, but may have moved away first" {
  var family = four_generations([GetTogether { ..wedding(when: "2023"), guests: [1, 3] }])
  family.people[1].death = died("2023")
  expect story_of(family) == ["Elsie", "Kate’s wedding, York, 2023", "Mum", "Reading, 2023", "Ivy"]
  family.people[1].moves.push(Move { place: "Bath", when: date("2023") })
  expect story_of(family)[4]
    == "Guess Only if Mum hadn’t moved away yet, and Mum had heard in time."
}

test "one year's Christmas isn't both before Elsie died and after Ivy turned five" {
  get_together = GetTogether { ..christmas(when: "2022", guests: everyone), repeat: :until(2022) }
  var family = four_generations([get_together], elsie_died: died("March 2022"))
  family.people[0].birthplace = "Bath"
  family.people[2].birthplace = "Ayr"

  // The search has to try again, so it's left to a worker.
  tab = open_saved(family)
  wait(100ms)
  expect tab.is_visible("Nobody here could have carried it to you")
  tab.close()

  family.get_togethers[0].repeat = :until(2023)
  longer = open_saved(family)
  wait(100ms)
  expect longer.texts(css(".shared-years")) == ["Christmas, Leeds, 2022", "Christmas, Leeds, 2023"]
}

test "ten yearly get-togethers don't make an ordinary family wait" {
  for when in ["1950", "June 1950", "25 December 1950"] {
    get_togethers =
      List.filled_by(10, id => GetTogether { ..christmas(when: when, guests: everyone), id })
    expect story_of(four_generations(get_togethers)).size == 3
  }
}
