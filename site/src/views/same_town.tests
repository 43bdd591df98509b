// A town is one place, with or without its county and country, as the page shows it.
import test_tabs { BrowserTab, css, open_tab }
import ../helpers {
  at_home, christmas, date, four_generations, go_to, in_lane, kin, open_file, open_person,
  open_saved, save_file, story_in, story_of,
}
import ../rules/family { Family, GetTogether, Move, Person }

with test_tabs

fn with_nana_in(place: Str, mum_born_in: Str = "Leeds") -> Family {
  var family = four_generations([])
  family.people[1].birthplace = mum_born_in
  family.people[2].moves[0].place = place
  family
}

fn color_of_home(tab: BrowserTab, name: Str, nth: Int) -> Text? {
  tab.attribute(in_lane(name, ".home:nth-child({nth})"), "data-color")
}

test "Nana's Leeds and Mum's have one color and one name" {
  for place in ["Leeds, England", "leeds ,England"] {
    tab = open_saved(with_nana_in(place))
    expect story_in(tab) == at_home
    expect tab.texts(in_lane("Nana", ".home")) == ["Hull", "Leeds"]
    expect color_of_home(tab, "Nana", 2) == color_of_home(tab, "Mum", 1)
    expect color_of_home(tab, "Nana", 2) != color_of_home(tab, "Nana", 1)
    tab.click("Who was alive")
    go_to(tab, "1 January 2000")
    expect tab.texts(css(".roll-call td:nth-child(3)")) == ["Hull", "Leeds", "Leeds"]
    tab.close()
  }
}

test "a town goes by the shortest name that was typed for it, wherever that was" {
  var family = with_nana_in("Leeds, England", mum_born_in: "Leeds, Yorkshire, England")
  expect story_of(family) == at_home[..3] + ["Leeds, England, 1990–2014"] + at_home[4..]
  family.get_togethers = [christmas(guests: [2, 3])]
  expect story_of(family)[3] == "Leeds, 1990–2014"
}

test "one may have its county and the other its country" {
  expect story_of(with_nana_in("Leeds, England", mum_born_in: "Leeds, Yorkshire"))
    == at_home[..3] + ["Leeds, England, 1990–2014"] + at_home[4..]
}

test "an event in Hull, England was seen in Hull, and keeps its place as it was typed" {
  var family = four_generations([])
  family.events[0].place = "Hull, England"
  tab = open_saved(family)
  expect story_in(tab) == at_home
  expect tab.texts(css(".witness")) == ["Could have seen it, aged 9–10"]
  expect tab.is_visible("Hull, England, May 1941")
  tab.click("Change this event")
  expect tab.value("Where") == "Hull, England"
}

test "a move from Leeds to Leeds, England carries on the same stay" {
  var family = four_generations([])
  family.people[2].moves.push(Move { place: "Leeds, England", when: date("2000") })
  tab = open_saved(family)
  expect story_in(tab) == at_home
  tab.click("Nana")
  expect tab.texts(css(".meeting", showing: "Mum")) == ["Mum Leeds, 1990–2014"]
}

fn expect_lost_with_nana(family: Family, place: Str) {
  tab = open_saved(family)
  expect tab.is_visible("Nobody here could have carried it to you")
  expect tab.has_text(css(".story"), "The last person who could have known it is Nana in {place}.")
  tab.close()
}

test "a part of a town, a longer name and a country aren't the town" {
  for place in ["Headingley, Leeds", "Leeds Castle"] {
    expect_lost_with_nana(with_nana_in(place), place)
  }

  expect_lost_with_nana(with_nana_in("England", mum_born_in: "Leeds, England"), "England")
}

test "a story doesn't pass between two towns of one name, even through someone who's in either" {
  var family = with_nana_in("Perth, Scotland", mum_born_in: "Perth, Australia")
  expect_lost_with_nana(family, "Perth, Scotland")
  family.people.push(Person { ..kin("Uncle", "1980", birthplace: "Perth"), id: 4 })
  expect_lost_with_nana(family, "Perth, Scotland")
}

test "a get-together in another Leeds keeps its name, and parts nobody" {
  var family = with_nana_in("Leeds, England")
  family.get_togethers = [GetTogether { ..christmas(guests: [2, 3]), place: "Leeds, Alabama" }]
  tab = open_saved(family)
  expect story_in(tab) == at_home
  tab.click("Nana")
  expect tab.texts(css(".meeting", showing: "Christmas"))
    == ["Elsie Christmas, Leeds, Alabama, 1990–2024"]
}

test "Christmas in Leeds, England is in Leeds, and its form keeps what was typed" {
  tab = open_saved(four_generations([GetTogether { ..christmas(), place: "Leeds, England" }]))
  expect story_in(tab) == ["Elsie", "Hull, 1960–1976", "Nana", "Christmas, Leeds, 2022–2026", "Ivy"]
  tab.click(css(".get-togethers button", showing: "Christmas"))
  expect tab.value("Where") == "Leeds, England"
}

test "Nana's form says what was typed, after a reload and after a trip through a file" {
  for place in ["Leeds, England", "leeds ,England"] {
    home = open_saved(four_generations([]))
    open_person(home, "Nana")
    home.type("Is the", "mother")
    home.type("Of", "Mum")
    home.type("Moved to", place)
    home.click("Save")
    for _ in 0..2 {
      open_person(home, "Nana")
      expect home.value("Moved to") == place
      home.click("Save")
      home.reload()
    }

    school = open_tab("/", browser: place)
    open_file(school, save_file(home))
    expect story_in(school) == at_home
    open_person(school, "Nana")
    expect school.value("Moved to") == place
    home.close()
  }
}

test "a form suggests each town once" {
  tab = open_saved(with_nana_in("Leeds, England"))
  tab.click("Add a relative")
  tab.type("Birthplace", "lee")
  expect tab.texts(css(".place-field [role=option]")) == ["Leeds"]
}
