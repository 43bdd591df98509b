// A town is one place, with or without its county and country, as the page shows it.
import test_tabs { BrowserTab, css }
import ../helpers {
  at_home, christmas, date, four_generations, go_to, in_lane, open_saved, story_in, story_of,
}
import ../rules/family { GetTogether, Move }
import ./town_helpers { expect_each, outcome_for, with_nana_in }

with test_tabs

fn color_of_home(tab: BrowserTab, name: Str, nth: Int) -> Text? {
  tab.attribute(in_lane(name, ".home:nth-child({nth})"), "data-color")
}

test "Nana's Leeds and Mum's have one color and one name" {
  for place in ["Leeds, England", "leeds ,England"] {
    tab = open_saved(with_nana_in(place))
    expect story_in(tab) == at_home
    expect tab.texts(in_lane("Nana", ".home")) == ["Hull", "Leeds"]
    expect color_of_home(tab, "Nana", 2) == color_of_home(tab, "Mum", 1)
    expect color_of_home(tab, "Nana", 2) != color_of_home(tab, "Nana", 1)
    tab.click("Who was alive")
    go_to(tab, "1 January 2000")
    expect tab.texts(css(".roll-call td:nth-child(3)")) == ["Hull", "Leeds", "Leeds"]
    tab.close()
  }
}

test "a town goes by the shortest name that was typed for it, wherever that was" {
  var family = with_nana_in("Leeds, England", mum_born_in: "Leeds, Yorkshire, England")
  expect story_of(family) == at_home[..3] + ["Leeds, England, 1990–2014"] + at_home[4..]
  family.get_togethers = [christmas(guests: [2, 3])]
  expect story_of(family)[3] == "Leeds, 1990–2014"
}

test "a town with its county is the same as that town with its country" {
  expect story_of(with_nana_in("Leeds, England", mum_born_in: "Leeds, Yorkshire"))
    == at_home[..3] + ["Leeds, England, 1990–2014"] + at_home[4..]
}

test "an event in Hull, England was seen in Hull, and keeps its place as it was typed" {
  var family = four_generations([])
  family.events[0].place = "Hull, England"
  tab = open_saved(family)
  expect story_in(tab) == at_home
  expect tab.texts(css(".witness")) == ["Could have seen it, aged 9–10"]
  expect tab.is_visible("Hull, England, May 1941")
  tab.click("Change this event")
  expect tab.value("Where") == "Hull, England"
}

test "a move from Leeds to Leeds, England carries on the same stay" {
  var family = four_generations([])
  family.people[2].moves.push(Move { place: "Leeds, England", when: date("2000") })
  tab = open_saved(family)
  expect story_in(tab) == at_home
  tab.click("Nana")
  expect tab.texts(css(".meeting", showing: "Mum")) == ["Mum Leeds, 1990–2014"]
}

test "Christmas in Leeds, England is in Leeds, and its form keeps what was typed" {
  tab = open_saved(four_generations([GetTogether { ..christmas(), place: "Leeds, England" }]))
  expect story_in(tab) == ["Elsie", "Hull, 1960–1976", "Nana", "Christmas, Leeds, 2022–2026", "Ivy"]
  tab.click(css(".get-togethers button", showing: "Christmas"))
  expect tab.value("Where") == "Leeds, England"
}

test "a story passes between two names that could be one country" {
  expect_each("told", [
    ("Albany, WA, Australia", "Albany, Australia"),
    ("Leeds, England", "Leeds, UK"),
    ("Belfast, Ireland", "Belfast, Northern Ireland"),
    ("Newcastle, Ireland", "Newcastle, Republic of Ireland"),
  ])
}

test "a story isn't lost over a kind of space or apostrophe, and needs no note" {
  for (nana, child) in [
    ("St John's", "St John’s"),
    ("New York", "New  York"),
    ("New York", "New\u{a0}York"),
    ("Leeds, England", "Leeds"),
    ("Leeds, England", "leeds ,England"),
  ] {
    expect (child, outcome_for(nana, child)) == (child, ("told", []))
  }
}
