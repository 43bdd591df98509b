// Places that aren't one town, however alike their names are, as the page shows them.
import test_tabs { css }
import ../helpers { at_home, christmas, kin, open_saved, story_in }
import ../rules/family { Family, GetTogether, Person }
import ./town_helpers { expect_each, with_nana_in }

with test_tabs

fn expect_lost_with_nana(family: Family, place: Str) {
  tab = open_saved(family)
  expect tab.is_visible("Nobody here could have carried it to you")
  expect tab.has_text(css(".story"), "The last person who could have known it is Nana in {place}.")
  tab.close()
}

test "a part of a town, a longer name and a country aren't the town" {
  for place in ["Headingley, Leeds", "Leeds Castle"] {
    expect_lost_with_nana(with_nana_in(place), place)
  }

  expect_lost_with_nana(with_nana_in("England", mum_born_in: "Leeds, England"), "England")
}

test "a story doesn't pass between two towns of one name, even through someone who's in either" {
  var family = with_nana_in("Perth, Scotland", mum_born_in: "Perth, Australia")
  expect_lost_with_nana(family, "Perth, Scotland")
  family.people.push(Person { ..kin("Uncle", "1980", birthplace: "Perth"), id: 4 })
  expect_lost_with_nana(family, "Perth, Scotland")
}

test "a story doesn't pass between two countries" {
  expect_each("lost", [
    ("Albany, WA, Australia", "Albany, USA"),
    ("Bellevue, WA, Australia", "Bellevue, WA, USA"),
    ("Newcastle, Northern Ireland, UK", "Newcastle, Republic of Ireland"),
    ("Newcastle, Down, UK", "Newcastle, Republic of Ireland"),
    ("Newcastle, Northern Ireland", "Newcastle, Wicklow, Ireland"),
  ])
}

test "a get-together in another Leeds keeps its name, and parts nobody" {
  var family = with_nana_in("Leeds, England")
  family.get_togethers = [GetTogether { ..christmas(guests: [2, 3]), place: "Leeds, Alabama" }]
  tab = open_saved(family)
  expect story_in(tab) == at_home
  tab.click("Nana")
  expect tab.texts(css(".meeting", showing: "Christmas"))
    == ["Elsie Christmas, Leeds, Alabama, 1990–2024"]
}
