// Nana and Ivy have each always lived in one place, and the story needs those to be one town.
import test_tabs { BrowserTab, css }
import ../helpers { family_of, ivy, kin, open_saved, story_in }
import ../rules/family { Family, Person }

with test_tabs

fn born_in(nana: Str, child: Str) -> Family {
  people = [Person { ..ivy, birthplace: child }, kin("Nana", "1955", birthplace: nana)]
  family_of(people, "May 1970", nana)
}

// "told" is only for a chain from Nana to Ivy that has no mark.
fn outcome(tab: BrowserTab) -> Text {
  if tab.is_visible("Nobody here could have carried it to you") { return "lost" }
  story = story_in(tab)
  if story is ["Nana", years, "Ivy"] and years.ends_with(", 2022–2027") { return "told" }
  story.join(" / ")
}

fn expect_each(expected: Str, pairs: List<(Text, Text)>) {
  for (nana, child) in pairs {
    tab = open_saved(born_in(nana, child))
    expect (nana, child, outcome(tab)) == (nana, child, expected)
    tab.close()
  }
}

test "a story doesn't pass between two countries" {
  expect_each("lost", [
    ("Albany, WA, Australia", "Albany, USA"),
    ("Bellevue, WA, Australia", "Bellevue, WA, USA"),
    ("Newcastle, Northern Ireland, UK", "Newcastle, Republic of Ireland"),
    ("Newcastle, Down, UK", "Newcastle, Republic of Ireland"),
    ("Newcastle, Northern Ireland", "Newcastle, Wicklow, Ireland"),
  ])
}

test "it does pass between two names that could be one country" {
  expect_each("told", [
    ("Albany, WA, Australia", "Albany, Australia"),
    ("Leeds, England", "Leeds, UK"),
    ("Belfast, Ireland", "Belfast, Northern Ireland"),
    ("Newcastle, Ireland", "Newcastle, Republic of Ireland"),
  ])
}

test "a story isn't lost over a kind of space or apostrophe" {
  expect_each("told", [
    ("St John's", "St John’s"),
    ("New York", "New  York"),
    ("New York", "New\u{a0}York"),
    ("Leeds, England", "Leeds"),
    ("Leeds, England", "leeds ,England"),
  ])
}

test "each form keeps its own apostrophe and spaces" {
  tab = open_saved(born_in("St  John's", "Hull"))
  tab.click("Ivy")
  tab.click("Change")
  tab.type("Birthplace", "St\u{a0}John’s")
  tab.click("Save")
  tab.reload()
  expect outcome(tab) == "told"
  for (name, typed) in [("Nana", "St  John's"), ("Ivy", "St\u{a0}John’s")] {
    tab.click(name)
    tab.click("Change")
    expect tab.value("Birthplace") == typed
    tab.click("Cancel")
  }
}
