// Nana and Ivy have each always lived in one place, and the story needs those to be one town.
import test_tabs { BrowserTab, css }
import ../helpers { add_event, died, family_of, ivy, kin, open_person, open_saved, story_in }
import ../rules/family { Family, Person }

with test_tabs

fn born_in(nana: Str, child: Str) -> Family {
  people = [Person { ..ivy, birthplace: child }, kin("Nana", "1955", birthplace: nana)]
  family_of(people, "May 1970", nana)
}

// "told" is only for a chain from Nana to Ivy that has no mark.
fn outcome(tab: BrowserTab) -> Text {
  if tab.is_visible("Nobody here could have carried it to you") { return "lost" }
  story = story_in(tab)
  if story is ["Nana", years, "Ivy"] and years.ends_with(", 2022–2027") { return "told" }
  story.join(" / ")
}

fn outcome_for(nana: Str, child: Str) -> (Text, List<Text>) {
  tab = open_saved(born_in(nana, child))
  seen = (outcome(tab), note_in(tab))
  tab.close()
  seen
}

// What the note under the story says of each name, with a line for each place.
fn note_in(tab: BrowserTab) -> List<Text> { tab.texts(css(".story .namesakes :is(p, li)")) }

fn expect_each(expected: Str, pairs: List<(Text, Text)>) {
  for (nana, child) in pairs {
    expect (nana, child, outcome_for(nana, child).0) == (nana, child, expected)
  }
}

test "a story doesn't pass between two countries" {
  expect_each("lost", [
    ("Albany, WA, Australia", "Albany, USA"),
    ("Bellevue, WA, Australia", "Bellevue, WA, USA"),
    ("Newcastle, Northern Ireland, UK", "Newcastle, Republic of Ireland"),
    ("Newcastle, Down, UK", "Newcastle, Republic of Ireland"),
    ("Newcastle, Northern Ireland", "Newcastle, Wicklow, Ireland"),
  ])
}

test "it does pass between two names that could be one country" {
  expect_each("told", [
    ("Albany, WA, Australia", "Albany, Australia"),
    ("Leeds, England", "Leeds, UK"),
    ("Belfast, Ireland", "Belfast, Northern Ireland"),
    ("Newcastle, Ireland", "Newcastle, Republic of Ireland"),
  ])
}

test "a story isn't lost over a kind of space or apostrophe, and needs no note" {
  for (nana, child) in [
    ("St John's", "St John’s"),
    ("New York", "New  York"),
    ("New York", "New\u{a0}York"),
    ("Leeds, England", "Leeds"),
    ("Leeds, England", "leeds ,England"),
  ] {
    expect (child, outcome_for(nana, child)) == (child, ("told", []))
  }
}

test "each form keeps its own apostrophe and spaces" {
  tab = open_saved(born_in("St  John's", "Hull"))
  open_person(tab, "Ivy")
  tab.type("Birthplace", "St\u{a0}John’s")
  tab.click("Save")
  tab.reload()
  expect outcome(tab) == "told"
  for (name, typed) in [("Nana", "St  John's"), ("Ivy", "St\u{a0}John’s")] {
    open_person(tab, name)
    expect tab.value("Birthplace") == typed
    tab.click("Cancel")
  }
}

test "a note gives two spellings that were taken as different places, until that's put right" {
  tab = open_saved(born_in("Cork, Co. Cork", "Cork, County Cork"))
  expect outcome(tab) == "lost"
  expect note_in(tab) == [
    "“Cork” is typed in more than one way. We took these as 2 different places:",
    "“Cork, County Cork”",
    "“Cork, Co. Cork”",
  ]

  expect tab.has_text(css(".spellings"), "really one town, type them just the same way")
  open_person(tab, "Ivy")
  tab.type("Birthplace", "Cork, Co. Cork")
  tab.click("Save")
  tab.click("The story")
  expect outcome(tab) == "told" and tab.count(css(".spellings")) == 0
}

test "it gives two that were taken as one place, and its advice parts them" {
  tab = open_saved(born_in("Boston, Mass.", "Boston, England"))
  expect outcome(tab) == "told"
  expect note_in(tab) == [
    "“Boston” is typed in more than one way. We took these as one place:",
    "“Boston, England” and “Boston, Mass.”, which count as the same",
  ]

  expect tab.has_text(css(".spellings"), "really two towns, give each its county and its country")
  expect outcome_for("Boston, Mass., USA", "Boston, Lincs., England").0 == "lost"
}

test "a second Leeds parts the other two, and every story says so" {
  tab = open_saved(born_in("Leeds, England", "Leeds"))
  add_event(tab, "The parade", "1980", "Leeds, Alabama")
  for title in ["The parade", "The fair"] {
    tab.click(title)
    expect outcome(tab) == "lost"
    expect note_in(tab) == [
      "“Leeds” is typed in more than one way. We took these as 3 different places:",
      "“Leeds”",
      "“Leeds, England”",
      "“Leeds, Alabama”",
    ]
  }
}

test "the note is there when leaving out guesses leaves no chain" {
  var family = born_in("Boston, Mass.", "Boston, England")
  family.people[1].death = died("2022")
  tab = open_saved(family)
  tab.click("Leave out guesses")
  expect tab.is_visible("No chain is sure") and note_in(tab).size == 2
}
