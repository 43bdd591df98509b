// Which handovers are marked when a stay is so short that no one day of it is certain.
import test_tabs { BrowserTab, css, open_tab }
import ../helpers { add_event, add_moves, covers, describe, open_person, start_own_family }

with test_tabs

const visit_to_leeds: List<(Text, Text)> = [("Leeds", "2024"), ("Hull", "2024")]

fn save_with_moves(tab: BrowserTab, moves: [(Text, Text)]) {
  add_moves(tab, moves)
  tab.click("Save")
}

// Ivy was born in Leeds on 2 May 2017. The event is the Moon landing, until another is added.
fn ivy_and_gran(moves: [(Text, Text)]) -> BrowserTab {
  tab = open_tab("/")
  start_own_family(tab)
  describe(tab, "Gran", "mother", "Ivy Lund", "1940", "Hull")
  save_with_moves(tab, moves)
  tab
}

fn add_nan_and_her_story(tab: BrowserTab) {
  describe(tab, "Nan", "sister", "Gran", "1935", "Cork")
  tab.click("Save")
  add_event(tab, "The regatta", "1950", "Cork")
}

fn tellers(tab: BrowserTab) -> List<Text> { tab.texts(css(".teller strong")) }

// The chain is the same with guesses and without, and nothing in it is marked or drawn as a guess.
fn expect_sure_chain(tab: BrowserTab, people: List<Text>, handovers: List<Text>) {
  for _ in 0..2 {
    expect tellers(tab) == people and tab.texts(css(".shared-years")) == handovers
    expect tab.texts(css(".guess")) == [] and tab.count(css(".is-guess")) == 0
    tab.click("Leave out guesses")
  }
}

fn expect_no_sure_chain(tab: BrowserTab) {
  expect tab.has_text(css(".story"), "Every chain for this story relies on a guess.")
  tab.click("Leave out guesses")
  expect tab.is_visible("No chain is sure")
}

test "a visit is no guess if the child was there whichever days it was" {
  tab = ivy_and_gran(visit_to_leeds)
  expect_sure_chain(tab, ["Gran", "Ivy Lund"], ["Leeds, 2024"])
  expect tab.texts(css(".headline")) == ["1 teller could have carried it to you, across 57 years"]
  tab.click("Handover 1 on the timeline")
  expect tab.texts(css(".knot")) == ["1"] and covers(tab, css(".shared"), 2024.0, 2025.0)
}

test "a visit that was sure to find the child at home is no guess in Who met whom" {
  tab = ivy_and_gran(visit_to_leeds)
  tab.click("Gran")
  expect tab.texts(css(".meeting")) == ["Ivy Lund Leeds, 2024"]
  expect tab.count(css(".met")) == 1 and tab.count(css(".is-guess")) == 0
}

test "leaving out guesses doesn't go the long way round a visit" {
  tab = ivy_and_gran(visit_to_leeds)
  describe(tab, "Mum", "daughter", "Gran", "1985", "Hull")
  save_with_moves(tab, [("Leeds", "2010")])
  expect_sure_chain(tab, ["Gran", "Ivy Lund"], ["Leeds, 2024"])
}

test "the count with no guesses takes a visit as sure" {
  // Pat may have told Ivy herself, or may have died first. She surely told Gran.
  tab = ivy_and_gran([("Leeds", "1950"), ("Hull", "1960")] + visit_to_leeds)
  describe(tab, "Pat", "mother", "Gran", "1920", "Leeds")
  tab.type("Today", "Has died")
  tab.type("Died", "2022")
  tab.click("Save")
  add_event(tab, "The fair", "1930", "Leeds")
  expect tellers(tab) == ["Pat", "Ivy Lund"]
  expect tab.is_visible("With no guesses, it takes 2 tellers.")
}

test "a visit in the year that the child turned 5 is a guess" {
  tab = ivy_and_gran([("Leeds", "2022"), ("Hull", "2022")])
  expect tab.texts(css(".is-guess .shared-years")) == ["Leeds, 2022"]
  expect tab.texts(css(".guess")) == ["Guess Only if Gran hadn’t moved away yet."]
  expect_no_sure_chain(tab)
}

test "two visitors may have missed each other" {
  tab = ivy_and_gran([("York", "2024"), ("Hull", "2024")])
  open_person(tab, "Ivy Lund")
  save_with_moves(tab, [("York", "2024"), ("Leeds", "2024")])
  tab.click("Gran")
  expect tab.texts(css(".meeting")) == ["Ivy Lund York, 2024 Guess"]
  tab.click("The story")
  expect tab.texts(css(".is-guess .shared-years")) == ["York, 2024"]
  expect_no_sure_chain(tab)
}

test "a stay between two rough dates is sure, and shows all the years that it could have been" {
  tab = ivy_and_gran([("London", "about 1960"), ("Leeds", "about 1964")])
  describe(tab, "Alf", "father", "Gran", "1890", "London")
  tab.type("Today", "Has died")
  tab.type("Died", "1975")
  tab.click("Save")
  add_event(tab, "The comet", "1910", "London")
  expect_sure_chain(tab, ["Alf", "Gran", "Ivy Lund"], ["London, 1957–1967", "Leeds, 2022–2027"])
}

test "a story heard on one visit can be told on the next, since moves keep their order" {
  tab = ivy_and_gran([("Cork", "2024")] + visit_to_leeds)
  add_nan_and_her_story(tab)
  expect_sure_chain(tab, ["Nan", "Gran", "Ivy Lund"], ["Cork, 2024", "Leeds, 2024"])
}

test "a story heard on one visit can't be told on the visit before" {
  tab = ivy_and_gran([("Leeds", "2024"), ("Cork", "2024"), ("Hull", "2024")])
  add_nan_and_her_story(tab)
  expect tab.is_visible("Nobody here could have carried it to you")
}

test "two people's trips in one year may have come in either order" {
  tab = ivy_and_gran([("Cork", "2024"), ("Hull", "2024")])
  describe(tab, "Tom", "son", "Gran", "1970", "Hull")
  save_with_moves(tab, visit_to_leeds)
  add_nan_and_her_story(tab)
  expect tellers(tab) == ["Nan", "Gran", "Tom", "Ivy Lund"]
  expect tab.texts(css(".shared-years")) == ["Cork, 2024", "Hull, 2024", "Leeds, 2024"]
  expect tab.texts(css(".is-guess .shared-years")) == ["Hull, 2024"]
  expect_no_sure_chain(tab)
}
