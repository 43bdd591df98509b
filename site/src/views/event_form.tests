import test_tabs { css, open_tab }
import ../helpers { add_event, open_person, start_own_family }

with test_tabs

test "a new event is chosen at once, and a year alone can put its witness in doubt" {
  tab = open_tab("/")
  add_event(tab, "The last dance", "1938", "cobh")
  expect tab.texts(css(".teller strong")) == ["Nora Keane", "Frank Doyle", "Maya Okafor"]
  expect tab.texts(css(".witness")) == ["Could have seen it, aged 44–45"]

  // Nora left Cobh at some time in 1950, and nobody else was still there.
  tab.click(css("button[aria-label='Change this event']"))
  tab.type("When", "1950")
  tab.click("Save")
  expect tab.texts(css(".guess")) == ["Guess Only if Nora hadn’t moved away yet."]
  expect tab.count(css(".pin")) == 7
  tab.click("Leave out guesses")
  expect tab.is_visible("No chain is sure") and tab.count(css(".thread")) == 0
}

test "an event needs a place and a date that has come" {
  tab = open_tab("/")
  add_event(tab, "The fire", "1900", "")
  expect tab.has_text(css("dialog .alert"), "Say where it happened") and tab.is_focused("Where")
  tab.click("It was known everywhere")
  tab.type("When", "2030")
  tab.click("Save")
  expect tab.texts(css("dialog .alert")) == ["That date hasn’t come yet."]
}

test "an event may have had no witness, or the child herself" {
  tab = open_tab("/")
  add_event(tab, "The earthquake", "1 November 1755", "Lisbon")
  expect tab.has_text(css(".story"), "Nobody here was in Lisbon then")
  expect tab.value("Cursor’s date") == "1 November 1755"
  add_event(tab, "The eclipse", "8 April 2024", "Toronto")
  expect tab.texts(css(".headline")) == ["You could remember this yourself"]
  expect tab.texts(css(".teller strong")) == ["Maya Okafor"]
}

test "with every event removed, the page asks for one" {
  tab = open_tab("/")
  start_own_family(tab)
  for _ in 0..4 {
    tab.click(css("button[aria-label='Change this event']"))
    tab.click("Remove")
  }

  expect tab.has_text(css(".panel"), "Add something that happened long ago")
  tab.click("Undo")
  expect tab.texts(css(".story h2")) == ["Halley’s Comet"]
}

test "a witness's age allows for every day that a guessed event could have been on" {
  tab = open_tab("/")
  add_event(tab, "The big snow", "about 1940", "Boston")
  open_person(tab, "Lily Flynn")
  tab.click("Add a move")
  tab.type("Moved to", "Liverpool")
  tab.type("When", "1960")
  tab.click("Save")
  tab.click("The story")
  expect tab.texts(css(".witness")) == ["Could have seen it, aged 37–44"]
}
