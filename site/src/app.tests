import test_tabs { css, open_tab, wait }
import ./helpers { add_event, add_moves, describe, describe_get_together, story_in }

with test_tabs

test "the example in README.md runs as it's shown" {
  tab = open_tab("/")
  tab.click("My family")
  tab.type("Name", "Ivy")
  tab.type("Born", "2 May 2017")
  tab.type("Birthplace", "Reading")
  tab.click("Save")
  describe(tab, "Mum", "mother", "Ivy", "1985", "Leeds")
  add_moves(tab, [("Reading", "2014")])
  tab.click("Save")
  describe(tab, "Nana", "mother", "Mum", "1955", "Hull")
  add_moves(tab, [("Leeds", "1976")])
  tab.click("Save")
  describe(tab, "Elsie", "mother", "Nana", "1931", "Hull")
  tab.type("Today", "Has died")
  tab.type("Died", "2010")
  tab.click("Save")
  add_event(tab, "The Hull Blitz", "May 1941", "Hull")

  expect tab.texts(
    css(".headline, .teller :is(strong, small), .witness, .shared-years, .ages, .guess")
  )
    == [
      "3 tellers could have carried it to you, across 85 years",
      "Elsie",
      "great-grandmother",
      "Could have seen it, aged 9–10",
      "Hull, 1960–1976",
      "In 1968, Elsie was 36–37 and Nana was 12–13.",
      "Nana",
      "grandmother",
      "Leeds, 1990–2014",
      "In 2002, Nana was 46–47 and Mum was 16–17.",
      "Mum",
      "mother",
      "Reading, 2022–2027",
      "In 2024, Mum was 38–39 and you were 7.",
      "Ivy",
      "that’s you",
    ]

  describe_get_together(tab, "Picnic", "June 2024", ["Ivy", "Nana"])
  tab.click("Save")
  expect story_in(tab) == ["Elsie", "Hull, 1960–1976", "Nana", "Picnic, York, 2024", "Ivy"]
}

test "the help gives the rules as they stand" {
  tab = open_tab("/")
  tab.type("Remembers from age", "7")
  tab.click("How it works")
  expect tab.is_visible("both are at least 7, so they can remember it,")
  expect tab.is_visible("they live in the same place, or are guests at the same get-together,")
  expect tab.has_text(css(".help"), "“Leeds” and “Leeds, England” are one place")
  tab.click("Got it")
  expect tab.count(css("dialog")) == 0
}

test "a child who hasn't said where she lives is told so" {
  tab = open_tab("/")
  tab.click("My family")
  tab.type("Name", "Ivy")
  tab.type("Born", "2017")
  tab.click("Save")
  describe(tab, "Dad", "father", "Ivy", "1960", "Leeds")
  tab.click("Save")
  expect tab.has_text(css(".story"), "until you say where you live")
}

test "the page fits a phone, where a handover brings its two lives back into sight" {
  tab = open_tab("/")
  tab.resize(360, 740)
  for name in ["Who was alive", "Who met whom", "The story"] {
    tab.click(name)
    expect not tab.overflows_horizontally(css("html"))
      and not tab.overflows_horizontally(css(".panel"))
  }

  tab.click(css(".handover-card", showing: "Cobh"))
  wait(1s)
  shared = tab.bounding_box(css(".shared"))
  expect shared.y >= 0.0 and shared.y + shared.height <= 740.0
}

test "random clicking and typing never breaks the page" {
  set_time_limit(120s)
  open_tab("/").run_random_steps(80)
}

test "the whole invented family fits a short window, and the wheel scrolls rows that don't" {
  tab = open_tab("/")
  tab.resize(1366, 640)
  last_row = tab.bounding_box("Theo Okafor")
  expect last_row.y + last_row.height <= tab.bounding_box(css(".overview")).y + 1.0

  tab.resize(1366, 480)
  before = tab.bounding_box("Theo Okafor").y
  tab.point_at(css(".plot"), 300.0, 100.0)
  tab.scroll_by(css(".plot"), 0.0, 60.0)
  expect tab.bounding_box("Theo Okafor").y < before and tab.is_disabled("Zoom out")
}

test "a damaged save is reported, and the page still opens" {
  tab = open_tab("/")
  tab.store(:local, "families", "\{\"own\": 7}")
  tab.reload()
  expect tab.is_visible("The family that was saved in this browser couldn’t be read.")
  expect tab.count(css(".name")) == 17
}
