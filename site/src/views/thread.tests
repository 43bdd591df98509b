import test_tabs { BrowserTab, css, open_tab, wait }
import ../helpers {
  add_event, christmas, covers, describe, died, family_of, four_generations, go_to, in_lane, ivy,
  kin, open_saved, overlap, point_at_year, start_own_family, wedding, x_of,
}
import ../rules/family { GetTogether }

with test_tabs

fn middle_of_bar(tab: BrowserTab, name: Str) -> F64 {
  box = tab.bounding_boxes(in_lane(name, ".home"))[0]
  box.y + box.height / 2.0
}

test "the thread runs along each teller's life, from the day they hear to the day they tell" {
  tab = open_tab("/")
  names = ["Bridget Flynn", "Nora Keane", "Frank Doyle", "Maya Okafor"]
  years = [1839.0, 1904.5, 1960.5, 2024.5, 2027.2]
  runs = tab.bounding_boxes(css(".thread .run"))
  expect runs.size == 4
  for at, run in runs {
    middle = x_of(tab, (years[at] + years[at + 1]) / 2.0)
    expect (run.x + run.width / 2.0 - middle).abs() < 2.0
    expect (run.y + run.height / 2.0 - middle_of_bar(tab, names[at]) - 9.0).abs() < 2.0
  }
}

test "a handover zooms to its shared years, which join the two lives" {
  tab = open_tab("/")
  tab.click(css(".handover-card", showing: "Liverpool"))
  wait(1s)
  expect tab.texts(css(".years-shown")) == ["Showing 1944–1977"]
  expect tab.value("Cursor’s date") == "1 July 1960"
  expect tab.texts(in_lane("Frank Doyle", ".age")) == ["15–16"]
  expect covers(tab, css(".shared"), 1951.0, 1971.0)
  expect covers(tab, css(".fringe"), 1950.0, 1972.0)
  box = tab.bounding_box(css(".shared"))
  expect (box.y + 12.0 - middle_of_bar(tab, "Nora Keane")).abs() < 2.0
  expect (box.y + box.height - 13.0 - middle_of_bar(tab, "Frank Doyle")).abs() < 2.0
}

test "the timeline's own pins and knots can be pressed, and a guess is marked there too" {
  tab = open_tab("/")
  expect tab.count(css(".plot .is-guess")) == 0
  tab.click("French ships land on the timeline")
  expect tab.count(css(".thread .is-guess")) == 1
    and tab.attribute(css(".thread .is-guess"), "y1") == "-1"
  tab.click("The great canoe race on the timeline")
  expect tab.attribute(css(".thread .is-guess"), "y1") == "6.5"
  expect tab.texts(css(".knot")) == ["1?", "2"] and tab.count(css(".shared.is-guess")) == 1
  tab.click("Handover 1 on the timeline")
  wait(1s)
  expect tab.texts(css(".years-shown")) == ["Showing 1954–1967"]
}

// A tall window, one with the least room that rows get, a school laptop's, and a phone's.
const windows = [(1366, 1200), (1000, 600), (1366, 600), (360, 740)]

fn expect_knots_clear_of_others(tab: BrowserTab) {
  chain = tab.texts(css(".teller strong"))
  knots = tab.bounding_boxes(css(".knot"))
  expect knots.size == chain.size - 1
  for name in tab.texts(css(".name strong")) {
    bars = tab.bounding_boxes(in_lane(name, ".home"))
    for at, knot in knots {
      if name == chain[at] { expect bars[0].y < knot.y < bars[0].y + 30.0 }
      if chain[at..at + 2].has(name) { continue }
      expect (name, at, bars.any(bar => overlap(bar, knot))) == (name, at, false)
    }
  }
}

test "the number of Nana's handover to Ivy isn't on Mum's bar" {
  tab = open_saved(four_generations([GetTogether { ..christmas(), place: "Leeds, England" }]))
  expect tab.texts(css(".teller strong")) == ["Elsie", "Nana", "Ivy"]
  for (width, height) in windows {
    tab.resize(width, height)
    expect_knots_clear_of_others(tab)
  }
}

test "no number in Maya's family is on someone else's bar, however close the rows are" {
  set_time_limit(120s)
  tab = open_tab("/")
  for (width, height) in windows {
    tab.resize(width, height)
    for title in ["The Night of the Big Wind", "The great canoe race", "The Moon landing"] {
      tab.click("{title} on the timeline")
      expect_knots_clear_of_others(tab)
    }
  }
}

test "a handover's number is on nobody else's bar when the teller is the younger, among many rows" {
  aunt = kin("Aunt", "1945", birthplace: "Ayr", moves: [("Hull", "1970"), ("Leeds", "1990")])
  witness = kin("Cousin", "1950", birthplace: "Hull", death: died("2000"))
  others = List.filled_by(22, at => kin("Friend {at}", "{1940 + at}", birthplace: "Bath"))
  tab = open_saved(family_of([ivy, aunt, witness].list() + others, "1960", "Hull"))
  expect tab.texts(css(".teller strong")) == ["Cousin", "Aunt", "Ivy"]
  for (width, height) in windows {
    tab.resize(width, height)
    expect_knots_clear_of_others(tab)
  }
}

test "a short handover's number leaves its teller's age in sight" {
  tab = open_saved(four_generations([wedding()]))
  tab.click(css(".handover-card"))
  wait(1s)
  expect_knots_clear_of_others(tab)
  age = tab.bounding_box(in_lane("Elsie", ".age"))
  knot = tab.bounding_box(css(".knot"))
  expect age.x - 20.0 < knot.x + knot.width < age.x
}

test "the age of whoever has the story is picked out" {
  tab = open_tab("/")
  go_to(tab, "1930")
  expect tab.attribute(css(".is-bearer"), "data-name") == "Nora Keane"
  go_to(tab, "1838")
  expect tab.count(css(".is-bearer")) == 0
}

test "Play draws the thread down to today, unless the cursor is taken over" {
  tab = open_tab("/")
  tab.set_frame_rate(10)
  tab.click("Play")
  wait(1500ms)
  expect tab.count(css(".thread .run")) == 1 and tab.is_visible("Stop")
  wait(12s)
  expect tab.value("Cursor’s date") == "1 March 2027" and tab.count(css(".thread .run")) == 4

  tab.click("Play")
  wait(1500ms)
  point_at_year(tab, 1800.5)
  tab.pointer_down()
  tab.pointer_up()
  wait(3s)
  expect tab.texts(css(".flag")) == ["1800"] and tab.is_visible("Play")
}

test "a vague event's thread starts, with its pin and the cursor, when the witness could have seen it" {
  tab = open_tab("/")
  start_own_family(tab)
  describe(tab, "Gran", "friend", "Ivy Lund", "1929", "Leeds")
  tab.click("Save")
  add_event(tab, "The fire", "about 1931", "Leeds")
  expect tab.texts(css(".is-bearer .age")) == ["4–5"]
  for target in [css(".thread .drop.is-guess"), css(".pin[aria-pressed='true']")] {
    box = tab.bounding_box(target)
    expect (box.x + box.width / 2.0 - x_of(tab, 1934.5)).abs() < 2.0
  }
}
