import test_tabs { css, open_tab, wait }
import ./helpers { describe }

with test_tabs

test "the help gives the rules as they stand" {
  tab = open_tab("/")
  tab.type("Remembers from age", "7")
  tab.click("How it works")
  expect tab.is_visible("both are at least 7, so they can remember it,")
  tab.click("Got it")
  expect tab.count(css("dialog")) == 0
}

test "a child who hasn't said where she lives is told so" {
  tab = open_tab("/")
  tab.click("My family")
  tab.type("Name", "Ivy")
  tab.type("Born", "2017")
  tab.click("Save")
  describe(tab, "Dad", "father", "Ivy", "1960", "Leeds")
  tab.click("Save")
  expect tab.has_text(css(".story"), "until you say where you live")
}

test "the page fits a phone, where a handover brings its two lives back into sight" {
  tab = open_tab("/")
  tab.resize(360, 740)
  for name in ["Who was alive", "Who met whom", "The story"] {
    tab.click(name)
    expect not tab.overflows_horizontally(css("html"))
      and not tab.overflows_horizontally(css(".panel"))
  }

  tab.click(css(".handover-card", showing: "Cobh"))
  wait(1s)
  shared = tab.bounding_box(css(".shared"))
  expect shared.y >= 0.0 and shared.y + shared.height <= 740.0
}

test "random clicking and typing never breaks the page" {
  set_time_limit(120s)
  open_tab("/").run_random_steps(80)
}
