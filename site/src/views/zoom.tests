import test_tabs { BrowserTab, css, open_tab, wait }
import ../helpers { covers, go_to, in_lane, x_of }

with test_tabs

fn shown(tab: BrowserTab) -> Text { tab.texts(css(".years-shown")).join("") }

test "the buttons zoom about the cursor, as far as one year, and back out" {
  tab = open_tab("/")
  expect shown(tab) == "Showing 1758–2027" and tab.is_disabled("Zoom out")
  go_to(tab, "1890")
  before = x_of(tab, 1890.5)
  tab.click("Zoom in")
  expect shown(tab) == "Showing 1824–1962" and (x_of(tab, 1890.5) - before).abs() < 1.5
  expect covers(tab, in_lane("Bridget Flynn", ".is-last"), 1890.5, 1912.0)

  for _ in 0..8 { tab.click("Zoom in") }
  expect tab.is_disabled("Zoom in") and tab.texts(css(".tick")).has("Mar")
  tab.click("Show all")
  wait(1s)
  expect shown(tab) == "Showing 1758–2027"
}

test "a date that's out of sight is brought into it" {
  tab = open_tab("/")
  go_to(tab, "1800")
  for _ in 0..3 { tab.click("Zoom in") }
  go_to(tab, "1950")
  expect shown(tab) == "Showing 1933–1967" and tab.count(css(".cursor-line")) == 1
}

test "the wheel zooms about the pointer, and the overview's box pans" {
  tab = open_tab("/")
  tab.scroll_by(css(".plot"), 0.0, -400.0)
  expect tab.is_enabled("Zoom out")

  tab.point_at(css(".overview svg"), 50.0, 5.0)
  tab.pointer_down()
  tab.point_at(css(".overview svg"), -5.0, 5.0)
  tab.pointer_up()
  expect shown(tab).starts_with("Showing 1758–")
  tab.point_at(css(".overview svg"), 90.0, 5.0)
  expect shown(tab).starts_with("Showing 1758–")
}

test "two fingers zoom without moving the cursor, and an interrupted touch is forgotten" {
  tab = open_tab("/")
  go_to(tab, "1 May 1900")
  tab.finger_down(css(".plot"), 300.0, 200.0)
  tab.finger_down(css(".plot"), 340.0, 200.0, finger: 2)
  tab.finger_move(css(".plot"), 460.0, 200.0, finger: 2)
  tab.cancel_touch()
  expect tab.is_enabled("Zoom out") and tab.value("Cursor’s date") == "1 May 1900"

  before = shown(tab)
  tab.finger_down(css(".plot"), 100.0, 200.0)
  tab.finger_move(css(".plot"), 200.0, 200.0)
  tab.finger_up()
  expect shown(tab) == before and tab.value("Cursor’s date") != "1 May 1900"
}

test "taking hold of the overview's box near its edge doesn't move it" {
  tab = open_tab("/")
  go_to(tab, "1890")
  tab.click("Zoom in")
  tab.point_at(css(".overview svg"), 30.0, 5.0)
  tab.pointer_down()
  expect shown(tab) == "Showing 1824–1962"
}

test "the +, minus and 0 keys zoom about the cursor, and back out" {
  tab = open_tab("/")
  go_to(tab, "1890")
  expect shown(tab) == "Showing 1758–2027"
  tab.press_in(css(".flag"), "+")
  expect shown(tab) == "Showing 1824–1962"
  tab.press("-")
  expect shown(tab) == "Showing 1758–2027"
  for _ in 0..2 { tab.press("+") }
  expect shown(tab) == "Showing 1857–1926"
  tab.press("0")
  wait(1s)
  expect shown(tab) == "Showing 1758–2027"
}
