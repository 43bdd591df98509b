// The days that the page picks for the cursor, near the end of a short month.
import test_tabs { BrowserTab, css }
import ../helpers { died, family_of, in_lane, kin, open_saved }

with test_tabs

// Ivy turns 5 on 1 March 2021, which is Gran's last day.
fn with_one_shared_day() -> BrowserTab {
  gran = kin("Gran", "1 May 1940", death: died("1 March 2021"))
  open_saved(family_of([kin("Ivy", "29 February 2016"), gran], "1966", ""))
}

test "a handover puts the cursor on a day when it could have happened" {
  tab = with_one_shared_day()
  tab.click(css(".handover-card"))
  expect tab.value("Cursor’s date") == "1 March 2021" and tab.texts(in_lane("Ivy", ".age")) == ["5"]
  expect tab.attribute(css(".handover-card"), "aria-current") == "true"
}

test "a meeting puts the cursor on a day when it could have happened" {
  tab = with_one_shared_day()
  tab.click("Gran")
  tab.click(css(".meeting"))
  expect tab.value("Cursor’s date") == "1 March 2021"
}

test "an event puts the cursor on a day when its witness could have seen it" {
  gran = kin("Gran", "29 February 1940", moves: [("Hull", "1 March 1945"), ("Leeds", "2000")])
  tab = open_saved(family_of([kin("Ivy", "2 May 2017"), gran], "1945", "Leeds"))
  expect tab.value("Cursor’s date") == "1 March 1945" and tab.texts(css(".is-bearer .age")) == ["5"]
}
