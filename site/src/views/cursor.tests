import test_tabs { css, open_tab }
import ../helpers { go_to, in_lane, overlap, point_at_year, x_of }

with test_tabs

test "ages are exact for whole dates, ranges for years, and doubtful where a life's end is vague" {
  tab = open_tab("/")
  go_to(tab, "8 June 1987")
  expect tab.texts(css(".headcount")) == ["7 people alive, and maybe 2 more"]

  // Adaeze, Lily, Kathleen, Emeka, Frank, Rose, Ngozi, Daniel and Claire.
  expect tab.texts(css(".age"))
    == ["88–95?", "87–88?", "67–68", "61–68", "42–43", "36", "34–35", "6", "2"]
  expect (tab.bounding_box(css(".cursor-line")).x - x_of(tab, 1987.44)).abs() < 2.0

  go_to(tab, "9 June 1987")
  expect tab.texts(in_lane("Claire Okafor", ".age")) == ["3"]
  expect tab.texts(css("[data-presence=alive] .name small")) == [
    "great-grandmother", "great-grandfather", "great-uncle", "grandmother", "grandmother", "father",
    "mother",
  ]
}

test "the cursor follows a drag, and stops when the button is let go" {
  tab = open_tab("/")
  point_at_year(tab, 1850.5)
  tab.pointer_down()
  expect tab.texts(css(".flag")) == ["1850"]
  point_at_year(tab, 1900.5)
  tab.pointer_up()
  point_at_year(tab, 1950.5)
  expect tab.texts(css(".flag")) == ["1900"]
}

test "the keys move the cursor by years and months, but not into the future" {
  tab = open_tab("/")
  go_to(tab, "31 January 1900")
  tab.press_in(css(".flag"), "right")
  expect tab.value("Cursor’s date") == "31 January 1901"
  tab.press("shift+right")
  expect tab.value("Cursor’s date") == "28 February 1901"
  tab.press("end")
  tab.press("right")
  expect tab.value("Cursor’s date") == "1 March 2027"
  tab.press("home")
  expect tab.texts(css(".headcount")) == ["Nobody here was alive"]
}

test "a date that can't be shown is explained, and the cursor stays put" {
  tab = open_tab("/")
  go_to(tab, "1 May 1900")
  for (typed, message) in [
    ("soon", "Try a year such as 1931, or a date such as 14 March 1931."),
    ("2030", "That hasn’t happened yet."),
    ("1500", "That’s before this timeline starts."),
  ] {
    go_to(tab, typed)
    expect tab.is_visible(message) and tab.value("Cursor’s date") == "1 May 1900"
  }

  go_to(tab, "1769")
  expect tab.texts(css(".headcount")) == ["Maybe 1 person alive"]
}

test "an age tag never covers the name of a place" {
  set_time_limit(120s)
  tab = open_tab("/")
  expect tab.texts(in_lane("Patrick Joyce", ".home")) == ["Killala", "Galway"]
  for width in [1280, 390] {
    tab.resize(width, 800)
    for date in ["6 January 1839", "1825", "1905", "1945", "1995", "1 March 2027"] {
      go_to(tab, date)
      tags = tab.bounding_boxes(css(".age"))
      for name in tab.bounding_boxes(css(".place")).filter(it => it.width >= 1.0) {
        expect (width, date, tags.count(tag => overlap(tag, name))) == (width, date, 0)
      }
    }
  }
}
