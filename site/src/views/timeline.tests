import test_tabs { css, open_tab }
import ../helpers { covers, go_to, in_lane, overlap }

with test_tabs

test "everyone is listed from the first born, with how they're related" {
  tab = open_tab("/")
  names = tab.texts(css(".name strong"))
  relations = tab.texts(css(".name small"))
  expect List.filled_by(names.size, at => "{names[at]}: {relations[at]}") == [
    "Honora Joyce: 6× great-grandmother",
    "Patrick Joyce: 5× great-grandfather",
    "Bridget Flynn: 4× great-grandmother",
    "Michael Flynn: 3× great-grandfather",
    "Tom Flynn: 4× great-uncle",
    "Nora Keane: great-great-grandmother",
    "Adaeze Eze: great-great-grandmother",
    "Lily Flynn: first cousin 4 times removed",
    "Kathleen Doyle: great-grandmother",
    "Emeka Eze: great-grandfather",
    "Frank Doyle: great-uncle",
    "Rose Walsh: grandmother",
    "Ngozi Okafor: grandmother",
    "Daniel Okafor: father",
    "Claire Okafor: mother",
    "Maya Okafor: that’s you",
    "Theo Okafor: brother",
  ]
}

test "a bar runs from birth to death, changes color at a move, and is striped where it's vague" {
  tab = open_tab("/")
  expect tab.texts(in_lane("Bridget Flynn", ".home")) == ["Galway", "Cobh"]
  expect covers(tab, in_lane("Bridget Flynn", ".is-first"), 1826.0, 1890.5)
  expect covers(tab, in_lane("Bridget Flynn", ".is-last"), 1890.5, 1912.0)
  expect covers(tab, in_lane("Adaeze Eze", ".vague:last-child"), 1918.0, 1999.0)
  expect tab.count(in_lane("Rose Walsh", ".vague")) == 0
  expect tab.attribute(in_lane("Bridget Flynn", ".is-last"), "data-color")
    == tab.attribute(in_lane("Nora Keane", ".is-first"), "data-color")
}

test "a get-together is on just its guests' bars, while they were alive, and above the homes" {
  tab = open_tab("/")
  expect tab.count(css(".one-off")) == 3 and tab.count(css(".yearly")) == 6
  expect tab.attribute(in_lane("Frank Doyle", ".one-off"), "aria-label")
    == "Rose’s wedding, Liverpool, 1979"
  expect covers(tab, in_lane("Frank Doyle", ".one-off"), 1979.42, 1979.5)

  // Each dot is in the middle of a year's width.
  expect tab.attribute(in_lane("Rose Walsh", ".yearly"), "aria-label")
    == "Christmas, Toronto, 2011–2018"
  expect covers(tab, in_lane("Rose Walsh", ".yearly"), 2011.48, 2019.48)
  expect covers(tab, in_lane("Theo Okafor", ".yearly"), 2023.48, 2027.48)
  (dots, home) = (
    tab.bounding_box(in_lane("Rose Walsh", ".yearly")),
    tab.bounding_box(in_lane("Rose Walsh", ".home")),
  )
  expect dots.y + dots.height <= home.y + 2.5
}

test "on any screen, the flag cuts no year and the stars are apart" {
  set_time_limit(120s)
  tab = open_tab("/")
  for width in [360, 390, 700, 1280] {
    tab.resize(width, 800)
    pins = tab.bounding_boxes(css(".pin"))
    expect pins.size == 6 and pins.all(pin => pins.count(other => overlap(pin, other)) == 1)
    for date in ["1839", "1850", "2026"] {
      go_to(tab, date)
      years = tab.bounding_boxes(css(".tick")).filter(it => it.width > 0.0)
      flag = tab.bounding_box(css(".flag"))
      expect (width, date, years.size >= 3, years.any(it => overlap(it, flag)))
        == (width, date, true, false)
    }
  }
}
