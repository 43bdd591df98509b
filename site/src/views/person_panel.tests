import test_tabs { css, open_tab, wait }
import ../helpers { christmas, covers, died, four_generations, in_lane, open_saved, wedding }
import ../rules/family { Family }

with test_tabs

test "a name shows how they're related, and everyone they could have met" {
  tab = open_tab("/")
  tab.click("Tom Flynn")
  expect tab.texts(css(".relation"))
    == ["4× great-uncle: your mother’s mother’s mother’s mother’s father’s brother"]
  expect tab.texts(css(".dates")) == ["Born 1861, died 1935"]
  expect tab.texts(css(".headline")) == ["Could have met 4 people here"]
  expect tab.texts(css(".meeting")).sorted() == [
    "Bridget Flynn Galway, 1866–1882",
    "Lily Flynn Boston, 1904–1935",
    "Michael Flynn Galway, 1866–1880",
    "Patrick Joyce Galway, 1866–1870",
  ]
  expect covers(tab, in_lane("Lily Flynn", ".met"), 1905.0, 1935.0)
  expect tab.count(css(".thread")) == 0 and tab.count(css(".is-bystander")) == 12
}

test "a meeting that needs a guess is marked, and can be zoomed into" {
  tab = open_tab("/")
  tab.click("Adaeze Eze")
  expect tab.texts(css(".meeting"))
    == ["Emeka Eze Onitsha, 1924–1964 Guess", "Ngozi Okafor Onitsha, 1957–1964 Guess"]
  tab.click(css(".meeting", showing: "Ngozi"))
  wait(1s)
  expect tab.texts(css(".years-shown")) == ["Showing 1954–1967"]
}

test "someone met in two places is one person, and a toddler remembers nobody" {
  tab = open_tab("/")
  tab.click("Bridget Flynn")
  expect tab.count(css(".meeting")) == 5 and tab.is_visible("Could have met 4 people here")
  tab.click("Theo Okafor")
  expect tab.is_visible("Couldn’t remember meeting anyone here")
  tab.click("The Moon landing on the timeline")
  expect tab.is_visible("Known everywhere, 20 July 1969")
}

fn rows_for_ivy(family: Family) -> List<Text> {
  tab = open_saved(family)
  tab.click("Ivy")
  rows = tab.texts(css(".meeting"))
  tab.close()
  rows
}

test "there's a row for each other guest at each get-together, marked if it's a guess" {
  expect rows_for_ivy(four_generations([christmas()])) == [
    "Mum Reading, 2022–2027",
    "Mum Christmas, Leeds, 2022–2026",
    "Nana Christmas, Leeds, 2022–2026",
  ]

  expect rows_for_ivy(four_generations([
    christmas(when: "1990", guests: [0, 3]),
    wedding(when: "2022"),
  ]))
    == [
      "Mum Reading, 2022–2027",
      "Mum Kate’s wedding, York, 2022 Guess",
      "Elsie Kate’s wedding, York, 2022 Guess",
      "Elsie Christmas, Leeds, 2023–2024",
    ]
}

test "a wedding that a guest's death shows to have been too early has no rows" {
  expect rows_for_ivy(four_generations([wedding(when: "2022")], elsie_died: died("March 2022")))
    == ["Mum Reading, 2022–2027"]
}

test "a get-together's row goes to a day when it was held" {
  tab = open_saved(four_generations([christmas()]))
  tab.click("Ivy")
  expect tab.texts(css(".headline")) == ["Could have met 2 people here"]
  tab.click(css(".meeting", showing: "Nana"))
  expect tab.value("Cursor’s date") == "25 December 2024"
}
