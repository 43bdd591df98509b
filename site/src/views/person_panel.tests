import test_tabs { css, open_tab, wait }
import ../helpers { covers, in_lane }

with test_tabs

test "a name shows how they're related, and everyone they could have met" {
  tab = open_tab("/")
  tab.click("Tom Flynn")
  expect tab.texts(css(".relation"))
    == ["4× great-uncle: your mother’s mother’s mother’s mother’s father’s brother"]
  expect tab.texts(css(".dates")) == ["Born 1861, died 1935"]
  expect tab.texts(css(".headline")) == ["Could have met 4 people here"]
  expect tab.texts(css(".meeting")).sorted() == [
    "Bridget Flynn Galway, 1866–1882",
    "Lily Flynn Boston, 1904–1935",
    "Michael Flynn Galway, 1866–1880",
    "Patrick Joyce Galway, 1866–1870",
  ]
  expect covers(tab, in_lane("Lily Flynn", ".met"), 1905.0, 1935.0)
  expect tab.count(css(".thread")) == 0 and tab.count(css(".is-bystander")) == 12
}

test "a meeting that needs a guess is marked, and can be zoomed into" {
  tab = open_tab("/")
  tab.click("Adaeze Eze")
  expect tab.texts(css(".meeting"))
    == ["Emeka Eze Onitsha, 1924–1964 Guess", "Ngozi Okafor Onitsha, 1957–1964 Guess"]
  tab.click(css(".meeting", showing: "Ngozi"))
  wait(1s)
  expect tab.texts(css(".years-shown")) == ["Showing 1954–1967"]
}

test "someone met in two places is one person, and a toddler remembers nobody" {
  tab = open_tab("/")
  tab.click("Bridget Flynn")
  expect tab.count(css(".meeting")) == 5 and tab.is_visible("Could have met 4 people here")
  tab.click("Theo Okafor")
  expect tab.is_visible("Couldn’t remember meeting anyone here")
  tab.click("The Moon landing on the timeline")
  expect tab.is_visible("Known everywhere, 20 July 1969")
}
