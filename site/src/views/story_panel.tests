import test_tabs { css, open_tab }
import ../helpers { open_saved }
import ../rules/tangles { aunts, family_with }

with test_tabs

test "the first screen shows a whole chain, with the cursor on its event" {
  tab = open_tab("/")
  expect tab.value("Cursor’s date") == "6 January 1839"
  expect tab.texts(css(".headline")) == ["3 tellers could have carried it to you, across 188 years"]
  expect tab.texts(css(".teller strong"))
    == ["Bridget Flynn", "Nora Keane", "Frank Doyle", "Maya Okafor"]
  expect tab.texts(css(".witness")) == ["Could have seen it, aged 6–13"]
  expect tab.texts(css(".shared-years"))
    == ["Cobh, 1898–1911", "Liverpool, 1950–1971", "Toronto, 2021–2027"]
  expect tab.texts(css(".ages")) == [
    "In 1904, Bridget was 71–78 and Nora was 10–11.",
    "In 1960, Nora was 66–67 and Frank was 15–16.",
    "In 2024, Frank was 79–80 and you were 8.",
  ]
  expect tab.count(css(".guess")) == 0
}

test "a doubtful witness is marked, and leaving out guesses takes one more teller" {
  tab = open_tab("/")
  tab.click("French ships land")
  expect tab.texts(css(".teller strong"))
    == ["Patrick Joyce", "Michael Flynn", "Kathleen Doyle", "Claire Okafor", "Maya Okafor"]
  expect tab.texts(css(".guess")) == ["Guess Only if Patrick was already old enough."]
  expect tab.is_visible("With no guesses, it takes 5 tellers.")

  tab.click("Leave out guesses")
  expect tab.texts(css(".teller strong"))[..2] == ["Honora Joyce", "Patrick Joyce"]
  expect tab.count(css(".teller")) == 6 and tab.count(css(".guess")) == 0
}

test "a handover that relies on an unknown death is marked" {
  tab = open_tab("/")
  tab.click("The great canoe race")
  expect tab.texts(css(".headline"))
    == ["2 tellers could have carried it to you, across 120–121 years"]
  expect tab.texts(css(".witness")) == ["Could have seen it, aged 7–14"]
  expect tab.texts(css(".is-guess .shared-years")) == ["Onitsha, 1957–1964"]
  expect tab.texts(css(".guess")) == ["Guess Only if Adaeze was still alive."]
}

test "a story that never left Boston says where it stopped" {
  tab = open_tab("/")
  tab.click("The molasses flood")
  expect tab.is_visible("Nobody here could have carried it to you")
    and tab.count(css(".teller")) == 0
  expect tab.has_text(
    css(".story"),
    "The last person who could have known it is Lily Flynn in Boston.",
  )
}

test "news that was known everywhere needs no place" {
  tab = open_tab("/")
  tab.click("The Moon landing")
  expect tab.is_visible("Known everywhere, 20 July 1969")
  expect tab.texts(css(".headline")) == ["1 teller could have carried it to you, across 57 years"]
}

test "the age for remembering applies to witnesses and to the child" {
  tab = open_tab("/")
  tab.type("Remembers from age", "7")
  expect tab.texts(css(".guess")) == ["Guess Only if Bridget was already old enough."]
  expect tab.texts(css(".shared-years")).last() == "Toronto, 2023–2027"
  tab.type("Remembers from age", "11")
  expect tab.has_text(css(".story"), "You aren’t 11 yet")
}

test "a saved family of aunts who all move in one year opens, and has no chain" {
  tab = open_saved(family_with(aunts(40)))
  expect tab.count(css(".name")) == 42
    and tab.is_visible("Nobody here could have carried it to you")
}
