// What the page says of the first person in a chain.
import test_tabs { css }
import ../rules/family { Person }
import ../helpers { died, family_of, ivy, kin, open_saved }

with test_tabs

// The witness's line, and whether it's marked.
fn witness_among(relatives: [Person], when: Str, place: Str) -> (Text, Bool) {
  tab = open_saved(family_of([ivy] + relatives, when, place))
  (tab.texts(css(".witness")).join(""), tab.count(css(".teller .guess")) > 0)
}

test "a witness is never too young to remember" {
  expect witness_among([kin("Gran", "about 1945")], "about 1945", "Leeds")
    == ("Could have seen it, aged 5–6", true)
  expect witness_among([kin("Gran", "1936")], "May 1941", "Leeds")
    == ("Could have seen it, aged 5", true)
}

test "a witness is never older than they were when they left" {
  for (moved, death, ages) in [("June 1950", "1950", "66–70"), ("June 1949", "1960", "66–69")] {
    alf = kin(
      "Alf",
      "1 May 1880",
      birthplace: "Hull",
      moves: [("Leeds", moved)],
      death: died(death),
    )
    expect witness_among([alf, kin("Gran", "1940")], "about 1950", "Hull")
      == ("Could have seen it, aged {ages}", true)
  }
}

test "a witness is never younger than they were when they came" {
  gran = kin("Gran", "1 May 1930", birthplace: "Hull", moves: [("Leeds", "June 1951")])
  expect witness_among([gran], "about 1950", "Leeds") == ("Could have seen it, aged 21–23", true)
  expect witness_among([kin("Gran", "1 May 1930")], "about 1950", "Leeds")
    == ("Could have seen it, aged 16–23", false)
}

test "news that was known everywhere could have come in any home" {
  gran = kin("Gran", "1 May 1930", birthplace: "Hull", moves: [("Leeds", "June 1951")])
  expect witness_among([gran], "about 1950", "") == ("Could have heard the news, aged 16–23", false)
}

test "an age at a vague event runs from the youngest at its start to the oldest at its end" {
  (when, ages) =
    each(("1952", "11–12"), ("December 1952", "11–12"), ("about 1952", "8–15"), ("about 1942", "5"))
  expect witness_among([kin("Gran", "1940")], when, "Leeds").0 == "Could have seen it, aged {ages}"
}
