// A move to the place where someone already lives.
import test_tabs { BrowserTab, css }
import ../rules/family { Death }
import ../helpers { family_of, ivy, kin, open_saved }

with test_tabs

const house_moves: List<(Text, Text)> = [("leeds", "1956"), ("Leeds", "2024")]

fn with_gran(moves: List<(Text, Text)>, death: Death = :living) -> BrowserTab {
  open_saved(family_of([ivy, kin("Gran", "1940", moves: moves, death: death)], "1956", "Leeds"))
}

test "moving house within a town isn't leaving it" {
  tab = with_gran(house_moves)
  expect tab.texts(css(".guess")) == []
  expect tab.texts(css(".witness")) == ["Could have seen it, aged 15–16"]
  expect tab.texts(css(".shared-years")) == ["Leeds, 2022–2027"]
}

test "moves within a town leave one meeting, and the form keeps them as they were typed" {
  tab = with_gran(house_moves)
  tab.click("Gran")
  expect tab.texts(css(".meeting")) == ["Ivy Leeds, 2022–2027"]
  tab.click("Change")
  for at, (place, when) in house_moves {
    expect tab.value(css("#field-move-place-{at}")) == place
    expect tab.value(css("#field-move-date-{at}")) == when
  }
}

test "a move within a town still shows that someone was alive" {
  tab = with_gran(house_moves, death: :unknown)
  expect tab.texts(css(".shared-years")) == ["Leeds, 2022–2024"] and tab.texts(css(".guess")) == []
}

test "going away from a town and coming back is leaving it" {
  tab = with_gran([("Hull", "1956"), ("Leeds", "1956"), ("Leeds", "2024")])
  expect tab.count(css(".teller .guess")) == 1
}
