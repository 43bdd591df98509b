import test_tabs { css, open_tab }
import ../helpers { died, family_of, go_to, ivy, kin, open_saved }

with test_tabs

test "the table tells who was alive, how they're related, how old they were and where" {
  tab = open_tab("/")
  tab.click("Who was alive")
  go_to(tab, "1938")
  expect tab.texts(css(".roll-call tbody tr")) == [
    "Nora Keane great-great-grandmother 44–45 Cobh",
    "Adaeze Eze great-great-grandmother 39–46 if alive Onitsha",
    "Lily Flynn first cousin 4 times removed 38–39 Boston",
    "Kathleen Doyle great-grandmother 18–19 Cobh or Liverpool",
    "Emeka Eze great-grandfather 12–19 Onitsha",
  ]

  go_to(tab, "1760")
  expect tab.has_text(css(".roll-call"), "Nobody here was alive then.")
}

test "ages sort as numbers" {
  tab = open_tab("/")
  tab.click("Who was alive")
  go_to(tab, "1 January 2027")
  tab.click(css(".roll-call th button", showing: "Age"))
  expect tab.texts(css(".roll-call td:nth-child(2)")) == ["3", "10", "42", "45", "74–75", "82–83"]
}

test "nobody who has died is counted, listed or given an age today" {
  grandpa = kin("Grandpa", "1950", death: :unknown)
  gran = kin("Gran", "1940", death: died("about 2025"))
  tab = open_saved(family_of([ivy, kin("Mum", "1985"), grandpa, gran], "1966", ""))
  tab.click("Who was alive")
  go_to(tab, "1 March 2027")
  expect tab.texts(css(".headcount")) == ["2 people alive"]
  expect tab.texts(css(".roll-call tbody strong")) == ["Mum", "Ivy"]
  expect tab.texts(css(".age")) == ["41–42", "9"]
  expect tab.texts(css("[data-presence=gone] strong")) == ["Gran", "Grandpa"]

  go_to(tab, "1 June 2026")
  expect tab.texts(css(".headcount")) == ["2 people alive, and maybe 2 more"]
  expect tab.texts(css(".roll-call td:nth-child(2)"))
    == ["85–86 if alive", "75–76 if alive", "40–41", "9"]
}
