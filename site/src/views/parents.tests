// The form refuses a parent who can't have been one.
import test_tabs { BrowserTab, css, open_tab, role }
import ../helpers { describe, died, family_of, ivy, kin, names, open_saved }
import ../rules/family { Family, Person, Tie }

with test_tabs

const too_old = "Elsie would have been over 100 when Nana was born."
const long_gone = "Elsie would have died more than a year before Nana was born."

// What the form says, if it stays open.
fn save(tab: BrowserTab) -> Text {
  tab.click("Save")
  if tab.count(css("dialog")) == 0 { "saved" } else { tab.texts(css("dialog .alert")).join(" ") }
}

fn add_nanas_mother(born: Str, death: Str? = none) -> Text {
  tab = open_saved(family_of([ivy, kin("Nana", "1965")], "1970", "Leeds"))
  describe(tab, "Elsie", "mother", "Nana", born, "Leeds")
  tab.type("Today", if death is none { "Has died, but I don’t know when" } else { "Has died" })
  if death is some(when) { tab.type("Died", when) }
  verdict = save(tab)
  expect names(tab).has("Elsie") == (verdict == "saved")
  tab.close()
  verdict
}

test "a mother can't have been over 100" {
  expect ["1835", "1863", "1864", "1935"].map(born => add_nanas_mother(born))
    == [too_old, too_old, "saved", "saved"]
}

test "a mother can't have died over a year before" {
  expect ["1935", "1963", "1964"].map(death => add_nanas_mother("1910", death: death))
    == [long_gone, long_gone, "saved"]
}

const elsie = kin("Elsie", "1910", death: died("1935"))

test "a son is refused too, if it's he who is typed last" {
  tab = open_saved(family_of([ivy, elsie], "1970", "Leeds"))
  describe(tab, "Tom", "son", "Elsie", "1965", "Leeds")
  expect save(tab) == "Elsie would have died more than a year before Tom was born."
  expect tab.is_focused("Born")
  tab.type("Born", "1930")
  expect save(tab) == "saved"
}

fn change(tab: BrowserTab, name: Str, field: Str, to: Str) -> Text {
  tab.click(name)
  tab.click("Change")
  tab.type(field, to)
  save(tab)
}

fn with_tom(born: Str) -> Family {
  tom = Person { ..kin("Tom", born), tie: Tie { role: :son, to: 1 } }
  family_of([ivy, Person { ..elsie, tie: Tie { role: :friend, to: 0 } }, tom], "1970", "Leeds")
}

test "a change to a parent is checked against a child who is tied to them" {
  tab = open_saved(with_tom("1930"))
  expect change(tab, "Elsie", "Died", "1928")
    == "Elsie would have died more than a year before Tom was born."
  expect tab.is_focused("Died")
}

test "a family that was saved with such dates opens, here and from its file, and can be put right" {
  home = open_saved(with_tom("1965"))
  home.reload()
  home.click("More")
  home.click(role(:menuitem, "Save to a file"))
  school = open_tab("/", browser: "school")
  school.click("More")
  school.click(role(:menuitem, "Open a file"))
  school.add_file("family.json", "application/json", home.downloads()[0].body)
  school.drop_files(css(".drop-zone"), ["family.json"])
  for tab in [home, school] {
    expect names(tab) == ["Elsie", "Tom", "Ivy"]
    expect change(tab, "Tom", "Born", "1930") == "saved"
    expect tab.has_text(css(".panel"), "Born 1930")
  }
}
