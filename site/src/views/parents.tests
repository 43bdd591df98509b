// What a form, and a file, say of a parent who can't have been one.
import test_tabs { BrowserTab, css, open_tab }
import ../helpers {
  describe, died, family_of, ivy, kin, mother_of, names, open_file, open_person, open_saved,
  refusal, save_file, three_generations,
}
import ../rules/family { Death, Family, Person, Tie }
import ../rules/family_file { file_text }

with test_tabs

const too_old = "Elsie would have been over 100 when Nana was born."
const long_gone = "Elsie would have died more than a year before Nana was born."

fn add_nanas_mother(born: Str, death: Str? = none) -> Text? {
  tab = open_saved(family_of([ivy, kin("Nana", "1965")], "1970", "Leeds"))
  describe(tab, "Elsie", "mother", "Nana", born, "Leeds")
  tab.type("Today", if death is none { "Has died, but I don’t know when" } else { "Has died" })
  if death is some(when) { tab.type("Died", when) }
  reason = refusal(tab)
  expect names(tab).has("Elsie") == (reason is none)
  tab.close()
  reason
}

test "a mother can't have been over 100 at her child's birth" {
  expect ["1835", "1863", "1864", "1935"].map(born => add_nanas_mother(born))
    == [too_old, too_old, none, none]
}

test "a mother can't have died over a year before her child's birth" {
  expect ["1935", "1963", "1964"].map(death => add_nanas_mother("1910", death: death))
    == [long_gone, long_gone, none]
}

const elsie = kin("Elsie", "1910", death: died("1935"))

test "a son is refused if he's typed last, and was born long after his mother died" {
  tab = open_saved(family_of([ivy, elsie], "1970", "Leeds"))
  describe(tab, "Tom", "son", "Elsie", "1965", "Leeds")
  expect refusal(tab) == "Elsie would have died more than a year before Tom was born."
  expect tab.is_focused("Born")
  tab.type("Born", "1930")
  expect refusal(tab) is none
}

fn with_tom(born: Str) -> Family {
  tom = Person { ..kin("Tom", born), tie: Tie { role: :son, to: 1 } }
  family_of([ivy, Person { ..elsie, tie: Tie { role: :friend, to: 0 } }, tom], "1970", "Leeds")
}

test "a change to a parent is checked against a child who is tied to them" {
  tab = open_saved(with_tom("1930"))
  open_person(tab, "Elsie")
  tab.type("Died", "1928")
  expect refusal(tab) == "Elsie would have died more than a year before Tom was born."
  expect tab.is_focused("Died")
}

test "a family with an impossible parent opens, here and from its file, and can be put right" {
  home = open_saved(with_tom("1965"))
  home.reload()
  school = open_tab("/", browser: "school")
  open_file(school, save_file(home))
  for tab in [home, school] {
    expect names(tab) == ["Elsie", "Tom", "Ivy"]
    open_person(tab, "Tom")
    tab.type("Born", "1930")
    expect refusal(tab) is none
    expect tab.has_text(css(".panel"), "Born 1930")
  }
}

fn file_with_elsie(born: Str, death: Death = :living) -> Text {
  file_text(three_generations(others: [mother_of(2, kin("Elsie", born, death: death))]))
}

test "a file is refused if a parent was too young, and the open family stays" {
  tab = open_saved(three_generations())
  open_file(tab, file_with_elsie("1946").bytes)
  expect tab.texts(css("dialog .alert"))
    == ["The file has a mistake in “Nana”. Elsie would be too young to be Nana’s parent."]
  tab.click("Cancel")
  expect names(tab) == ["Nana", "Mum", "Ivy"]
}

test "a file opens if a parent was just old enough, or was over 100" {
  tab = open_saved(three_generations())
  open_file(tab, each(file_with_elsie("1945"), file_with_elsie("1835", death: :unknown)).bytes)
  expect tab.count(css("dialog")) == 0 and names(tab) == ["Elsie", "Nana", "Mum", "Ivy"]
}

test "two generations that were saved a century out can be put right by untying them" {
  tab = open_saved(three_generations(others: [
    mother_of(2, kin("Elsie", "1831", death: :unknown)),
    mother_of(3, kin("Ada", "1805", death: :unknown)),
  ]))

  open_person(tab, "Elsie")
  tab.type("Born", "1931")
  expect refusal(tab) == "Ada would have been over 100 when Elsie was born."
  tab.click("Cancel")
  open_person(tab, "Ada")
  tab.type("Born", "1905")
  expect refusal(tab) == "Ada would be too young to be Elsie’s parent."
  tab.type("Is the", "friend")
  expect refusal(tab) is none

  open_person(tab, "Elsie")
  tab.type("Born", "1931")
  expect refusal(tab) is none
  open_person(tab, "Ada")
  tab.type("Is the", "mother")
  expect refusal(tab) is none
  expect names(tab)[0] == "Ada" and tab.texts(css(".name small"))[0] == "great-great-grandmother"
}
