import test_tabs { css, open_tab }
import ../helpers {
  describe, describe_get_together, get_togethers_in, kin, names, open_file, open_saved,
  pick_from_menu, remove_relative, save_file, start_own_family, three_generations,
}

with test_tabs

test "a family that's saved at home opens at school" {
  home = open_tab("/")
  start_own_family(home)
  describe(home, "Mum", "mother", "Ivy Lund", "1960", "Leeds")
  home.click("Save")

  school = open_tab("/", browser: "school")
  open_file(school, save_file(home))
  expect names(school) == ["Mum", "Ivy Lund"] and school.value("Cursor’s date") == "20 July 1969"
  expect school.texts(css(".shared-years")) == ["Leeds, 2022–2027"]
}

test "the wrong file is refused, and the family stays" {
  tab = open_tab("/")
  start_own_family(tab)
  open_file(tab, "my essay".bytes)
  expect tab.is_visible("That isn’t a family that was saved from this page.")
  tab.click("Cancel")
  expect names(tab) == ["Ivy Lund"]
}

test "clearing a family asks first, and can be undone" {
  tab = open_tab("/")
  start_own_family(tab)
  pick_from_menu(tab, "Clear my family")
  tab.click("Cancel")
  expect names(tab) == ["Ivy Lund"]
  pick_from_menu(tab, "Clear my family")
  tab.click("Clear")
  expect names(tab).size == 17
  tab.click("Undo")
  expect names(tab) == ["Ivy Lund"]
}

test "a form isn't saved into the invented family after another tab has cleared its own" {
  tab = open_tab("/")
  start_own_family(tab)
  describe(tab, "Mum", "mother", "Ivy Lund", "1960", "Leeds")
  expect tab.count(css("dialog")) == 1
  other = open_tab("/")
  pick_from_menu(other, "Clear my family")
  other.click("Clear")
  expect tab.count(css("dialog")) == 0
}

test "changes to the invented family last until it's put back" {
  tab = open_tab("/")
  remove_relative(tab, "Frank Doyle")
  tab.reload()
  expect names(tab).size == 16 and tab.count(css(".handover")) == 4
  pick_from_menu(tab, "Put the invented family back")
  expect names(tab).size == 17 and tab.count(css(".handover")) == 3
}

test "a get-together stays in the invented family until that's put back, which can be undone" {
  tab = open_saved(three_generations())
  tab.click("Invented family")
  describe_get_together(tab, "Picnic", "2024", ["Maya", "Theo"])
  tab.click("Save")
  tab.reload()
  expect names(tab) == ["Nana", "Mum", "Ivy"] and get_togethers_in(tab).is_empty()

  tab.click("Invented family")
  listed: List<Text> = ["1979 Rose’s wedding", "From 2011 Christmas", "2024 Picnic"]
  expect get_togethers_in(tab) == listed
  pick_from_menu(tab, "Put the invented family back")
  expect get_togethers_in(tab) == listed[..2]
  tab.click("Undo")
  expect get_togethers_in(tab) == listed
}

test "a file with 151 people is refused" {
  tab = open_saved(three_generations())
  friends = List.filled_by(148, at => kin("Friend {at}", "1990"))
  open_file(tab, file_text(three_generations(others: friends)).bytes)
  expect tab.texts(css("dialog .alert")) == ["That family has over 150 people."]
  tab.click("Cancel")
  expect names(tab) == ["Nana", "Mum", "Ivy"]
}
