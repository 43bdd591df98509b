// The family can change while a form is open, by an Undo or in another tab.
import test_tabs { BrowserTab, css, open_tab, role }
import ../helpers { describe, names, start_own_family }

with test_tabs

fn with_mum() -> BrowserTab {
  tab = open_tab("/")
  start_own_family(tab)
  describe(tab, "Mum", "mother", "Ivy Lund", "1960", "Leeds")
  tab.click("Save")
  tab
}

fn change(tab: BrowserTab, name: Str) {
  tab.click(name)
  tab.click("Change")
}

test "a form that was opened before an Undo isn't saved over someone who has come back" {
  tab = with_mum()
  tab.click("More")
  tab.click(role(:menuitem, "Open a file"))
  tab.add_file("family.json", "application/json", json.encode(invented_family).bytes)
  tab.drop_files(css(".drop-zone"), ["family.json"])
  change(tab, "Theo Okafor")
  tab.click("Undo")
  tab.click("Save")
  expect names(tab) == ["Mum", "Ivy Lund"]
}

test "nor over someone whom another tab has added in their place" {
  tab = with_mum()
  change(tab, "Mum")
  other = open_tab("/")
  change(other, "Mum")
  other.click("Remove")
  describe(other, "Dad", "father", "Ivy Lund", "1960", "Leeds")
  other.click("Save")
  tab.click("Save")
  expect names(tab) == ["Dad", "Ivy Lund"]
}
