// Forms and files keep each place as it was typed, whichever town it's taken for.
import test_tabs { css, open_tab }
import ../helpers {
  at_home, four_generations, open_file, open_person, open_saved, save_file, story_in,
}
import ./town_helpers { born_in, outcome, with_nana_in }

with test_tabs

test "Nana's form says what was typed, after a reload and after a trip through a file" {
  for place in ["Leeds, England", "leeds ,England"] {
    home = open_saved(four_generations([]))
    open_person(home, "Nana")
    home.type("Is the", "mother")
    home.type("Of", "Mum")
    home.type("Moved to", place)
    home.click("Save")
    for _ in 0..2 {
      open_person(home, "Nana")
      expect home.value("Moved to") == place
      home.click("Save")
      home.reload()
    }

    school = open_tab("/", browser: place)
    open_file(school, save_file(home))
    expect story_in(school) == at_home
    open_person(school, "Nana")
    expect school.value("Moved to") == place
    home.close()
  }
}

test "each form keeps its own apostrophe and spaces" {
  tab = open_saved(born_in("St  John's", "Hull"))
  open_person(tab, "Ivy")
  tab.type("Birthplace", "St\u{a0}John’s")
  tab.click("Save")
  tab.reload()
  expect outcome(tab) == "told"
  for (name, typed) in [("Nana", "St  John's"), ("Ivy", "St\u{a0}John’s")] {
    open_person(tab, name)
    expect tab.value("Birthplace") == typed
    tab.click("Cancel")
  }
}

test "a form suggests each town once" {
  tab = open_saved(with_nana_in("Leeds, England"))
  tab.click("Add a relative")
  tab.type("Birthplace", "lee")
  expect tab.texts(css(".place-field [role=option]")) == ["Leeds"]
}
