import test_tabs { BrowserTab, css, open_tab, role }
import ../helpers {
  add_moves, describe, in_lane, kin, mother_of, names, open_person, open_saved, refusal,
  remove_relative, start_own_family, three_generations,
}
import ../rules/family { Move }

with test_tabs

fn add_mum_and_gran(tab: BrowserTab) {
  describe(tab, "Mum", "mother", "Ivy Lund", "1985", "Bergen")
  tab.click("Add a move")
  tab.type("Moved to", " leeds")
  tab.type("When", "2010")
  tab.click("Save")
  describe(tab, "Gran", "mother", "Mum", "about 1950", "Bergen")
  expect tab.is_visible("That makes them your grandmother.")
  tab.type("Today", "Has died")
  tab.type("Died", "2015")
  tab.click("Save")
}

test "a child types in her family, finds a chain, and has it all after a reload" {
  tab = open_tab("/")
  start_own_family(tab)
  expect names(tab) == ["Ivy Lund"]
    and tab.has_text(css(".story"), "Can you find an older relative?")
  add_mum_and_gran(tab)

  tab.reload()
  expect names(tab) == ["Gran", "Mum", "Ivy Lund"]
  expect tab.texts(css(".shared-years")) == ["Bergen, 1990–2010", "Leeds, 2022–2027"]
  tab.click("Invented family")
  expect names(tab).size == 17 and tab.value("Cursor’s date") == "6 January 1839"
}

test "a mistake is explained at its field, and nothing that was typed is lost" {
  tab = open_tab("/")
  start_own_family(tab)
  describe(tab, "Old Per", "father", "Ivy Lund", "1885", "Bergen")
  tab.click("Save")
  expect tab.texts(css("dialog .alert"))
    == ["That would make Old Per over 120. Check the year, or say that they’ve died."]
  expect tab.is_focused("Born") and tab.value("Birthplace") == "Bergen"

  tab.type("Born", "1985")
  expect tab.count(css("dialog .alert")) == 0
  tab.double_click("Save")
  expect names(tab) == ["Old Per", "Ivy Lund"]
}

test "a form that's left half filled changes nothing, and starts afresh" {
  tab = open_tab("/")
  tab.click("My family")
  tab.type("Name", "Ivy")
  tab.press("escape")
  expect names(tab).size == 17
  tab.click("Add a relative")
  expect tab.value("Name") == "" and tab.is_visible("Add to the invented family")
}

test "moves are put in order, and a known place is offered" {
  tab = open_tab("/")
  open_person(tab, "Lily Flynn")
  tab.click("Add a move")
  tab.type("Moved to", "liv")
  tab.click(role(:option, "Liverpool"))
  tab.type("When", "1960")
  tab.click("Add a move")
  tab.type(css("#field-move-place-1"), "Paris")
  tab.type(css("#field-move-date-1"), "1930")
  tab.click("Add a move")
  tab.click("Save")
  expect tab.texts(in_lane("Lily Flynn", ".home")) == ["Boston", "Paris", "Liverpool"]

  // Now the story can get out of Boston.
  tab.click("The molasses flood on the timeline")
  expect tab.texts(css(".teller strong")) == ["Lily Flynn", "Frank Doyle", "Maya Okafor"]
}

test "nobody can be tied to themselves, or to someone who is tied through them" {
  tab = open_tab("/")
  start_own_family(tab)
  add_mum_and_gran(tab)
  open_person(tab, "Mum")
  expect tab.count(css("option", text: "Ivy Lund")) == 1
  expect tab.count(css("option", text: "Mum")) + tab.count(css("option", text: "Gran")) == 0
}

test "a removal can be undone, until something else changes" {
  tab = open_tab("/")
  start_own_family(tab)
  add_mum_and_gran(tab)
  for undoes in [true, false] {
    remove_relative(tab, "Mum")
    expect tab.texts(css(".name small")) == ["not linked yet", "that’s you"]
    expect tab.is_visible("Undo")
    if undoes {
      tab.click("Undo")
      expect tab.texts(css(".name small")) == ["grandmother", "mother", "that’s you"]
    }
  }

  describe(tab, "Dad", "father", "Ivy Lund", "1980", "Leeds")
  tab.click("Save")
  expect not tab.is_visible("Undo")
}

test "two tabs can add people at the same time" {
  first = open_tab("/")
  start_own_family(first)
  second = open_tab("/")
  describe(first, "Mum", "mother", "Ivy Lund", "1985", "Leeds")
  describe(second, "Dad", "father", "Ivy Lund", "1980", "Leeds")
  first.click("Save")
  second.click("Save")
  expect names(first) == ["Dad", "Mum", "Ivy Lund"] and names(second) == names(first)
}

test "a family that has just been started asks for the next person" {
  tab = open_tab("/")
  start_own_family(tab)
  tab.click("Add the next person")
  expect tab.is_visible("Add to your family")
}

test "two relatives with the same name can be told apart" {
  tab = open_tab("/")
  start_own_family(tab)
  describe(tab, "Ivy Lund", "mother", "Ivy Lund", "1985", "Leeds")
  tab.click("Save")
  describe(tab, "Per", "father", "Ivy Lund, born 1985", "1950", "Leeds")
  expect tab.is_visible("That makes them your grandfather.")
}

test "adding a move that was forgotten doesn't turn a later visit round" {
  tab = open_tab("/")
  start_own_family(tab)
  describe(tab, "Gran", "friend", "Ivy Lund", "1950", "Cork")
  add_moves(tab, [("Paris", "June 1990"), ("Leeds", "1990"), ("Hull", "1970")])
  tab.click("Save")
  expect tab.texts(css(".shared-years")) == ["Leeds, 2022–2027"]
}

test "a new relative's form gives its refusals in order" {
  tab = open_saved(three_generations())
  tab.click("Add a relative")
  tab.type("Name", " ")
  tab.type("Born", "soon")
  expect refusal(tab) == "Type a name."
  tab.type("Name", "a".repeat(51))
  expect refusal(tab) == "Choose how they’re related, and to whom."
  tab.type("Is the", "mother")
  tab.type("Of", "Nana")
  expect refusal(tab) == "Type a date such as 1931, about 1931 or 14 March 1931."
  tab.type("Born", "2030")
  expect refusal(tab) == "Use 50 letters or fewer."
  tab.type("Name", "Elsie")
  expect refusal(tab) == "That date hasn’t come yet."
  tab.type("Born", "1950")
  expect refusal(tab) == "Elsie would be too young to be Nana’s parent."
  tab.type("Born", "1931")
  expect refusal(tab) is none and names(tab) == ["Elsie", "Nana", "Mum", "Ivy"]
}

test "no relative can be added to 150 people" {
  friends = List.filled_by(147, at => kin("Friend {at}", "1990"))
  tab = open_saved(three_generations(others: friends))
  expect tab.is_disabled("150 people is the most") and not tab.is_visible("Add a relative")
  remove_relative(tab, "Friend 0")
  expect tab.is_enabled("Add a relative")
}

test "no move can be added to 12, until one is removed" {
  var family = three_generations()
  family.people[2].moves =
    List.filled_by(12, at => Move { place: "Town {at}", when: :year(1975 + at) })
  tab = open_saved(family)
  open_person(tab, "Nana")
  expect tab.is_disabled("Add a move")
  tab.click("Remove move 12")
  expect tab.is_enabled("Add a move")
}

test "someone new is checked against a tie that a file had left to the id that they'll get" {
  tab = open_saved(three_generations(others: [mother_of(4, kin("Ada", "1980"))]))
  describe(tab, "Jo", "friend", "Ivy", "1985", "Leeds")
  expect tab.count(css("option", text: "Nana")) == 1 and tab.count(css("option", text: "Ada")) == 0
  expect refusal(tab) == "Ada would be too young to be Jo’s parent."
}
