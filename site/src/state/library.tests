// Saving, removing and Undo. The family can change while a form is open, by an Undo or in another
// tab.
import test_tabs { BrowserTab, css, open_tab }
import ../rules/family { Family, Person, max_people }
import ../helpers {
  add_event, christmas, describe, describe_get_together, names, open_file, open_get_together,
  open_person, open_saved, refusal, remove_relative, start_own_family, three_generations,
}

with test_tabs

fn with_mum() -> BrowserTab {
  tab = open_tab("/")
  start_own_family(tab)
  describe(tab, "Mum", "mother", "Ivy Lund", "1960", "Leeds")
  tab.click("Save")
  tab
}

test "a removed event's Undo goes as soon as a get-together is saved" {
  tab = open_saved(three_generations())
  tab.click("Change this event")
  tab.click("Remove")
  describe_get_together(tab, "Picnic", "2024", ["Ivy", "Mum"])
  expect tab.is_visible("Undo")
  expect refusal(tab) is none and not tab.is_visible("Undo")
}

test "a removed get-together's Undo goes as soon as a change to the event is saved" {
  tab = open_saved(Family { ..three_generations(), get_togethers: [christmas()] })
  open_get_together(tab, "Christmas")
  tab.click("Remove")
  tab.click("Change this event")
  tab.type("When", "soon")
  expect refusal(tab) is not none and tab.is_visible("Undo")
  tab.type("When", "June 1970")
  expect refusal(tab) is none and not tab.is_visible("Undo")
}

test "a form that was opened before an Undo isn't saved over someone who has come back" {
  tab = with_mum()
  open_file(tab, json.encode(invented_family).bytes)
  open_person(tab, "Theo Okafor")
  tab.click("Undo")
  tab.click("Save")
  expect names(tab) == ["Mum", "Ivy Lund"]
}

test "a person's form isn't saved over someone whom another tab has added in their place" {
  tab = with_mum()
  open_person(tab, "Mum")
  other = open_tab("/")
  remove_relative(other, "Mum")
  describe(other, "Dad", "father", "Ivy Lund", "1960", "Leeds")
  other.click("Save")
  tab.click("Save")
  expect names(tab) == ["Dad", "Ivy Lund"]
}

type Subject = person | event
type Meanwhile = changed | removed | replaced

fn open_form(tab: BrowserTab, subject: Subject) {
  if subject == :person { return open_person(tab, "Mum") }
  tab.click("Halley’s Comet")
  tab.click(css("button[aria-label='Change this event']"))
}

fn rename(tab: BrowserTab, subject: Subject, name: Str) {
  tab.type(if subject == :person { "Name" } else { "What happened" }, name)
}

test "no form changes or removes what it didn't show" {
  (subject, meanwhile) = (each(Subject.person, Subject.event), each(Meanwhile.all))
  tab = with_mum()
  open_form(tab, subject)
  other = open_tab("/")
  open_form(other, subject)
  rename(other, subject, "Theirs")
  other.click(if meanwhile == :changed { "Save" } else { "Remove" })
  if meanwhile == :replaced and subject == :event { add_event(other, "The fire", "1990", "Leeds") }
  if meanwhile == :replaced and subject == :person {
    describe(other, "Dad", "father", "Ivy Lund", "1960", "Leeds")
    other.click("Save")
  }

  expect refusal(tab, button: each("Save", "Remove")) is not none
}

test "a form is still saved if it was something else that changed" {
  tab = with_mum()
  other = open_tab("/")
  open_form(tab, :person)
  open_form(other, :event)
  rename(tab, :person, "Mother")
  rename(other, :event, "The comet")
  for it in each([tab, other], [other, tab]) { it.click("Save") }
  expect names(other) == ["Mother", "Ivy Lund"] and tab.is_visible("The comet on the timeline")
}

test "two tabs can't tie two people to each other" {
  tab = with_mum()
  describe(tab, "Jo", "friend", "Ivy Lund", "1960", "Leeds")
  tab.click("Save")
  other = open_tab("/")
  for (it, name, friend) in [(tab, "Mum", "Jo"), (other, "Jo", "Mum")] {
    open_person(it, name)
    it.type("Of", friend)
    it.type("Is the", "friend")
  }

  other.click("Save")
  expect refusal(tab) is not none
}

test "two tabs can't both start a family" {
  tab = open_tab("/")
  tab.click("My family")
  tab.type("Name", "Bo")
  tab.type("Born", "2018")
  start_own_family(open_tab("/"))
  expect refusal(tab) is not none
}

test "an Undo doesn't let a family grow past what a file can hold" {
  people = List.filled_by(max_people, id => Person { id, name: "Kin {id}", born: :year(1990) })
  tab = open_saved(Family { people })
  remove_relative(tab, "Kin 1")
  describe(tab, "Jo", "friend", "Kin 0", "1990", "Leeds")
  tab.click("Undo")
  expect refusal(tab) is not none
}
