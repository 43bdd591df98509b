// What the tests share: ways to fill the page in and read it back, and families to try.
import json
import test_tabs { BoundingBox, BrowserTab, css, open_blank_tab, role }
import ./rules/calendar
import ./rules/dates { When, read_date }
import ./rules/family { Death, Event, Family, GetTogether, Move, Person, Tie }

// A page test's clock starts on this day too.
pub const today = calendar.day_of(2027, 3, 1)

pub fn in_lane(name: Str, part: Str) -> Text { css(".plot .lane[data-name='{name}'] {part}") }

// Where a moment falls across the window, going by the labels on the ruler.
pub fn x_of(tab: BrowserTab, year: F64) -> F64 {
  labels = tab.texts(css(".tick")).map(label => label.to_float())
  boxes = tab.bounding_boxes(css(".tick"))
  var marks = List<(F64, F64)>()
  for at, box in boxes {
    if labels[at] is some(label) { marks.push((label, box.x + box.width / 2.0)) }
  }

  (first, last) = (marks[0], marks[marks.size - 1])
  first.1 + (year - first.0) / (last.0 - first.0) * (last.1 - first.1)
}

// Whether something is drawn from one moment to another, to within a pixel and a half.
pub fn covers(tab: BrowserTab, target: Str, from: F64, to: F64) -> Bool {
  box = tab.bounding_box(target)
  (box.x - x_of(tab, from)).abs() < 1.5 and (box.x + box.width - x_of(tab, to)).abs() < 1.5
}

pub fn overlap(a: BoundingBox, b: BoundingBox) -> Bool {
  a.x + 0.1 < b.x + b.width
    and b.x + 0.1 < a.x + a.width
    and a.y < b.y + b.height
    and b.y < a.y + a.height
}

pub fn go_to(tab: BrowserTab, date: Str) {
  tab.type("Cursor’s date", date)
  tab.press("enter")
}

pub fn point_at_year(tab: BrowserTab, year: F64) {
  tab.point_at(css(".plot"), x_of(tab, year) - tab.bounding_box(css(".plot")).x, 35.0)
}

pub fn start_own_family(tab: BrowserTab) {
  tab.click("My family")
  tab.type("Name", "Ivy Lund")
  tab.type("Born", "2 May 2017")
  tab.type("Birthplace", "Leeds")
  tab.click("Save")
}

// Leaves the form open, so that more can be filled in.
pub fn describe(tab: BrowserTab, name: Str, role: Str, of: Str, born: Str, birthplace: Str) {
  tab.click("Add a relative")
  tab.type("Name", name)
  tab.type("Is the", role)
  tab.type("Of", of)
  tab.type("Birthplace", birthplace)
  tab.type("Born", born)
}

// Each move is a place and a date. The form has none yet.
pub fn add_moves(tab: BrowserTab, moves: [(Text, Text)]) {
  for at, (place, when) in moves {
    tab.click("Add a move")
    tab.type(css("#field-move-place-{at}"), place)
    tab.type(css("#field-move-date-{at}"), when)
  }
}

pub fn open_person(tab: BrowserTab, name: Str) {
  tab.click(name)
  tab.click("Change")
}

pub fn remove_relative(tab: BrowserTab, name: Str) {
  open_person(tab, name)
  tab.click("Remove")
}

// Presses a form's button. If the form stays open, it must have saved nothing and must give one
// reason, which this returns.
pub fn refusal(tab: BrowserTab, button: Str = "Save") -> Text? {
  before = tab.stored(:local, "families")
  tab.click(button)
  if tab.count(css("dialog")) == 0 { return none }
  reasons = tab.texts(css("dialog .alert"))
  expect reasons.size == 1 and tab.stored(:local, "families") == before
  reasons[0]
}

pub fn pick_from_menu(tab: BrowserTab, item: Str) {
  tab.click("More")
  tab.click(role(:menuitem, item))
}

pub fn save_file(tab: BrowserTab) -> List<u8> {
  before = tab.downloads().size
  pick_from_menu(tab, "Save to a file")
  tab.downloads()[before].body
}

pub fn open_file(tab: BrowserTab, bytes: [u8]) {
  pick_from_menu(tab, "Open a file")
  tab.add_file("family.json", "application/json", bytes)
  tab.drop_files(css(".drop-zone"), ["family.json"])
}

pub fn add_event(tab: BrowserTab, title: Str, when: Str, place: Str) {
  tab.click("Add an event")
  tab.type("What happened", title)
  tab.type("Where", place)
  tab.type("When", when)
  tab.click("Save")
}

// Leaves the form open, so that more can be filled in.
pub fn describe_get_together(tab: BrowserTab, name: Str, when: Str, guests: [Text]) {
  tab.click("Add a get-together")
  tab.type("Name", name)
  for guest in guests {
    tab.type("Guests", guest)
    tab.press("enter")
  }

  tab.type("Where", "York")
  tab.type("When", when)
}

pub fn open_get_together(tab: BrowserTab, name: Str) {
  tab.click(css(".get-togethers button", showing: name))
}

pub fn get_togethers_in(tab: BrowserTab) -> List<Text> {
  tab.texts(css(".get-togethers button:not(.add)"))
}

pub fn names(tab: BrowserTab) -> List<Text> { tab.texts(css(".name strong")) }

// Each teller, handover and mark, from the top.
pub fn story_in(tab: BrowserTab) -> List<Text> {
  tab.texts(css(".teller strong, .shared-years, .tellers .guess"))
}

pub fn story_of(family: Family) -> List<Text> {
  tab = open_saved(family)
  story = story_in(tab)
  tab.close()
  story
}

pub fn date(text: Str) -> When { read_date(text) else panic("that isn't a date") }
pub fn died(when: Str) -> Death { :on(date(when)) }

// Each move is a place and a date.
pub fn kin(
  name: Str,
  born: Str,
  birthplace: Str = "Leeds",
  moves: List<(Text, Text)> = [],
  death: Death = :living,
) -> Person {
  moved = moves.map(((place, when)) => Move { place, when: date(when) })
  Person { id: 0, name, born: date(born), birthplace, moves: moved, death }
}

pub const ivy = kin("Ivy", "2 May 2017")

// The first person is the child, and the family has one event.
pub fn family_of(people: [Person], when: Str, place: Str) -> Family {
  Family {
    people: List.filled_by(people.size, id => Person { ..people[id], id }),
    events: [Event { id: 1, title: "The fair", when: date(when), place }],
  }
}

// A page that's open takes this for another tab's work.
pub fn store_family(tab: BrowserTab, family: Family) {
  tab.store(:local, "families", "\{\"own\": {json.encode(family)}}")
}

pub fn open_saved(family: Family) -> BrowserTab {
  tab = open_blank_tab()
  store_family(tab, family)
  tab.visit("/")
  tab
}

pub fn mother_of(child: Int, person: Person) -> Person {
  Person { ..person, tie: Tie { role: :mother, to: child } }
}

// Ivy, her mother Mum and Mum's mother Nana have always lived in Leeds. Their ids are 0 to 2.
pub fn three_generations(others: List<Person> = []) -> Family {
  people = [ivy, mother_of(0, kin("Mum", "1985")), mother_of(1, kin("Nana", "1955"))]
  family_of(people.list() + others, "May 1970", "Leeds")
}

// Ivy, Mum, Nana and Elsie, whose ids are 0 to 3. Only Elsie saw the event.
pub fn four_generations(
  get_togethers: List<GetTogether>,
  elsie_died: Death = died("2025"),
) -> Family {
  people = [
    kin("Ivy", "2 May 2017", birthplace: "Reading"),
    kin("Mum", "1985", moves: [("Reading", "2014")]),
    kin("Nana", "1955", birthplace: "Hull", moves: [("Leeds", "1976")]),
    kin("Elsie", "1931", birthplace: "Hull", death: elsie_died),
  ]

  Family { ..family_of(people, "May 1941", "Hull"), get_togethers }
}

// Their story, when they have no get-togethers.
pub const at_home: List<Text> = [
  "Elsie", "Hull, 1960–1976", "Nana", "Leeds, 1990–2014", "Mum", "Reading, 2022–2027", "Ivy",
]

pub fn wedding(when: Str = "June 2023") -> GetTogether {
  GetTogether { id: 1, name: "Kate’s wedding", place: "York", when: date(when), guests: [0, 1, 3] }
}

pub fn christmas(when: Str = "25 December 1990", guests: List<Int> = [0, 1, 2]) -> GetTogether {
  GetTogether {
    id: 2,
    name: "Christmas",
    place: "Leeds",
    when: date(when),
    repeat: :still_going,
    guests,
  }
}
