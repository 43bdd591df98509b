// A family as it's typed in and saved.
import json { Json }
import unicode
import ./calendar { Day, Span }
import ./dates { When }
import ./roles { Role }

// This keeps the search for tellers quick enough to run on every change.
pub const max_people = 150

pub type Death = living | on(When) | unknown
pub data Move { place: Text, when: When }

// Says that a person is the `role` of someone else, as in "the mother of Claire".
pub data Tie { role: Role, to: Int }

// A birthplace is empty if nobody knows it. Someone lives in a place until their next move.
pub data Person {
  key id: Int,
  name: Text,
  tie: Tie? = none,
  born: When,
  birthplace: Text = "",
  moves: List<Move> = [],
  death: Death = :living,
}

// An event with no place is one that was known everywhere, such as the Moon landing.
pub data Event { key id: Int, title: Text, when: When, place: Text = "" }

// The days on which it could have happened, given that it already has.
pub fn Event.days(self, today: Day) -> Span {
  claim every day: Day {
    if @when.span().first <= today { result.has(day) == (@when.span().has(day) and day <= today) }
  }

  Span { first, last } = @when.span()
  Span { first, last: max(first, min(last, today)) }
}

// The first person is the child whose family it is.
pub data Family { people: List<Person> = [], events: List<Event> = [] }
pub Family is Json

pub fn Family.person(self, id: Int) -> read Person? { @people.first_where(it => it.id == id) }
pub fn Family.event(self, id: Int) -> read Event? { @events.first_where(it => it.id == id) }
pub fn Family.is_child(self, id: Int) -> Bool { @people.first()?.id == id }

pub fn Family.new_person_id(self) -> Int { (@people.map(it => it.id).max() else 0) + 1 }
pub fn Family.new_event_id(self) -> Int { (@events.map(it => it.id).max() else 0) + 1 }

// Replaces whoever has this person's id, or else adds them.
pub fn Family.put_person(edit self, person: Person) {
  match @people.find_where(it => it.id == person.id) {
    some(at) => @people[at] = person
    none => @people.push(person)
  }
}

pub fn Family.put_event(edit self, event: Event) {
  match @events.find_where(it => it.id == event.id) {
    some(at) => @events[at] = event
    none => @events.push(event)
  }
}

// Those who were tied to the person stay, with no tie. The child can't be removed.
pub fn Family.remove_person(edit self, id: Int) {
  if @is_child(id) { return }
  @people.retain(it => it.id != id)
  for edit person in @people {
    if person.tie?.to == id { person.tie = none }
  }
}

pub fn Family.remove_event(edit self, id: Int) { @events.retain(it => it.id != id) }

// Each place once, as it was first spelled. "Cork" and "cork " are the same place.
pub fn Family.places(self) -> List<Text> {
  claim every person in @people { person.is_listed_in(result) }

  named = @people.flat_map(it => [it.birthplace] + it.moves.map(move => move.place))
    + @events.map(it => it.place)
  var spellings = Map<Text, Text>()
  for at, place in named {
    invariant every key, spelling in spellings { key == unicode.name_key(spelling) }
    invariant every done in 0..at {
      named[done].is_blank() or spellings.has(unicode.name_key(named[done]))
    }

    if not place.is_blank() { _ = spellings.get_or_insert(unicode.name_key(place), place) }
  }

  spellings.values()
}

pub spec fn is_same_place(a: Str, b: Str) -> Bool { unicode.name_key(a) == unicode.name_key(b) }

pub spec fn Person.is_listed_in(self, places: [Text]) -> Bool {
  is_listed(@birthplace, places) and every move in @moves { is_listed(move.place, places) }
}

spec fn is_listed(name: Str, places: [Text]) -> Bool {
  name.is_blank() or any place in places { is_same_place(place, name) }
}
