// A family as it's typed in and saved.
import json { Json }
import ./calendar { Day, Span }
import ./dates { When, Year }
import ./roles { Role }

// This keeps the page quick enough to work everything out again on every change.
pub const max_people = 150
pub const max_get_togethers = 30

pub type Death = living | on(When) | unknown
pub data Move { place: Text, when: When }

// Says that a person is the `role` of someone else, as in "the mother of Claire".
pub data Tie { role: Role, to: Int }

// A birthplace is empty if nobody knows it. Someone lives in a place until their next move.
pub data Person {
  key id: Int,
  name: Text,
  tie: Tie? = none,
  born: When,
  birthplace: Text = "",
  moves: List<Move> = [],
  death: Death = :living,
}

// An event with no place is one that was known everywhere, such as the Moon landing.
pub data Event { key id: Int, title: Text, when: When, place: Text = "" }

// The days on which it could have happened, given that it already has.
pub fn Event.days(self, today: Day) -> Span {
  claim every day: Day {
    if @when.span().first <= today { result.has(day) == (@when.span().has(day) and day <= today) }
  }

  Span { first, last } = @when.span()
  Span { first, last: max(first, min(last, today)) }
}

// A yearly get-together is still going, or went on until its last year.
pub type Repeat = once | still_going | until(Year)

// `when` is a yearly one's first time. The guests are people's ids.
pub data GetTogether {
  key id: Int,
  name: Text,
  place: Text,
  when: When,
  repeat: Repeat = :once,
  guests: List<Int>,
}

// The first person is the child whose family it is.
pub data Family {
  people: List<Person> = [],
  events: List<Event> = [],
  get_togethers: List<GetTogether> = [],
}

pub Family is Json

pub fn Family.person(self, id: Int) -> read Person? { @people.first_where(it => it.id == id) }
pub fn Family.event(self, id: Int) -> read Event? { @events.first_where(it => it.id == id) }
pub fn Family.is_child(self, id: Int) -> Bool { @people.first()?.id == id }

// The family as it would be if this person's new details were saved.
pub fn Family.with_changes_to(self, person: Person) -> Family {
  Family {
    ..self,
    people: @people.map(other => if other.id == person.id { person } else { other }),
  }
}

pub fn Family.new_person_id(self) -> Int { (@people.map(it => it.id).max() else 0) + 1 }
pub fn Family.new_event_id(self) -> Int { (@events.map(it => it.id).max() else 0) + 1 }

pub fn Family.new_get_together_id(self) -> Int {
  (@get_togethers.map(it => it.id).max() else 0) + 1
}

// An Undo or another tab can change the family while a form is open, and give an id to someone
// else. So a change says what its form had `shown`, and is refused unless that's still there.
pub table Clash | message: Str {
  out_of_date   | "This was changed or removed after you opened it. Press Cancel, and look again."
  guest_changed | "A guest was changed or removed after you opened this. Press Cancel, and look again."
  full          | "There’s no room for anyone else in this family."
  too_many      | "There’s no room for another get-together in this family."
  started       | "Your family has been started in another tab. Press Cancel, and then My family."
}

// Replaces the person who was shown, or adds one if nobody was.
pub fn Family.put_person(edit self, shown: Person?, person: Person) fails Clash {
  claim every other in old @people { other == shown or @people.has(other) }
  claim @people.size <= max(old @people.size, max_people)
  claim if succeeds { @people.has(person) }
  claim succeeds
    == if shown is some(before) { old @people.has(before) } else { old @people.size < max_people }

  if shown is none and @people.size >= max_people { fail Clash.full }
  put(edit @people, shown, person)
}

pub fn Family.put_event(edit self, shown: Event?, event: Event) fails Clash {
  claim every other in old @events { other == shown or @events.has(other) }
  claim if succeeds { @events.has(event) }
  claim fails == (shown is some(before) and not old @events.has(before))

  put(edit @events, shown, event)
}

pub fn Family.put_get_together(edit self, shown: GetTogether?, get_together: GetTogether)
    fails Clash {
  claim every other in old @get_togethers { other == shown or @get_togethers.has(other) }
  claim @get_togethers.size <= max(old @get_togethers.size, max_get_togethers)
  claim if succeeds { @get_togethers.has(get_together) }
  claim succeeds
    == if shown is some(before) {
      old @get_togethers.has(before)
    } else {
      old @get_togethers.size < max_get_togethers
    }

  if shown is none and @get_togethers.size >= max_get_togethers { fail Clash.too_many }
  put(edit @get_togethers, shown, get_together)
}

// `offered` is the family that a form picked these guests from.
pub fn Family.check_same_guests(self, offered: Family, guests: [Int]) fails Clash {
  if guests.any(id => offered.person(id) != @person(id)) { fail Clash.guest_changed }
}

// Those who were tied to the person stay, with no tie. The child can't be removed.
pub fn Family.remove_person(edit self, shown: Person) fails Clash {
  // Their id may be given to someone new, who mustn't become a guest. Every other guest stays.
  claim @get_togethers.size == old @get_togethers.size
  claim if @people.size < old @people.size {
    every at, get_together in old @get_togethers {
      @get_togethers[at]
        == GetTogether { ..get_together, guests: get_together.guests.filter(id => id != shown.id) }
    }
  }

  at = position_of(shown, @people)
  if at == 0 { return }
  _ = @people.remove(at)
  for edit person in @people {
    if person.tie?.to == shown.id { person.tie = none }
  }

  for edit get_together in @get_togethers {
    get_together.guests = get_together.guests.filter(id => id != shown.id)
  }
}

pub fn Family.remove_event(edit self, shown: Event) fails Clash {
  _ = @events.remove(position_of(shown, @events))
}

pub fn Family.remove_get_together(edit self, shown: GetTogether) fails Clash {
  _ = @get_togethers.remove(position_of(shown, @get_togethers))
}

fn put<T: Equal + Copy + Owned>(edit saved: List<T>, shown: T?, changed: T) fails Clash {
  match shown {
    some(before) => saved[position_of(before, saved)] = changed
    none => saved.push(changed)
  }
}

fn position_of<T: Equal>(shown: T, saved: [T]) -> Size fails Clash {
  saved.find(shown) else fail Clash.out_of_date
}
