// What a form holds while it's being filled in, and how that becomes a person or an event.
import unicode
import ./calendar { Day, Span }
import ./checks {
  Field, Problem, check_event, check_invitations, check_living, check_person, refuse,
}
import ./dates { When, read_date }
import ./family { Death, Event, Family, Move, Person, Tie }
import ./kinship { is_tied_through }
import ./roles { Role }

pub table Fate | label: Str {
  living       | "Still alive"
  died         | "Has died"
  unknown      | "Has died, but I don’t know when"
}

pub data MoveEntry { key row: Int, place: Text = "", when: Text = "" }

pub data PersonEntry {
  name: Text = "",
  role: Role? = none,
  tied_to: Int? = none,
  born: Text = "",
  birthplace: Text = "",
  moves: List<MoveEntry> = [],
  fate: Fate = :living,
  died: Text = "",
}

pub fn PersonEntry.of(person: Person) -> PersonEntry {
  (fate, died) = match person.death {
    :living => (Fate.living, Text(""))
    :on(when) => (Fate.died, "{when}")
    :unknown => (Fate.unknown, Text(""))
  }

  PersonEntry {
    name: person.name,
    role: person.tie?.role,
    tied_to: person.tie?.to,
    born: "{person.born}",
    birthplace: person.birthplace,
    moves: List.filled_by(person.moves.size, row => MoveEntry {
      row,
      place: person.moves[row].place,
      when: "{person.moves[row].when}",
    }),
    fate,
    died,
  }
}

// Drops the moves that were left blank, and puts each of the rest before any that plainly came
// after it. Where vague dates overlap, only the order of typing says which came first, so they
// can't just be sorted. The form shows the result, so that a problem's row is the one that the
// person sees.
pub fn PersonEntry.tidy(edit self) {
  @moves.retain(move => not (move.place.is_blank() and move.when.is_blank()))
  var placed = List<(Span, MoveEntry)>()
  for move in @moves {
    days = read_date(move.when)?.span() else return
    at = placed.find_where(((other, _)) => other.first > days.last) else placed.size
    placed.insert(at, (days, move))
  }

  @moves = placed.map(((_, move)) => move)
}

pub fn PersonEntry.read(self, id: Int, family: Family, today: Day) -> Person fails Problem {
  if unicode.trim(@name).is_empty() { refuse(:name, "Type a name.") }
  tie = if family.people.is_empty() or family.is_child(id) { none } else { some(@tie(id, family)) }
  born = date_in(@born, :born)
  var moves = List<Move>()
  for at, move in @moves {
    moves.push(Move { place: unicode.trim(move.place), when: date_in(move.when, :move_date(at)) })
  }

  death: Death = match @fate {
    :living => :living
    :died => :on(date_in(@died, :died))
    :unknown => :unknown
  }

  person = Person {
    id,
    name: unicode.trim(@name),
    tie,
    born,
    birthplace: unicode.trim(@birthplace),
    moves,
    death,
  }

  check_living(person, today)
  check_person(person, family, today)
  check_invitations(person, family, today)
  person
}

fn PersonEntry.tie(self, id: Int, family: Family) -> Tie fails Problem {
  if @role is some(role)
      and @tied_to is some(to)
      and family.person(to) is not none
      and not is_tied_through(family, to, id) {
    return Tie { role, to }
  }

  fail Problem { field: :tie, message: "Choose how they’re related, and to whom." }
}

pub data EventEntry {
  title: Text = "",
  when: Text = "",
  place: Text = "",
  is_everywhere: Bool = false,
}

pub fn EventEntry.of(event: Event) -> EventEntry {
  EventEntry {
    title: event.title,
    when: "{event.when}",
    place: event.place,
    is_everywhere: event.place.is_blank(),
  }
}

pub fn EventEntry.read(self, id: Int, today: Day) -> Event fails Problem {
  if unicode.trim(@title).is_empty() { refuse(:name, "Say what happened.") }
  when = date_in(@when, :when)
  place = if @is_everywhere { "" } else { unicode.trim(@place) }
  if place.is_empty() and not @is_everywhere {
    refuse(:place, "Say where it happened, or tick that it was known everywhere.")
  }

  event = Event { id, title: unicode.trim(@title), when, place }
  check_event(event, today)
  event
}

fn date_in(text: Str, field: Field) -> When fails Problem {
  read_date(text) else refuse(field, "Type a date such as 1931, about 1931 or 14 March 1931.")
}
