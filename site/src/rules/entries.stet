// What a form holds while it's being filled in, and how that's saved as a person, an event or a
// get-together. A `save` is given what its form had `shown`, or none for something new.
import unicode
import ./calendar { Day, Span }
import ./checks {
  check_event, check_get_together, check_one_offs_in_form, check_person_in_form, name_in_form,
}
import ./dates { When, read_date }
import ./family { Clash, Death, Event, Family, GetTogether, Move, Person, Repeat, Tie }
import ./kinship { is_tied_through }
import ./parents { has_possible_ties }
import ./problem { Field, Problem, refuse }
import ./roles { Role }

pub table Fate | label: Str {
  living       | "Still alive"
  died         | "Has died"
  unknown      | "Has died, but I don’t know when"
}

pub data MoveEntry { key row: Int, place: Text = "", when: Text = "" }

pub data PersonEntry {
  name: Text = "",
  role: Role? = none,
  tied_to: Int? = none,
  born: Text = "",
  birthplace: Text = "",
  moves: List<MoveEntry> = [],
  fate: Fate = :living,
  died: Text = "",
}

pub fn PersonEntry.of(person: Person) -> PersonEntry {
  (fate, died) = match person.death {
    :living => (Fate.living, Text(""))
    :on(when) => (Fate.died, "{when}")
    :unknown => (Fate.unknown, Text(""))
  }

  PersonEntry {
    name: person.name,
    role: person.tie?.role,
    tied_to: person.tie?.to,
    born: "{person.born}",
    birthplace: person.birthplace,
    moves: List.filled_by(person.moves.size, row => MoveEntry {
      row,
      place: person.moves[row].place,
      when: "{person.moves[row].when}",
    }),
    fate,
    died,
  }
}

// Drops the moves that were left blank, and puts each of the rest before any that plainly came
// after it. Where vague dates overlap, only the order of typing says which came first, so they
// can't just be sorted. The form shows the result, so that a problem's row is the one that the
// person sees.
pub fn PersonEntry.tidy(edit self) {
  @moves.retain(move => not (move.place.is_blank() and move.when.is_blank()))
  var placed = List<(Span, MoveEntry)>()
  for move in @moves {
    days = read_date(move.when)?.span() else return
    at = placed.find_where(((other, _)) => other.first > days.last) else placed.size
    placed.insert(at, (days, move))
  }

  @moves = placed.map(((_, move)) => move)
}

// Returns the person's id.
pub fn PersonEntry.save(self, shown: Person?, edit family: Family, today: Day) -> Int
    fails Problem | Clash {
  claim if succeeds { family.people.has(@read(result, old family, today)) }

  id = shown?.id else family.new_person_id()
  family.put_person(shown, @read(id, family, today))
  id
}

pub fn PersonEntry.read(self, id: Int, family: Family, today: Day) -> Person fails Problem {
  // Whichever of the two is typed last, a form never gives anyone a parent who can't have been.
  claim if succeeds { has_possible_ties(result, family) }

  name = name_in_form(@name, :person)
  is_child = family.people.is_empty() or family.is_child(id)
  tie = if is_child { none } else { @tie(id, family) }
  if tie is none and not is_child {
    // Someone may have been saved with no tie. A one-off that they'd now miss is the likelier slip.
    if @has_readable_dates() {
      check_one_offs_in_form(@person(id, name, none), family, today)
    }

    refuse(:tie, "Choose how they’re related, and to whom.")
  }

  person = @person(id, name, tie)
  check_person_in_form(person, family, today)
  person
}

fn PersonEntry.has_readable_dates(self) -> Bool {
  read_date(@born) is not none
    and @moves.all(move => read_date(move.when) is not none)
    and (@fate != :died or read_date(@died) is not none)
}

fn PersonEntry.person(self, id: Int, name: Str, tie: Tie?) -> Person fails Problem {
  born = date_in(@born, :born)
  var moves = List<Move>()
  for at, move in @moves {
    moves.push(Move { place: unicode.trim(move.place), when: date_in(move.when, :move_date(at)) })
  }

  death: Death = match @fate {
    :living => :living
    :died => :on(date_in(@died, :died))
    :unknown => :unknown
  }

  Person { id, name, tie, born, birthplace: unicode.trim(@birthplace), moves, death }
}

// It's none if no tie has been chosen, or the one that was can't be made.
fn PersonEntry.tie(self, id: Int, family: Family) -> Tie? {
  (role, to) = (try @role, try @tied_to)
  if family.person(to) is none or is_tied_through(family, to, id) { return none }
  Tie { role, to }
}

pub data EventEntry {
  title: Text = "",
  when: Text = "",
  place: Text = "",
  is_everywhere: Bool = false,
}

pub fn EventEntry.of(event: Event) -> EventEntry {
  EventEntry {
    title: event.title,
    when: "{event.when}",
    place: event.place,
    is_everywhere: event.place.is_blank(),
  }
}

// Returns the event's id.
pub fn EventEntry.save(self, shown: Event?, edit family: Family, today: Day) -> Int
    fails Problem | Clash {
  claim if succeeds { family.events.has(@read(result, today)) }

  id = shown?.id else family.new_event_id()
  family.put_event(shown, @read(id, today))
  id
}

fn EventEntry.read(self, id: Int, today: Day) -> Event fails Problem {
  title = name_in_form(@title, :event)
  when = date_in(@when, :when)
  place = if @is_everywhere { "" } else { unicode.trim(@place) }
  if place.is_empty() and not @is_everywhere {
    refuse(:place, "Say where it happened, or tick that it was known everywhere.")
  }

  event = Event { id, title, when, place }
  check_event(event, today)
  event
}

pub table HowOften | label: Str {
  once             | "Just once"
  still_going      | "Every year, still going"
  ended            | "Every year, up to a last year"
}

pub data GetTogetherEntry {
  name: Text = "",
  place: Text = "",
  when: Text = "",
  how_often: HowOften = :once,
  last_year: Text = "",
  guests: List<Int> = [],
}

pub fn GetTogetherEntry.of(get_together: GetTogether) -> GetTogetherEntry {
  (how_often, last_year) = match get_together.repeat {
    :once => (HowOften.once, Text(""))
    :still_going => (HowOften.still_going, Text(""))
    :until(year) => (HowOften.ended, "{year}")
  }

  GetTogetherEntry {
    name: get_together.name,
    place: get_together.place,
    when: "{get_together.when}",
    how_often,
    last_year,
    guests: get_together.guests,
  }
}

// `offered` is the family that the guests were picked from.
pub fn GetTogetherEntry.save(
  self,
  shown: GetTogether?,
  offered: Family,
  edit family: Family,
  today: Day,
) fails Problem | Clash {
  claim if succeeds {
    family.get_togethers.has(
      @read(shown?.id else old family.new_get_together_id(), old family, today)
    )
  }

  family.check_same_guests(offered, @guests)
  id = shown?.id else family.new_get_together_id()
  family.put_get_together(shown, @read(id, family, today))
}

fn GetTogetherEntry.read(self, id: Int, family: Family, today: Day) -> GetTogether fails Problem {
  name = name_in_form(@name, :get_together)
  when = date_in(@when, :when)
  repeat: Repeat = match @how_often {
    :once => :once
    :still_going => :still_going
    :ended => {
      some(:year(year)) = read_date(@last_year) else refuse(:last_year, "Type a year such as 1998.")
      :until(year)
    }
  }

  if @guests.size < 2 { refuse(:guests, "Pick two or more guests.") }
  get_together = GetTogether {
    id,
    name,
    place: unicode.trim(@place),
    when,
    repeat,
    guests: @guests,
  }

  check_get_together(get_together, family, today)
  get_together
}

fn date_in(text: Str, field: Field) -> When fails Problem {
  read_date(text) else refuse(field, "Type a date such as 1931, about 1931 or 14 March 1931.")
}
