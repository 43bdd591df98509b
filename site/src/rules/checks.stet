// What a family has to be like, whether it's typed in or opened from a file.
import ./calendar { Day, real_day, year_length, year_of }
import ./family { Event, Family, GetTogether, Person }
import ./get_togethers { guests_of, one_off_days }
import ./lives { is_parent_of }

pub const max_name_length = 50
pub const max_moves = 12

const oldest_age = 120
const youngest_parent = 10
const oldest_parent = 100

// The part of a form that a problem is with.
pub type Field =
  | name
  | tie
  | born
  | birthplace
  | move_place(Size)
  | move_date(Size)
  | died
  | when
  | place
  | last_year
  | guests

// A problem with no field is with the whole form.
pub data Problem { field: Field? = none, message: Text }

pub fn refuse(field: Field, message: Str) -> never fails Problem { fail Problem { field, message } }

// Dates are only refused if they can't be right however they fall.
pub fn check_person(person: Person, family: Family, today: Day) fails Problem {
  check_name(person.name, :name, "Type a name.")
  check_length(person.birthplace, :birthplace)
  if person.born.span().first > today { refuse(:born, "That date hasn’t come yet.") }
  last_move = check_moves(person, today)
  check_death(person, last_move, today)
  for other in family.people { check_generations(person, other) }
}

// This is apart from the rest since it's the only check that time alone can make someone fail.
pub fn check_living(person: Person, day: Day) fails Problem {
  if person.death == :living and is_too_old(person, day) {
    refuse(:born, "{too_old_text(person)} Check the year, or say that they’ve died.")
  }
}

pub fn check_event(event: Event, today: Day) fails Problem {
  check_name(event.title, :name, "Say what happened.")
  check_length(event.place, :place)
  if event.when.span().first > today { refuse(:when, "That date hasn’t come yet.") }
}

// A saved one may have fewer than two guests, so it's only the form that asks for two.
pub fn check_get_together(party: GetTogether, family: Family, today: Day) fails Problem {
  check_name(party.name, :name, "Type a name.")
  check_name(party.place, :place, "Say where it was held.")
  first = party.when.span().first
  if party.repeat != :once and party.when is :about(_) {
    refuse(:when, "A yearly get-together starts on a day, a month or a year, without “about”.")
  }

  if first > today { refuse(:when, "That date hasn’t come yet.") }
  if party.repeat is :until(year) {
    if year < year_of(first) { refuse(:last_year, "That’s before the first year.") }
    if year > year_of(today) { refuse(:last_year, "That year hasn’t come yet.") }
  }

  if absence_from(party, family, today) is some(absence) {
    refuse(:when, "No day suits all the guests. {absence.message}")
  }
}

// Checks someone's new dates against each one-off that they were at.
pub fn check_invitations(person: Person, family: Family, today: Day) fails Problem {
  changed = with_changes_to(person, family)
  for party in family.get_togethers {
    if party.guests.has(person.id) and absence_from(party, changed, today) is some(absence) {
      field: Field = if absence.too_early == person.id and person.death is :on(_) {
        :died
      } else {
        :born
      }

      refuse(field, "No day would suit all the guests at “{party.name}”. {absence.message}")
    }
  }
}

fn with_changes_to(person: Person, family: Family) -> Family {
  people = family.people.map(other => if other.id == person.id { person } else { other })
  Family { ..family, people }
}

// `too_early` is the id of a guest whose life was over too soon, if that's what is wrong.
data Absence { too_early: Int? = none, message: Text }

// Why a one-off's guests can't all have been there, if they can't.
fn absence_from(party: GetTogether, family: Family, today: Day) -> Absence? {
  if party.repeat != :once { return none }
  guests = guests_of(party, family)
  if one_off_days(party, family, today) is some(days) {
    return Absence {
      message: too_old_text(try guests.first_where(it => is_too_old(it, days.first))),
    }
  }

  youngest = try guests.max_by(it => it.born.span().first)
  (born, date) = (youngest.born.span().first, party.when.span())
  if born > date.last {
    return Absence { message: "{youngest.name} wasn’t born yet." }
  }

  gone =
    try guests.first_where(it => it.death is :on(when) and when.span().last < max(born, date.first))
  ending = if gone.death is :on(when) and when.span().last < date.first {
    "had already died"
  } else {
    "died before {youngest.name} was born"
  }

  Absence { too_early: gone.id, message: "{gone.name} {ending}." }
}

fn check_name(name: Str, field: Field, if_blank: Str) fails Problem {
  if name.is_blank() { refuse(field, if_blank) }
  check_length(name, field)
}

fn check_length(name: Str, field: Field) fails Problem {
  if name.char_count() > max_name_length {
    refuse(field, "Use {max_name_length} letters or fewer.")
  }
}

// Returns the earliest day that all the moves could have been made by.
fn check_moves(person: Person, today: Day) -> Day fails Problem {
  if person.moves.size > max_moves { refuse(:birthplace, "There’s room for {max_moves} moves.") }
  born = person.born.span()
  var earliest = born.first
  for at, move in person.moves {
    check_name(move.place, :move_place(at), "Say where the move was to.")
    days = move.when.span()
    if days.first > today { refuse(:move_date(at), "That date hasn’t come yet.") }
    if days.last < born.first {
      refuse(:move_date(at), "That’s before {person.name} was born.")
    }

    if days.last < earliest { refuse(:move_date(at), "The moves aren’t in order.") }
    if is_too_old(person, days.first) { refuse(:move_date(at), too_old_text(person)) }
    earliest = max(earliest, days.first)
  }

  earliest
}

fn check_death(person: Person, last_move: Day, today: Day) fails Problem {
  :on(when) = person.death else return
  days = when.span()
  if days.first > today { refuse(:died, "That date hasn’t come yet.") }
  if days.last < person.born.span().first { refuse(:died, "That’s before {person.name} was born.") }
  if days.last < last_move { refuse(:died, "That’s before {person.name}’s last move.") }
  if is_too_old(person, days.first) { refuse(:died, too_old_text(person)) }
}

fn is_too_old(person: Person, day: Day) -> Bool {
  day - person.born.span().last >= (oldest_age + 1) * year_length
}

fn too_old_text(person: Person) -> Text { "That would make {person.name} over {oldest_age}." }

// This catches a mistyped century, or a mother who was meant to be a daughter.
fn check_generations(person: Person, other: Person) fails Problem {
  if other.id == person.id { return }
  for (parent, child) in [(person, other), (other, person)] {
    gap = child.born.span().last - parent.born.span().first
    if is_parent_of(parent, child) and gap < youngest_parent * year_length {
      refuse(:born, "{parent.name} would be too young to be {child.name}’s parent.")
    }
  }
}

// Checks someone against their parents and children. Only the form does this, so that a family that
// was saved with such a slip still opens, and can be put right.
pub fn check_parenthood(person: Person, family: Family, today: Day) fails Problem {
  claim if succeeds { has_possible_ties(person, family) }

  changed = with_changes_to(person, family)
  for other in family.people {
    if other.id == person.id { continue }
    if is_parent_of(person, other) { check_parent(person, other, changed, today, :died) }
    if is_parent_of(other, person) { check_parent(other, person, changed, today, :born) }
  }
}

pub spec fn has_possible_ties(person: Person, family: Family) -> Bool {
  every other in family.people {
    other.id == person.id
      or ((if is_parent_of(person, other) { could_be_parent(person, other) })
        and if is_parent_of(other, person) { could_be_parent(other, person) })
  }
}

// The child could have been born when the parent was 100 or under, and not dead for over a year.
spec fn could_be_parent(parent: Person, child: Person) -> Bool {
  any birth: Day {
    child.born.span().has(birth)
      and (any own: Day {
        parent.born.span().has(own) and birth - own < 101 * year_length
      })
      and if parent.death is :on(when) {
        any died: Day {
          when.span().has(died) and died >= real_day(birth - year_length)
        }
      }
  }
}

// `if_dead` is the field to put right if the parent died too soon.
fn check_parent(parent: Person, child: Person, family: Family, today: Day, if_dead: Field)
    fails Problem {
  claim if succeeds { could_be_parent(parent, child) }

  // Where no move or get-together narrows the parent's birth, nobody else is refused.
  claim if parent.moves.is_empty() and family.get_togethers.is_empty() {
    succeeds == could_be_parent(parent, child)
  }

  birth = child.born.span().first
  if birth - latest_birth(parent, family, today) >= (oldest_parent + 1) * year_length {
    refuse(:born, "{parent.name} would have been over {oldest_parent} when {child.name} was born.")
  }

  if parent.death is :on(when) and when.span().last < real_day(birth - year_length) {
    refuse(if_dead, "{parent.name} would have died more than a year before {child.name} was born.")
  }
}

// Someone had been born by each of their moves, and by each one-off that they were at.
fn latest_birth(person: Person, family: Family, today: Day) -> Day {
  claim result <= person.born.span().last
  claim if person.moves.is_empty() and family.get_togethers.is_empty() {
    result == person.born.span().last
  }

  var latest = person.born.span().last
  for move in person.moves { latest = min(latest, move.when.span().last) }
  for party in family.get_togethers {
    if party.guests.has(person.id) and one_off_days(party, family, today) is some(days) {
      latest = min(latest, days.last)
    }
  }

  latest
}
