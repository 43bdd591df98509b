// What a person, an event or a get-together has to be like. A check is for forms and files alike,
// unless its name says which. Dates are only refused if they can't be right however they fall.
import unicode
import ./calendar { Day, Span, day_of, year_length, year_of }
import ./dates { When }
import ./family { Event, Family, GetTogether, Person }
import ./get_togethers { guests_of, one_off_days }
import ./parents { check_parents_in_form, check_parents_in_form_or_file, has_possible_ties }
import ./problem { Field, Problem, refuse }

pub const max_name_length = 50
pub const max_moves = 12

const oldest_age = 120

// No file was saved before this. Whoever a file calls living need only have been young enough then,
// or it would stop opening as they grew older.
const first_saved = day_of(2027, 1, 1)

pub table Named | if_blank: Str {
  person        | "Type a name."
  event         | "Say what happened."
  get_together  | "Type a name."
}

pub fn check_person_in_form(person: Person, family: Family, today: Day) fails Problem {
  claim if succeeds { has_possible_ties(person, family) }

  check_living(person, today)
  check_person(person, family, today)
  check_one_offs_in_form(person, family, today)
  check_parents_in_form(person, family, today)
}

// A file's one-offs are checked with its get-togethers.
pub fn check_person_in_file(person: Person, family: Family, today: Day) fails Problem {
  check_living(person, first_saved)
  check_person(person, family, today)
}

fn check_person(person: Person, family: Family, today: Day) fails Problem {
  check_name(person.name, :person)
  check_length(person.birthplace, :birthplace)
  check_has_come(person.born, :born, today)
  last_move = check_moves(person, today)
  check_death(person, last_move, today)
  check_parents_in_form_or_file(person, family)
}

// This is apart from the rest since it's the only check that time alone can make someone fail.
fn check_living(person: Person, day: Day) fails Problem {
  if person.death == :living and is_too_old(person, day) {
    refuse(:born, "{too_old_text(person)} Check the year, or say that they’ve died.")
  }
}

pub fn check_event(event: Event, today: Day) fails Problem {
  check_name(event.title, :event)
  check_length(event.place, :place)
  check_has_come(event.when, :when, today)
}

// A saved one may have fewer than two guests, so it's only the form that asks for two.
pub fn check_get_together(get_together: GetTogether, family: Family, today: Day) fails Problem {
  check_name(get_together.name, :get_together)
  check_filled_in(get_together.place, :place, "Say where it was held.")
  if get_together.repeat != :once and get_together.when is :about(_) {
    refuse(:when, "A yearly get-together starts on a day, a month or a year, without “about”.")
  }

  check_has_come(get_together.when, :when, today)
  if get_together.repeat is :until(year) {
    if year < year_of(get_together.when.span().first) {
      refuse(:last_year, "That’s before the first year.")
    }

    if year > year_of(today) { refuse(:last_year, "That year hasn’t come yet.") }
  }

  if absence_from(get_together, family, today) is some(absence) {
    refuse(:when, "No day suits all the guests. {absence.message}")
  }
}

// Checks someone's new dates against each one-off that they were at.
pub fn check_one_offs_in_form(person: Person, family: Family, today: Day) fails Problem {
  changed = family.with_changes_to(person)
  for get_together in family.get_togethers {
    if get_together.guests.has(person.id)
        and absence_from(get_together, changed, today) is some(absence) {
      field: Field = if absence.too_early == person.id and person.death is :on(_) {
        :died
      } else {
        :born
      }

      refuse(field, "No day would suit all the guests at “{get_together.name}”. {absence.message}")
    }
  }
}

// `too_early` is the id of a guest whose life was over too soon, if that's what is wrong.
data Absence { too_early: Int? = none, message: Text }

// Why a one-off's guests can't all have been there. It's none if nothing is wrong.
fn absence_from(get_together: GetTogether, family: Family, today: Day) -> Absence? {
  if get_together.repeat != :once { return none }
  guests = guests_of(get_together, family)
  days = one_off_days(get_together, family, today)
    else return why_no_day_suits(guests, get_together.when.span())
  if guests.first_where(it => is_too_old(it, days.first)) is some(guest) {
    return Absence { message: too_old_text(guest) }
  }

  none
}

// It's none if the only trouble is a date that hasn't come yet, which `check_has_come` refuses.
fn why_no_day_suits(guests: [Person], date: Span) -> Absence? {
  youngest = guests.max_by(it => it.born.span().first) else return none
  born = youngest.born.span().first
  if born > date.last {
    return Absence { message: "{youngest.name} wasn’t born yet." }
  }

  gone = guests.first_where(it => died_before(it, max(born, date.first))) else return none
  ending = if died_before(gone, date.first) {
    "had already died"
  } else {
    "died before {youngest.name} was born"
  }

  Absence { too_early: gone.id, message: "{gone.name} {ending}." }
}

fn died_before(person: Person, day: Day) -> Bool {
  person.death is :on(when) and when.span().last < day
}

// A form asks for an empty name before anything else. One that's too long, or has only characters
// that can't be seen, is left for `check_name`.
pub fn name_in_form(typed: Str, named: Named) -> Text fails Problem {
  name = unicode.trim(typed)
  if name.is_empty() { refuse(:name, named.if_blank) }
  name
}

fn check_name(name: Str, named: Named) fails Problem {
  check_filled_in(name, :name, named.if_blank)
}

fn check_filled_in(text: Str, field: Field, if_blank: Str) fails Problem {
  if text.is_blank() { refuse(field, if_blank) }
  check_length(text, field)
}

fn check_length(text: Str, field: Field) fails Problem {
  if text.char_count() > max_name_length {
    refuse(field, "Use {max_name_length} letters or fewer.")
  }
}

fn check_has_come(when: When, field: Field, today: Day) fails Problem {
  if when.span().first > today { refuse(field, "That date hasn’t come yet.") }
}

// Returns the earliest day that all the moves could have been made by.
fn check_moves(person: Person, today: Day) -> Day fails Problem {
  if person.moves.size > max_moves { refuse(:birthplace, "There’s room for {max_moves} moves.") }
  born = person.born.span()
  var earliest = born.first
  for at, move in person.moves {
    check_filled_in(move.place, :move_place(at), "Say where the move was to.")
    check_has_come(move.when, :move_date(at), today)
    days = move.when.span()
    if days.last < born.first {
      refuse(:move_date(at), "That’s before {person.name} was born.")
    }

    if days.last < earliest { refuse(:move_date(at), "The moves aren’t in order.") }
    if is_too_old(person, days.first) { refuse(:move_date(at), too_old_text(person)) }
    earliest = max(earliest, days.first)
  }

  earliest
}

fn check_death(person: Person, last_move: Day, today: Day) fails Problem {
  :on(when) = person.death else return
  check_has_come(when, :died, today)
  days = when.span()
  if days.last < person.born.span().first { refuse(:died, "That’s before {person.name} was born.") }
  if days.last < last_move { refuse(:died, "That’s before {person.name}’s last move.") }
  if is_too_old(person, days.first) { refuse(:died, too_old_text(person)) }
}

fn is_too_old(person: Person, day: Day) -> Bool {
  day - person.born.span().last >= (oldest_age + 1) * year_length
}

fn too_old_text(person: Person) -> Text { "That would make {person.name} over {oldest_age}." }
