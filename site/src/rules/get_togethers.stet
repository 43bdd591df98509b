// When a get-together could have been held, going by what was typed.
import ./calendar { Day, Span, is_real, span_between }
import ./family { Family, GetTogether, Person }

pub fn guests_of(party: GetTogether, family: Family) -> List<Person> {
  family.people.filter(person => party.guests.has(person.id))
}

// The days of its date that suit every guest. It's none for a yearly one, or if no day does.
pub fn one_off_days(party: GetTogether, family: Family, today: Day) -> Span? {
  claim every day: Day {
    (result is some(days) and days.has(day))
      == (party.repeat == :once
        and party.when.span().has(day)
        and day <= today
        and every person in family.people {
          if party.guests.has(person.id) { could_come(person, day) }
        })
  }

  claim if is_real(today) and result is some(days) { days.has_real_ends() }

  if party.repeat != :once { return none }
  var first = party.when.span().first, last = min(party.when.span().last, today)
  for person in family.people {
    if not party.guests.has(person.id) { continue }
    first = max(first, person.born.span().first)
    if person.death is :on(when) { last = min(last, when.span().last) }
  }

  span_between(first, last)
}

// An unknown death rules out no day, since it's the get-together that bounds the death.
spec fn could_come(person: Person, day: Day) -> Bool {
  person.born.span().first <= day and if person.death is :on(when) { day <= when.span().last }
}
