// Whether someone's dates fit those of their parents and their children.
import ./calendar { Day, real_day, year_length }
import ./family { Family, Person }
import ./get_togethers { one_off_days }
import ./lives { is_parent_of }
import ./problem { Field, Problem, refuse }

const youngest_parent = 10
const oldest_parent = 100

// No parent was too young. This catches a mistyped century, or a mother who was meant to be a
// daughter.
pub fn check_parents_in_form_or_file(person: Person, family: Family) fails Problem {
  for (parent, child) in parents_and_children(person, family) {
    if child.born.span().last - parent.born.span().first < youngest_parent * year_length {
      refuse(:born, "{parent.name} would be too young to be {child.name}’s parent.")
    }
  }
}

// No parent was too old, or long dead. A file is let off, so that a family that was saved with such
// a slip still opens, and can be put right.
pub fn check_parents_in_form(person: Person, family: Family, today: Day) fails Problem {
  claim if succeeds { has_possible_ties(person, family) }

  changed = family.with_changes_to(person)
  for (parent, child) in parents_and_children(person, family) {
    if_dead: Field = if parent.id == person.id { :died } else { :born }
    check_not_too_old_or_dead(parent, child, changed, today, if_dead)
  }
}

// Each parent and child who are tied straight to each other, where this person is one of the two.
fn parents_and_children(person: Person, family: Family) -> List<(Person, Person)> {
  claim every other in family.people {
    other.id == person.id
      or ((if is_parent_of(person, other) { result.has((person, other)) })
        and if is_parent_of(other, person) { result.has((other, person)) })
  }

  var pairs = List<(Person, Person)>()
  for other in family.people {
    if other.id == person.id { continue }
    if is_parent_of(person, other) { pairs.push((person, other)) }
    if is_parent_of(other, person) { pairs.push((other, person)) }
  }

  pairs
}

pub spec fn has_possible_ties(person: Person, family: Family) -> Bool {
  every other in family.people {
    other.id == person.id
      or ((if is_parent_of(person, other) { could_be_parent(person, other) })
        and if is_parent_of(other, person) { could_be_parent(other, person) })
  }
}

// The child could have been born when the parent was 100 or under, and not dead for over a year.
spec fn could_be_parent(parent: Person, child: Person) -> Bool {
  any birth: Day {
    child.born.span().has(birth)
      and (any own: Day {
        parent.born.span().has(own) and birth - own < 101 * year_length
      })
      and if parent.death is :on(when) {
        any died: Day {
          when.span().has(died) and died >= real_day(birth - year_length)
        }
      }
  }
}

// `if_dead` is the field to put right if the parent died too soon.
fn check_not_too_old_or_dead(
  parent: Person,
  child: Person,
  family: Family,
  today: Day,
  if_dead: Field,
) fails Problem {
  claim if succeeds { could_be_parent(parent, child) }

  // Where no move or get-together narrows the parent's birth, nobody else is refused.
  claim if parent.moves.is_empty() and family.get_togethers.is_empty() {
    succeeds == could_be_parent(parent, child)
  }

  birth = child.born.span().first
  if birth - latest_birth(parent, family, today) >= (oldest_parent + 1) * year_length {
    refuse(:born, "{parent.name} would have been over {oldest_parent} when {child.name} was born.")
  }

  if parent.death is :on(when) and when.span().last < real_day(birth - year_length) {
    refuse(if_dead, "{parent.name} would have died more than a year before {child.name} was born.")
  }
}

// Someone had been born by each of their moves, and by each one-off that they were at.
fn latest_birth(person: Person, family: Family, today: Day) -> Day {
  claim result <= person.born.span().last
  claim if person.moves.is_empty() and family.get_togethers.is_empty() {
    result == person.born.span().last
  }

  var latest = person.born.span().last
  for move in person.moves { latest = min(latest, move.when.span().last) }
  for get_together in family.get_togethers {
    if get_together.guests.has(person.id)
        and one_off_days(get_together, family, today) is some(days) {
      latest = min(latest, days.last)
    }
  }

  latest
}
