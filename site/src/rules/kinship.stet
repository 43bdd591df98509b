// Names how each person is related to the child, by following their ties back to her.
import ./family { Family, Person }
import ./roles { Gender, Role }

// The roles that lead from the child to this person, such as mother, father, sister. It's none if
// their ties don't lead back to her.
pub fn path_to(family: Family, id: Int) -> List<Role>? {
  var roles = List<Role>(), at = id
  while not family.is_child(at) {
    // A longer path must be going round in a circle.
    if roles.size == family.people.size { return none }
    tie = try (try family.person(at)).tie
    roles.push(tie.role)
    at = tie.to
  }

  roles.reversed()
}

// Whether following this person's ties passes through `other`, or starts there.
pub fn is_tied_through(family: Family, id: Int, other: Int) -> Bool {
  var at = id
  for _ in family.people {
    if at == other { return true }
    at = (family.person(at)?.tie else return false).to
  }

  false
}

// Those whom this person can be tied to. Anyone who is tied through them would cut both off from
// the child. A file may have left a tie to an id that nobody has, so that can be so of someone new
// too.
pub fn possible_ties(family: Family, id: Int?) -> List<Person> {
  own = id else family.new_person_id()
  family.people.filter(other => not is_tied_through(family, other.id, own))
}

// Spells a path out, as in "mother’s father’s sister".
pub fn path_text(path: [Role]) -> Text { path.map(role => Text(role.name)).join("’s ") }

// A relation by blood: so many generations up to an ancestor, and so many down again.
data Blood { up: Int = 0, down: Int = 0 }

// Gives a path its shortest name, such as "great-aunt" or "great-aunt’s husband".
pub fn relation_text(path: [Role]) -> Text {
  var words = List<Text>(), rest = path
  while rest.first() is some(first) {
    (blood, steps) = follow_blood(rest)
    words.push(if steps == 0 { first.name } else { blood.name(rest[steps - 1].gender) })
    rest = rest[max(steps, 1)..]
  }

  words.join("’s ")
}

// Follows a path for as long as it's sure to stay among blood relatives, and counts the steps.
fn follow_blood(path: [Role]) -> (Blood, Size) {
  var blood = Blood {}, is_beside_ancestor = false
  for steps, role in path {
    match role.bond {
      :parent if blood.down == 0 => blood.up += 1
      // Brothers and sisters are taken to have the same parents.
      :parent if is_beside_ancestor => blood.down = 0
      :sibling if blood.down == 0 => blood = Blood { up: blood.up + 1, down: 1 }
      :sibling => continue
      :child => blood.down += 1
      // A cousin's parent may have married into the family.
      :parent | :partner | :friend => return (blood, steps)
    }

    is_beside_ancestor = role.bond == :sibling
  }

  (blood, path.size)
}

fn Blood.name(self, gender: Gender) -> Text {
  match (@up, @down) {
    (_, 0) => in_line(@up, gendered(gender, "mother", "father", "parent"))
    (0, _) => in_line(@down, gendered(gender, "daughter", "son", "child"))
    (1, 1) => gendered(gender, "sister", "brother", "sibling")
    (_, 1) => greats(@up - 2) + gendered(gender, "aunt", "uncle", "aunt or uncle")
    (1, _) => greats(@down - 2) + gendered(gender, "niece", "nephew", "niece or nephew")
    else => "{ordinal(min(@up, @down) - 1)} cousin{removed((@up - @down).abs())}"
  }
}

fn gendered(gender: Gender, female: Str, male: Str, unsaid: Str) -> Text {
  match gender {
    :female => female
    :male => male
    :unsaid => unsaid
  }
}

fn in_line(generations: Int, word: Str) -> Text {
  if generations == 1 { word } else { "{greats(generations - 2)}grand{word}" }
}

fn greats(count: Int) -> Text {
  if count <= 2 { "great-".repeat(count) } else { "{count}× great-" }
}

fn ordinal(number: Int) -> Text {
  if ["first", "second", "third", "fourth", "fifth"].get(number - 1) is some(word) { return word }
  if number / 10 % 10 == 1 { return "{number}th" }
  "{number}{["th", "st", "nd", "rd"].get(number % 10) else "th"}"
}

fn removed(times: Int) -> Text {
  match times {
    0 => ""
    1 => " once removed"
    2 => " twice removed"
    else => " {times} times removed"
  }
}
