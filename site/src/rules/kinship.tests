import ./family { Tie }

fn called(path: Str) -> Text {
  relation_text(path.words().list().map(word => Role.from_name(word) else panic("no such role")))
}

test "ancestors and descendants are named by their generation" {
  expect called("father") == "father"
  expect called("father mother") == "grandmother"
  expect called("mother mother parent") == "great-grandparent"
  expect called("mother mother mother father") == "great-great-grandfather"
  expect called("mother mother mother father mother") == "3× great-grandmother"
  expect called("son daughter") == "granddaughter"
}

test "aunts, nieces and cousins are named by the ancestor that they share" {
  expect called("mother son") == "brother"
  expect called("mother brother") == "uncle"
  expect called("mother mother daughter") == "aunt"
  expect called("mother father sister") == "great-aunt"
  expect called("mother father sister brother") == "great-uncle"
  expect called("sister son") == "nephew"
  expect called("sister son daughter") == "great-niece"
  expect called("mother sister son") == "first cousin"
  expect called("mother sister son sister") == "first cousin"
  expect called("mother sister son son") == "first cousin once removed"
  expect called("mother mother sister son") == "first cousin once removed"
  expect called("mother mother sister son daughter") == "second cousin"
  expect called("mother mother mother mother father brother daughter")
    == "first cousin 4 times removed"
}

test "a path that leaves the blood relatives is named in parts" {
  expect called("mother mother sister husband") == "great-aunt’s husband"
  expect called("mother husband mother mother") == "mother’s husband’s grandmother"
  expect called("mother sister son father") == "first cousin’s father"
  expect called("father father friend") == "grandfather’s friend"
  expect called("mother sister father") == "grandfather"
  expect called("mother sister brother father") == "grandfather"
}

expect [6, 11, 12, 21, 22, 23].map(ordinal) == ["6th", "11th", "12th", "21st", "22nd", "23rd"]

test "every path has a name" (path: List<Role>) {
  expect relation_text(path).is_empty() == path.is_empty()
}

fn relative(id: Int, role: Role, to: Int) -> Person {
  Person { id, name: "", born: :year(1950), tie: Tie { role, to } }
}

test "ties are followed back to the child, unless they're broken or go in a circle" {
  child = Person { id: 1, name: "", born: :year(2016) }
  var family = Family {
    people: [
      child,
      relative(2, :father, 1),
      relative(3, :sister, 2),
      relative(4, :son, 5),
      relative(5, :son, 4),
    ],
  }

  expect path_text(path_to(family, 3) else []) == "father’s sister"
  expect is_tied_through(family, 3, 2) and not is_tied_through(family, 2, 3)
  expect path_to(family, 4) is none and not is_tied_through(family, 4, 1)

  family.remove_person(relative(2, :father, 1))
  family.remove_person(child)
  expect family.people.map(it => it.id) == [1, 3, 4, 5]

  // Whoever gets the removed person's id next doesn't inherit their relatives.
  family.people.push(relative(2, :mother, 1))
  expect path_to(family, 3) is none
}
