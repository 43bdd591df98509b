// A family with everything worked out that the page shows about each person.
import ./calendar { Day, Span }
import ./family { Family, Person }
import ./kinship
import ./life { Life }
import ./lives { Lives }

// `index` is the person's position in the family, and `row` is their position in order of birth.
// `route` spells out a relation that has a shorter name, and is otherwise empty.
pub data Relative {
  key id: Int,
  index: Size,
  row: Size,
  name: Text,
  short_name: Text,
  relation: Text,
  route: Text,
  dates: Text,
  life: Life,
}

// `relatives` is in the family's order, so the child is first.
pub data Album { relatives: List<Relative>, lives: Lives }

pub fn Album.of(family: Family, today: Day) -> Album {
  // A chain's people are looked up here by position, to get their names and ages.
  claim result.lives == Lives.of(family, today) and result.relatives.size == family.people.size
  claim every at, relative in result.relatives {
    relative.index == at
      and relative.id == family.people[at].id
      and relative.name == family.people[at].name
      and relative.life == result.lives.lives[at]
  }

  lives = Lives.of(family, today)
  by_birth =
    List.filled_by(family.people.size, at => at).sorted_by(at => lives.lives[at].born.middle())
  var relatives = List<Relative>()
  for index, person in family.people {
    (relation, route) = relation_of(family, person)
    relatives.push(Relative {
      id: person.id,
      index,
      row: by_birth.find(index) else panic("everyone has a row"),
      name: person.name,
      short_name: short_name(family, person),
      relation,
      route,
      dates: dates_text(person),
      life: lives.lives[index],
    })
  }

  Album { relatives, lives }
}

pub fn Album.rows(self) -> List<Relative> { @relatives.sorted_by(it => it.row) }

fn relation_of(family: Family, person: Person) -> (Text, Text) {
  path = kinship.path_to(family, person.id) else return ("not linked yet", "")
  if path.is_empty() { return ("that’s you", "") }
  (relation, route) = (kinship.relation_text(path), kinship.path_text(path))
  (relation, if route == relation { "" } else { route })
}

// The first word of a name, unless that would mix two people up, or is a title such as "Aunt".
fn short_name(family: Family, person: Person) -> Text {
  first = first_word(person.name)
  is_shared = family.people.count(other => first_word(other.name) == first) > 1
  is_title = first.lower_ascii().replace(".", "") is "aunt" | "auntie" | "uncle" | "cousin"
    | "great" | "old" | "my" | "mr" | "mrs" | "miss" | "ms" | "dr"
  if is_shared or is_title { person.name } else { first }
}

fn first_word(name: Str) -> Str { name.cut(' ').0 }

fn dates_text(person: Person) -> Text {
  match person.death {
    :living => "Born {person.born}"
    :on(when) => "Born {person.born}, died {when}"
    :unknown => "Born {person.born}. Nobody knows when they died"
  }
}
