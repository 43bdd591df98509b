// Works out each person's life from what was typed about them.
import unicode
import ./calendar { Day, Span, year_length }
import ./family { Family, Person }
import ./life { Home, Life }

// Someone whose death isn't known may have lived to this age.
pub const guessed_lifetime = 100

// `lives` is in the same order as the family's people.
pub data Lives { places: List<Text>, lives: List<Life> }

pub fn Lives.of(family: Family, today: Day) -> Lives {
  places = family.places()
  keys = places.map(place => unicode.name_key(place))
  Lives { places, lives: family.people.map(person => life_of(person, family, keys, today)) }
}

pub fn Lives.find_place(self, name: Str) -> Size? {
  key = unicode.name_key(name)
  @places.find_where(place => unicode.name_key(place) == key)
}

pub fn Lives.place_name(self, place: Size?) -> Text { @places[place else return "somewhere"] }

fn life_of(person: Person, family: Family, place_keys: [Text], today: Day) -> Life {
  typed = [person.born.span()] + person.moves.map(move => move.when.span())
  dates = narrowed(typed + [death_span(person, family, typed, today)], today)
  places = [person.birthplace] + person.moves.map(move => move.place)
  homes = List.filled_by(places.size, at => Home {
    place: place_keys.find(unicode.name_key(places[at])),
    arrived: dates[at],
    left: dates[at + 1],
  })

  Life { born: dates[0], died: dates[places.size], homes }
}

fn death_span(person: Person, family: Family, earlier: [Span], today: Day) -> Span {
  match person.death {
    :living => Span.on(today)
    :on(when) => when.span()
    :unknown => {
      first = last_sign_of_life(person, family)
      oldest = person.born.span().last + guessed_lifetime * year_length
      Span { first, last: max(max(first, oldest), earlier.map(it => it.last).max() else 0) }
    }
  }
}

// A parent was still alive a year before their child was born, if no later.
fn last_sign_of_life(person: Person, family: Family) -> Day {
  children = family.people.filter(other => is_parent_of(person, other))
  children.map(child => child.born.span().first - year_length).max() else 0
}

pub fn is_parent_of(parent: Person, child: Person) -> Bool {
  (parent.tie is some(up) and up.to == child.id and up.role.bond == :parent)
    or (child.tie is some(down) and down.to == parent.id and down.role.bond == :child)
}

// The dates of a life come in order, and none is after today, so each can narrow its neighbors.
// Someone born about 1890 who moved in 1891 wasn't born in 1893.
fn narrowed(take dates: List<Span>, today: Day) -> List<Span> {
  var floor: Day = 0, ceiling = today
  for edit date in dates {
    floor = max(floor, date.first)
    date = Span { first: floor, last: max(floor, date.last) }
  }

  for at in reverse 0..dates.size {
    ceiling = min(ceiling, dates[at].last)
    dates[at].last = max(dates[at].first, ceiling)
  }

  dates
}
