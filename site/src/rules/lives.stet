// Works out each person's life from what was typed about them.
import ./calendar { Day, Span, is_real, real_day, year_length }
import ./family { Family, Person }
import ./get_togethers { Gathering, is_gathering_of, one_off_days }
import ./life { Life, are_in_order }
import ./places { Places }

part proofs/lives

// Someone whose death isn't known may have lived to this age.
pub const guessed_lifetime = 100

// `lives` and `gatherings` are in the same order as the family's people and get-togethers.
pub data Lives { places: Places, lives: List<Life>, gatherings: List<Gathering> }

pub fn Lives.of(family: Family, today: Day) -> Lives {
  claim result.lives.size == family.people.size and result.places == Places.of(family)
  claim every at, life in result.lives { is_guests_life(life, family.people[at], family, today) }
  claim every at, life in result.lives { has_homes_of(life, family.people[at], result.places) }

  // Nobody who was typed as having died is ever taken to be alive today. On any other day, and for
  // anyone else, only the dates count.
  claim every at, life in result.lives {
    if family.people[at].death == :living {
      life.gone_on is none
    } else {
      life.gone_on == today and not life.may_be_alive(today)
    }
  }

  claim result.gatherings.size == family.get_togethers.size
  claim every at, gathering in result.gatherings {
    is_gathering_of(gathering, family.get_togethers[at], family, today)
      and gathering.place == result.places.find(family.get_togethers[at].place)
  }

  claim result.has_living_guests()
  claim if is_real(today) { result.have_real_dates() }

  places = Places.of(family)
  held = family.get_togethers.map(get_together => one_off_days(get_together, family, today))
  lives = family.people.map(person => life_of(person, family, held, places, today))
  gatherings = family.get_togethers.map(get_together => {
    Gathering.of(get_together, places.find(get_together.place), family, today)
  })

  Lives { places, lives, gatherings }
}

pub spec fn Lives.has_living_guests(self) -> Bool {
  every gathering in @gatherings {
    every person, life in @lives { gathering.suits(person, life.born, life.died) }
  }
}

pub spec fn Lives.have_real_dates(self) -> Bool {
  (every life in @lives { life.has_real_dates() })
    and every gathering in @gatherings { gathering.times.have_real_ends() }
}

// It's the person's life, given the one-offs that they were at.
pub spec fn is_guests_life(life: Life, person: Person, family: Family, today: Day) -> Bool {
  opaque
  any one_offs: List<Span> {
    are_one_offs_of(one_offs, person, family, today)
      and is_life_of(life, person, one_offs, family, today)
  }
}

// These are the days of each one-off that the person was at.
pub spec fn are_one_offs_of(one_offs: [Span], person: Person, family: Family, today: Day) -> Bool {
  every days: Span {
    one_offs.has(days) == any get_together in family.get_togethers {
      get_together.guests.has(person.id) and one_off_days(get_together, family, today) == days
    }
  }
}

// `held` has the days of each get-together that's a one-off.
fn one_offs_of(person: Person, family: Family, held: [Span?]) -> List<Span> {
  proved require held.size == family.get_togethers.size
  claim every days: Span {
    result.has(days) == any at in 0..held.size {
      held[at] == days and family.get_togethers[at].guests.has(person.id)
    }
  }

  var one_offs = List<Span>()
  for at, get_together in family.get_togethers {
    if held[at] is some(days) and get_together.guests.has(person.id) { one_offs.push(days) }
  }

  one_offs
}

// The life allows all the real dates that fit what was typed, and no others unless nothing fits.
pub spec fn is_life_of(
  life: Life,
  person: Person,
  one_offs: [Span],
  family: Family,
  today: Day,
) -> Bool {
  every real: List<Day> {
    if could_be(real, person, one_offs, family, today) {
      life.allows(real) and every other: List<Day> {
        if life.allows(other) { could_be(other, person, one_offs, family, today) }
      }
    }
  }
}

// These days of birth, of each move and of death fit what was typed. A living person's last is
// today, and a guest was alive on some day of each one-off.
pub spec fn could_be(
  real: [Day],
  person: Person,
  one_offs: [Span],
  family: Family,
  today: Day,
) -> Bool {
  if real.size != person.moves.size + 2 { return false }
  died = real[real.size - 1]
  person.born.span().has(real[0])
    and (every at, move in person.moves { move.when.span().has(real[at + 1]) })
    and (every at in 1..real.size { real[at - 1] <= real[at] })
    and died <= today
    and (every days in one_offs { real[0] <= days.last and days.first <= died })
    and match person.death {
      :living => died == today
      :on(when) => when.span().has(died)
      :unknown => could_have_died(died, person, one_offs, family)
    }
}

// That's at most a year before any child's birth, and by 100 unless a move, a one-off or a child
// came later.
pub spec fn could_have_died(day: Day, person: Person, one_offs: [Span], family: Family) -> Bool {
  (every child in family.people {
    if is_parent_of(person, child) { day >= real_day(child.born.span().first - year_length) }
  })
    and (day <= real_day(person.born.span().last + guessed_lifetime * year_length)
      or (any move in person.moves { day <= move.when.span().last })
      or (any days in one_offs { day <= days.last })
      or any child in family.people {
        is_parent_of(person, child) and day <= real_day(child.born.span().first - year_length)
      })
}

// Each home is in the place that was typed for it, and is nowhere just when that was left blank.
pub spec fn has_homes_of(life: Life, person: Person, places: Places) -> Bool {
  life.homes.size == person.moves.size + 1 and every at, home in life.homes {
    name = if at == 0 { person.birthplace } else { person.moves[at - 1].place }
    home.place == places.find(name) and (home.place is none) == name.is_blank()
  }
}

// The dates can't tell this, since a vague death could have been as late as today.
pub fn Lives.is_living(self, person: Size) -> Bool {
  @lives.get(person) is some(life) and life.gone_on is none
}

pub fn Lives.place_name(self, place: Size?) -> Text {
  @places.towns[place else return "somewhere"].name
}

fn life_of(person: Person, family: Family, held: [Span?], places: Places, today: Day) -> Life {
  proved require held.size == family.get_togethers.size
    and every at, get_together in family.get_togethers {
      held[at] == one_off_days(get_together, family, today)
    }

  claim is_guests_life(result, person, family, today)
  claim if places.has_homes_of(person) { has_homes_of(result, person, places) }
  claim if is_real(today) { result.has_real_dates() }
  claim every at, get_together in family.get_togethers {
    if held[at] is some(days) and get_together.guests.has(person.id) and family.people.has(person) {
      result.born.first <= days.first and days.last <= result.died.last
    }
  }

  claim result.gone_on == if person.death == :living { none } else { some(today) }

  one_offs = one_offs_of(person, family, held)
  dates = narrowed(typed_dates(person, one_offs, family, today), today)
  names = [person.birthplace] + person.moves.map(move => move.place)
  numbers = names.map(name => places.find(name))
  life = Life.of(dates, numbers, gone_on: if person.death == :living { none } else { today })
  prove are_one_offs_of(one_offs, person, family, today)
  prove is_life_of(life, person, one_offs, family, today)
  life
}

// The birth, each move and the death, before they narrow each other.
fn typed_dates(person: Person, one_offs: [Span], family: Family, today: Day) -> List<Span> {
  claim result.size == person.moves.size + 2
  claim every real: List<Day> {
    could_be(real, person, one_offs, family, today) == fits(real, result, today)
  }

  claim if is_real(today) and have_real_ends(one_offs) { have_real_ends(result) }
  claim result[0].first == person.born.span().first
  claim result[result.size - 1].last == death_span(person, one_offs, family, today).last

  (born, died) = alive_at(one_offs, person.born.span(), death_span(person, one_offs, family, today))
  [born] + person.moves.map(move => move.when.span()) + [died]
}

// What's left of a birth and a death, for someone who was at each of these one-offs.
fn alive_at(one_offs: [Span], born: Span, died: Span) -> (Span, Span) {
  claim every day: Day {
    result.0.has(day) == (born.has(day) and every days in one_offs { day <= days.last })
      and result.1.has(day) == (died.has(day) and every days in one_offs { days.first <= day })
  }

  claim if have_real_ends(one_offs) and born.has_real_ends() and died.has_real_ends() {
    result.0.has_real_ends() and result.1.has_real_ends()
  }

  var born_by = born.last, alive_until = died.first
  for days in one_offs {
    born_by = min(born_by, days.last)
    alive_until = max(alive_until, days.first)
  }

  (Span { first: born.first, last: born_by }, Span { first: alive_until, last: died.last })
}

fn death_span(person: Person, one_offs: [Span], family: Family, today: Day) -> Span {
  claim every day: Day {
    if person.death == :unknown {
      result.has(day) == could_have_died(day, person, one_offs, family)
    }
  }

  claim if is_real(today) and have_real_ends(one_offs) { result.has_real_ends() }

  match person.death {
    :living => Span.on(today)
    :on(when) => when.span()
    :unknown => {
      first = last_sign_of_life(person, family)
      oldest = real_day(person.born.span().last + guessed_lifetime * year_length)
      last_move = person.moves.map(move => move.when.span().last).max() else 0
      last_one_off = one_offs.map(days => days.last).max() else 0
      Span { first, last: max(max(first, oldest), max(last_move, last_one_off)) }
    }
  }
}

// A parent was still alive a year before their child was born, if no later.
fn last_sign_of_life(person: Person, family: Family) -> Day {
  children = family.people.filter(other => is_parent_of(person, other))
  children.map(child => real_day(child.born.span().first - year_length)).max() else 0
}

pub fn is_parent_of(parent: Person, child: Person) -> Bool {
  (parent.tie is some(up) and up.to == child.id and up.role.bond == :parent)
    or (child.tie is some(down) and down.to == parent.id and down.role.bond == :child)
}

// The dates of a life come in order, and none is after today, so each can narrow its neighbors.
// Someone born about 1890 who moved in 1891 wasn't born in 1893.
fn narrowed(typed: [Span], today: Day) -> List<Span> {
  claim result.size == typed.size and are_in_order(result)
  claim if typed.size > 0 {
    result[0].first == typed[0].first
      and result[typed.size - 1].last >= min(typed[typed.size - 1].last, today)
  }

  claim if is_real(today) and have_real_ends(typed) { have_real_ends(result) }
  claim every real: List<Day> {
    if fits(real, typed, today) {
      every at, date in result {
        date.has(real[at])
          and typed[at].first <= date.first
          and date.last <= min(typed[at].last, today)
      }
    }
  }

  var dates = List<Span>(), floor: Day = 0, ceiling = today
  for at, date in typed {
    invariant dates.size == at and starts_are_narrowed(dates, typed, today)
    invariant floor == if at == 0 { 0 } else { dates[at - 1].first }
    invariant at == 0
      or (dates[0].first == typed[0].first and dates[at - 1].last >= typed[at - 1].last)

    floor = max(floor, date.first)
    dates.push(Span { first: floor, last: max(floor, date.last) })
  }

  for at in reverse 0..dates.size {
    invariant dates.size == typed.size and starts_are_narrowed(dates, typed, today)
    invariant if is_real(today) and have_real_ends(typed) {
      is_real(ceiling) and have_real_ends(dates)
    }

    invariant at < dates.size or ceiling == today
    invariant ceiling <= today and are_in_order(dates[at..])
    invariant every done in at..dates.size { ceiling <= dates[done].last }
    invariant every real: List<Day> {
      if fits(real, typed, today) {
        (at == 0 or real[at - 1] <= ceiling)
          and every done in at..dates.size { dates[done].last <= today }
      }
    }

    ceiling = min(ceiling, dates[at].last)
    dates[at].last = max(dates[at].first, ceiling)
  }

  dates
}
