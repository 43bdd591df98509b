// When a get-together could have been held, going by what was typed.
import ./calendar { Day, Span, day_of, is_real, span_between, year_of }
import ./dates { Exact, When, Year }
import ./family { Family, GetTogether, Person }
import ./times { Times, are_apart }

// What's worked out from a `GetTogether`, as a `Life` is from a `Person`. Its guests and its place
// are positions in the family's lists.
pub data Gathering { name: Text, place: Size?, guests: Set<Size>, times: Times, is_one_off: Bool }

// If it's a one-off and that person is a guest, they could have been alive on any of its days.
pub spec fn Gathering.suits(self, person: Size, born: Span, died: Span) -> Bool {
  if @is_one_off and @guests.has(person) {
    every time in @times.spans { born.first <= time.first and time.last <= died.last }
  }
}

pub fn Gathering.of(
  get_together: GetTogether,
  place: Size?,
  family: Family,
  today: Day,
) -> Gathering {
  claim is_gathering_of(result, get_together, family, today) and result.place == place
  claim if is_real(today) { result.times.have_real_ends() }

  var guests = Set<Size>()
  for at, person in family.people {
    if get_together.guests.has(person.id) { _ = guests.add(at) }
  }

  times = if get_together.repeat != :once {
    yearly_times(get_together, today)
  } else if one_off_days(get_together, family, today) is some(days) {
    Times.of([days])
  } else {
    Times.of([])
  }

  Gathering {
    name: get_together.name,
    place,
    guests,
    times,
    is_one_off: get_together.repeat == :once,
  }
}

// It has just the guests who were listed, and just the times that were typed.
pub spec fn is_gathering_of(
  gathering: Gathering,
  get_together: GetTogether,
  family: Family,
  today: Day,
) -> Bool {
  gathering.is_one_off == (get_together.repeat == :once)
    and (every at: Size {
      gathering.guests.has(at)
        == (at < family.people.size and get_together.guests.has(family.people[at].id))
    })
    and every span: Span {
      gathering.times.spans.has(span)
        == if get_together.repeat == :once {
          one_off_days(get_together, family, today) == span
        } else {
          any year: Year { time_in(year, get_together, today) == span }
        }
    }
}

fn yearly_times(get_together: GetTogether, today: Day) -> Times {
  claim every span: Span {
    result.spans.has(span) == any year: Year { time_in(year, get_together, today) == span }
  }

  claim if is_real(today) { result.have_real_ends() }

  var spans = List<Span>()
  for year in first_year(get_together.when)..min(year_of(today), 9999) + 1 {
    invariant are_apart(spans) and every span in spans {
      1000 <= year_of(span.last) < year and time_in(year_of(span.last), get_together, today) == span
    }

    invariant every done: Year {
      if done < year and time_in(done, get_together, today) is some(span) { spans.has(span) }
    }

    if time_in(year, get_together, today) is some(span) { spans.push(span) }
  }

  Times.of(spans)
}

// The days on which a yearly one could have been held in that year, if it counts there.
fn time_in(year: Year, get_together: GetTogether, today: Day) -> Span? {
  claim if result is some(span) {
    year_of(span.first) == year
      and year_of(span.last) == year
      and span.last <= today
      and year >= first_year(get_together.when)
      and (if get_together.repeat is :until(last) { year <= last })
      and if is_real(today) { span.has_real_ends() }
  }

  if year < first_year(get_together.when) or (get_together.repeat is :until(last) and year > last) {
    return none
  }

  date = date_in(year, get_together.when)
  if year == first_year(get_together.when) {
    return span_between(date.first, min(date.last, today))
  }

  if date.last <= today { date } else { none }
}

fn first_year(when: When) -> Year {
  match when {
    :about(year) | :year(year) | :month(year, _) | :day(Exact { year, .. }) => year
  }
}

// The same day or month in another year. As with a birthday, a missing 29 February is 1 March.
fn date_in(year: Year, when: When) -> Span {
  match when {
    :about(_) | :year(_) => When.year(year).span()
    :month(_, month) => When.month(year, month).span()
    :day(Exact { month, day, .. }) => {
      number = day_of(year, month, day)
      Span.on(if calendar.real_day(number) == number { number } else { day_of(year, 3, 1) })
    }
  }
}

pub fn guests_of(get_together: GetTogether, family: Family) -> List<Person> {
  family.people.filter(person => get_together.guests.has(person.id))
}

// The days of its date that suit every guest. It's none for a yearly one, or if no day does.
pub fn one_off_days(get_together: GetTogether, family: Family, today: Day) -> Span? {
  claim every day: Day {
    (result is some(days) and days.has(day))
      == (get_together.repeat == :once
        and get_together.when.span().has(day)
        and day <= today
        and every person in family.people {
          if get_together.guests.has(person.id) { could_come(person, day) }
        })
  }

  claim if result is some(days) {
    days.last <= today
      and (if is_real(today) { days.has_real_ends() })
      and every person in family.people {
        if get_together.guests.has(person.id) {
          could_come(person, days.first) and could_come(person, days.last)
        }
      }
  }

  if get_together.repeat != :once { return none }
  var first = get_together.when.span().first, last = min(get_together.when.span().last, today)
  for person in family.people {
    if not get_together.guests.has(person.id) { continue }
    first = max(first, person.born.span().first)
    if person.death is :on(when) { last = min(last, when.span().last) }
  }

  span_between(first, last)
}

// An unknown death rules out no day, since it's the get-together that bounds the death.
spec fn could_come(person: Person, day: Day) -> Bool {
  person.born.span().first <= day and if person.death is :on(when) { day <= when.span().last }
}
