// A life as a row of dates, each of which is known only to lie in some span of days.
import ./calendar { Day, Span, age_on }

// `place` is a position in the family's list of places, or none if nobody knows where it was.
pub data Home { place: Size?, arrived: Span, left: Span }

// The homes are in the order that they were lived in. For someone who's living, `died` is today.
// For someone who has died, `gone_on` is today: however late their death could be, it has happened.
pub type Life {
  pub readonly born: Span,
  pub readonly died: Span,
  pub readonly homes: List<Home>,
  pub readonly gone_on: Day?,
}
  // The homes fill the life, with no gaps.
  claim @homes.size > 0 and @homes[0].arrived == @born and @homes[@homes.size - 1].left == @died
  claim every at in 1..@homes.size { @homes[at - 1].left == @homes[at].arrived }
  // No date's span starts or ends after a later one's.
  claim every later, home in @homes {
    home.arrived.leads(home.left)
      and every earlier in 0..later { @homes[earlier].left.leads(home.arrived) }
  }

// The dates are a birth, then a move to each place after the first, and then a death.
pub fn Life.of(dates: [Span], places: [Size?], gone_on: Day? = none) -> Life {
  proved require places.size > 0 and dates.size == places.size + 1 and are_in_order(dates)
  claim result.gone_on == gone_on
  claim result.homes.size == places.size and every at, home in result.homes {
    home == Home { place: places[at], arrived: dates[at], left: dates[at + 1] }
  }

  homes = List.filled_by(places.size, at => Home {
    place: places[at],
    arrived: dates[at],
    left: dates[at + 1],
  })

  Life { born: dates[0], died: dates[places.size], homes, gone_on }
}

pub spec fn are_in_order(dates: [Span]) -> Bool {
  every later, date in dates {
    every earlier in 0..later { dates[earlier].leads(date) }
  }
}

// These could be the real days of the birth, of each move and of the death.
pub spec fn Life.allows(self, real: [Day]) -> Bool {
  real.size == @homes.size + 1 and every at, home in @homes {
    home.arrived.has(real[at]) and home.left.has(real[at + 1]) and real[at] <= real[at + 1]
  }
}

// None of its spans starts or ends on an unused number, such as 30 February's.
pub spec fn Life.has_real_dates(self) -> Bool {
  every home in @homes { home.arrived.has_real_ends() and home.left.has_real_ends() }
}

// From the first day that they may have been alive to the last.
pub fn Life.extent(self) -> Span {
  Span { first: @born.first, last: max(@born.first, @died.last) }
}

pub type Presence = unborn | maybe | alive | gone

pub fn Life.presence(self, day: Day) -> Presence {
  claim (result == :alive)
    == (day != @gone_on and every birth: Day {
      every death: Day {
        if @born.has(birth) and @died.has(death) { birth <= day <= death }
      }
    })

  claim (result is :alive | :maybe)
    == (day != @gone_on and any birth: Day {
      any death: Day {
        @born.has(birth) and @died.has(death) and birth <= day <= death
      }
    })

  if day < @born.first { return :unborn }
  if day > @died.last or day == @gone_on { return :gone }
  if @born.last <= day <= @died.first { :alive } else { :maybe }
}

pub fn Life.may_be_alive(self, day: Day) -> Bool { @presence(day) is :alive | :maybe }

pub data Ages { youngest: Int, oldest: Int }

// How old someone could be on a day, supposing that they're alive then.
pub fn Life.ages(self, day: Day) -> Ages {
  require @born.first <= day

  // The range has their real age in it, and is no wider than it has to be.
  claim every birth: Day {
    if @born.has(birth) and birth <= day { result.youngest <= age_on(day, birth) <= result.oldest }
  }

  claim any birth: Day {
    @born.has(birth) and birth <= day and age_on(day, birth) == result.oldest
  }

  claim any birth: Day {
    @born.has(birth) and birth <= day and age_on(day, birth) == result.youngest
  }

  Ages { youngest: age_on(day, min(@born.last, day)), oldest: age_on(day, @born.first) }
}

pub fn Ages.text(self) -> Text {
  if @youngest == @oldest { "{@oldest}" } else { "{@youngest}–{@oldest}" }
}

// Where they could be on a day. Near a move whose date is vague, that's more than one place.
pub fn Life.places_on(self, day: Day) -> List<Size?> {
  var places = List<Size?>()
  for home in @homes {
    if home.arrived.first <= day <= home.left.last and not places.has(home.place) {
      places.push(home.place)
    }
  }

  places
}
