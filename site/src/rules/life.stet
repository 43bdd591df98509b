// A life as a row of dates, each of which is known only to lie in some span of days.
import ./calendar { Day, Span, age_on }

// `place` is a position in the family's list of places, or none if nobody knows where it was.
pub data Home { place: Size?, arrived: Span, left: Span }

// The homes are in the order that they were lived in. For someone who's living, `died` is today.
pub data Life { born: Span, died: Span, homes: List<Home> }

// From the first day that they may have been alive to the last.
pub fn Life.extent(self) -> Span {
  Span { first: @born.first, last: max(@born.first, @died.last) }
}

pub type Presence = unborn | maybe | alive | gone

pub fn Life.presence(self, day: Day) -> Presence {
  claim (result == :alive) == every birth: Day {
    every death: Day {
      if @born.has(birth) and @died.has(death) { birth <= day <= death }
    }
  }

  claim (result is :alive | :maybe) == any birth: Day {
    any death: Day {
      @born.has(birth) and @died.has(death) and birth <= day <= death
    }
  }

  if day < @born.first { return :unborn }
  if day > @died.last { return :gone }
  if @born.last <= day <= @died.first { :alive } else { :maybe }
}

pub fn Life.may_be_alive(self, day: Day) -> Bool { @presence(day) is :alive | :maybe }

pub data Ages { youngest: Int, oldest: Int }

// How old someone could be on a day, supposing that they're alive then.
pub fn Life.ages(self, day: Day) -> Ages {
  require @born.first <= day

  // The range has their real age in it, and is no wider than it has to be.
  claim every birth: Day {
    if @born.has(birth) and birth <= day { result.youngest <= age_on(day, birth) <= result.oldest }
  }

  claim any birth: Day {
    @born.has(birth) and birth <= day and age_on(day, birth) == result.oldest
  }

  claim any birth: Day {
    @born.has(birth) and birth <= day and age_on(day, birth) == result.youngest
  }

  Ages { youngest: age_on(day, min(@born.last, day)), oldest: age_on(day, @born.first) }
}

pub fn Ages.text(self) -> Text {
  if @youngest == @oldest { "{@oldest}" } else { "{@youngest}–{@oldest}" }
}

// Where they could be on a day. Near a move whose date is vague, that's more than one place.
pub fn Life.places_on(self, day: Day) -> List<Size?> {
  var places = List<Size?>()
  for home in @homes {
    if home.arrived.first <= day <= home.left.last and not places.has(home.place) {
      places.push(home.place)
    }
  }

  places
}
