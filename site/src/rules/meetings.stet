// Everyone whom one person could have met, whatever the story.
import ./calendar { Day, Span, span_between }
import ./get_togethers { Gathering }
import ./life { Life }
import ./lives { Lives }
import ./stays {
  MemoryAge, Reading, Stay, Truth, always_meet, both_alive_until, both_old_enough, really_met,
  stays_of, sure_meetings_always_happen, surely_meet,
}

// Years in one place, when both were old enough to remember. They're a guess if the vague dates
// could have kept the two apart. If some days hold however the dates fall, only those are given.
// `day` stands for them all, and `gathering` is none if the two lived there.
pub data Meeting {
  other: Size,
  place: Size?,
  gathering: Size? = none,
  years: Span,
  day: Day,
  is_guess: Bool,
}

// Those at home and those at get-togethers, with the earliest first.
pub fn all_meetings_of(person: Size, lives: Lives, memory_age: MemoryAge) -> List<Meeting> {
  claim is_permutation(
    result,
    meetings_of(person, lives.lives, memory_age) + guests_met_by(person, lives, memory_age),
  )
  claim every at in 1..result.size { result[at - 1].years.first <= result[at].years.first }

  meetings = meetings_of(person, lives.lives, memory_age) + guests_met_by(person, lives, memory_age)
  meetings.sorted_by(meeting => meeting.years.first)
}

fn guests_met_by(person: Size, lives: Lives, memory_age: MemoryAge) -> List<Meeting> {
  // Only a birth and a death matter here, so one stay does for each person.
  people = stays_of(lives.lives).filter(stay => stay.home == 0)
  own = people.first_where(stay => stay.person == person) else return []
  var meetings = List<Meeting>()
  for at, gathering in lives.gatherings {
    for other in people {
      if meeting_at(at, gathering, own, other, memory_age) is some(meeting) {
        meetings.push(meeting)
      }
    }
  }

  meetings
}

fn meeting_at(
  at: Size,
  gathering: Gathering,
  own: Stay,
  other: Stay,
  memory_age: MemoryAge,
) -> Meeting? {
  claim (result is not none)
    == (own.person != other.person
      and gathering.guests.has(own.person)
      and gathering.guests.has(other.person)
      and any day: Day { could_talk(gathering, own, other, memory_age, day) })
  claim if result is some(meeting) {
    meeting.years.has(meeting.day)
      and could_talk(gathering, own, other, memory_age, meeting.day)
      and meeting.is_guess == not any time in gathering.times.spans {
        max(own.born.last, other.born.last) + memory_age * calendar.year_length <= time.first
          and time.last
            <= if gathering.is_one_off {
              min(own.died.last, other.died.last)
            } else {
              min(own.died.first, other.died.first)
            }
      }
  }

  if own.person == other.person
      or not gathering.guests.has(own.person)
      or not gathering.guests.has(other.person) {
    return none
  }

  possible = try gathering.times.days_within(
    both_old_enough(own, other, :hopeful, memory_age),
    both_alive_until(own, other, gathering, :hopeful),
  )

  certain = gathering.times.whole_within(
    both_old_enough(own, other, :certain, memory_age),
    both_alive_until(own, other, gathering, :certain),
  )

  years = certain else possible
  Meeting {
    other: other.person,
    place: gathering.place,
    gathering: at,
    years,
    day: gathering.times.typical_day(years),
    is_guess: certain is none,
  }
}

// It could have been held on that day, with both of them alive and old enough.
spec fn could_talk(
  gathering: Gathering,
  a: Stay,
  b: Stay,
  memory_age: MemoryAge,
  day: Day,
) -> Bool {
  gathering.times.has(day)
    and max(a.born.first, b.born.first) + memory_age * calendar.year_length
      <= day
      <= min(a.died.last, b.died.last)
}

// Those where both lived. The earliest come first.
pub fn meetings_of(person: Size, lives: [Life], memory_age: MemoryAge) -> List<Meeting> {
  spec all = stays_of(lives)
  claim every meeting in result {
    any own in all {
      any other in all {
        own.person == person and tells_of(meeting, own, other, memory_age)
      }
    }
  }

  claim every own in all {
    every other in all {
      if own.person == person and could_meet(own, other, memory_age) {
        any meeting in result { tells_of(meeting, own, other, memory_age) }
      }
    }
  }

  claim every at in 1..result.size { result[at - 1].years.first <= result[at].years.first }

  stays = stays_of(lives)
  var meetings = List<Meeting>()
  for own in stays {
    if own.person != person { continue }
    for other in stays {
      if meeting_of(own, other, memory_age) is some(meeting) { meetings.push(meeting) }
    }
  }

  meetings.sorted_by(meeting => meeting.years.first)
}

// They're different people in the same known place, and some real dates bring them together.
pub spec fn could_meet(own: Stay, other: Stay, memory_age: MemoryAge) -> Bool {
  opaque
  own.person != other.person
    and own.place is not none
    and own.place == other.place
    and any a: Truth {
      any b: Truth {
        own.allows(a) and other.allows(b) and really_met(a, b, memory_age)
      }
    }
}

// The meeting is marked just when some real dates keep the two apart, and gives just the right
// days.
pub spec fn tells_of(meeting: Meeting, own: Stay, other: Stay, memory_age: MemoryAge) -> Bool {
  opaque
  reading: Reading = if any day: Day { are_together(own, other, :certain, memory_age, day) } {
    :certain
  } else {
    :hopeful
  }

  could_meet(own, other, memory_age)
    and meeting.other == other.person
    and meeting.place == own.place
    and meeting.is_guess == not always_meet(own, other, memory_age)
    and every day: Day {
      meeting.years.has(day) == are_together(own, other, reading, memory_age, day)
    }
}

spec fn are_together(a: Stay, b: Stay, reading: Reading, memory_age: MemoryAge, day: Day) -> Bool {
  a.is_present(reading, memory_age, day) and b.is_present(reading, memory_age, day)
}

fn meeting_of(own: Stay, other: Stay, memory_age: MemoryAge) -> Meeting? {
  proved require own.is_in_order() and other.is_in_order()
  claim (result is not none) == could_meet(own, other, memory_age)
  claim if result is some(meeting) { tells_of(meeting, own, other, memory_age) }

  proof sure_meetings_always_happen(own, other, memory_age)
  prove own.allows(longest(own)) and other.allows(longest(other))
  if other.place != own.place or own.place is none or other.person == own.person { return none }
  possible = try shared_days(own, other, :hopeful, memory_age)
  certain = shared_days(own, other, :certain, memory_age)
  years = certain else possible
  Meeting {
    other: other.person,
    place: own.place,
    years,
    day: years.typical_day(),
    is_guess: not surely_meet(own, other, memory_age),
  }
}

spec fn longest(stay: Stay) -> Truth {
  Truth {
    born: stay.born.first,
    arrived: stay.arrived.first,
    left: stay.left.last,
    died: stay.died.last,
  }
}

fn shared_days(a: Stay, b: Stay, reading: Reading, memory_age: MemoryAge) -> Span? {
  span_between(
    max(a.first_day(reading, memory_age), b.first_day(reading, memory_age)),
    min(a.last_day(reading), b.last_day(reading)),
  )
}
