// Everyone whom one person could have met, whatever the story.
import ./calendar { Day, Span, span_between }
import ./handover { MemoryAge, Reading, Stay, Truth, always_meet, really_met, surely_meet }
import ./life { Life }

// Years in one place, when both were old enough to remember. They're a guess if the vague dates
// could have kept the two apart. If some days hold however the dates fall, only those are given.
pub data Meeting { other: Size, place: Size?, years: Span, is_guess: Bool }

// The earliest come first.
pub fn meetings_of(person: Size, lives: [Life], memory_age: MemoryAge) -> List<Meeting> {
  spec all = handover.stays_of(lives)
  claim every meeting in result {
    any own in all {
      any other in all {
        own.person == person and tells_of(meeting, own, other, memory_age)
      }
    }
  }

  claim every own in all {
    every other in all {
      if own.person == person and could_meet(own, other, memory_age) {
        any meeting in result { tells_of(meeting, own, other, memory_age) }
      }
    }
  }

  claim every at in 1..result.size { result[at - 1].years.first <= result[at].years.first }

  stays = handover.stays_of(lives)
  var meetings = List<Meeting>()
  for own in stays {
    if own.person != person { continue }
    for other in stays {
      if meeting_of(own, other, memory_age) is some(meeting) { meetings.push(meeting) }
    }
  }

  meetings.sorted_by(meeting => meeting.years.first)
}

// They're different people in the same known place, and some real dates bring them together.
pub spec fn could_meet(own: Stay, other: Stay, memory_age: MemoryAge) -> Bool {
  opaque
  own.person != other.person
    and own.place is not none
    and own.place == other.place
    and any a: Truth {
      any b: Truth {
        own.allows(a) and other.allows(b) and really_met(a, b, memory_age)
      }
    }
}

// The meeting is marked just when some real dates keep the two apart, and gives just the right
// days.
pub spec fn tells_of(meeting: Meeting, own: Stay, other: Stay, memory_age: MemoryAge) -> Bool {
  opaque
  reading: Reading = if any day: Day { are_together(own, other, :certain, memory_age, day) } {
    :certain
  } else {
    :hopeful
  }

  could_meet(own, other, memory_age)
    and meeting.other == other.person
    and meeting.place == own.place
    and meeting.is_guess == not always_meet(own, other, memory_age)
    and every day: Day {
      meeting.years.has(day) == are_together(own, other, reading, memory_age, day)
    }
}

spec fn are_together(a: Stay, b: Stay, reading: Reading, memory_age: MemoryAge, day: Day) -> Bool {
  a.is_present(reading, memory_age, day) and b.is_present(reading, memory_age, day)
}

fn meeting_of(own: Stay, other: Stay, memory_age: MemoryAge) -> Meeting? {
  proved require own.is_in_order() and other.is_in_order()
  claim (result is not none) == could_meet(own, other, memory_age)
  claim if result is some(meeting) { tells_of(meeting, own, other, memory_age) }

  proof handover.sure_meetings_always_happen(own, other, memory_age)
  prove own.allows(longest(own)) and other.allows(longest(other))
  if other.place != own.place or own.place is none or other.person == own.person { return none }
  possible = try shared_days(own, other, :hopeful, memory_age)
  certain = shared_days(own, other, :certain, memory_age)
  Meeting {
    other: other.person,
    place: own.place,
    years: certain else possible,
    is_guess: not surely_meet(own, other, memory_age),
  }
}

spec fn longest(stay: Stay) -> Truth {
  Truth {
    born: stay.born.first,
    arrived: stay.arrived.first,
    left: stay.left.last,
    died: stay.died.last,
  }
}

fn shared_days(a: Stay, b: Stay, reading: Reading, memory_age: MemoryAge) -> Span? {
  span_between(
    max(a.first_day(reading, memory_age), b.first_day(reading, memory_age)),
    min(a.last_day(reading), b.last_day(reading)),
  )
}
