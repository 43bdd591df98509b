// Everyone whom one person could have met, whatever the story.
import ./calendar { Span, span_between }
import ./handover { MemoryAge, Reading, Stay, surely_meet }
import ./life { Life }

// Years in one place, when both were old enough to remember. They're a guess if the vague dates
// could have kept the two apart. If some days hold however the dates fall, only those are given.
pub data Meeting { other: Size, place: Size?, years: Span, is_guess: Bool }

// The earliest come first.
pub fn meetings_of(person: Size, lives: [Life], memory_age: MemoryAge) -> List<Meeting> {
  stays = handover.stays_of(lives)
  var meetings = List<Meeting>()
  for own in stays.filter(stay => stay.person == person and stay.place is not none) {
    for other in stays.filter(stay => stay.person != person and stay.place == own.place) {
      possible = shared_days(own, other, :hopeful, memory_age) else continue
      meetings.push(Meeting {
        other: other.person,
        place: own.place,
        years: shared_days(own, other, :certain, memory_age) else possible,
        is_guess: not surely_meet(own, other, memory_age),
      })
    }
  }

  meetings.sorted_by(meeting => meeting.years.first)
}

fn shared_days(a: Stay, b: Stay, reading: Reading, memory_age: MemoryAge) -> Span? {
  span_between(
    max(a.first_day(reading, memory_age), b.first_day(reading, memory_age)),
    min(a.last_day(reading), b.last_day(reading)),
  )
}
