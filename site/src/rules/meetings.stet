// Everyone whom one person could have met, whatever the story.
import ./calendar { Span, span_between }
import ./handover { MemoryAge, Reading, Stay }
import ./life { Life }

// Years in one place, when both were old enough to remember. They're a guess unless some of them
// hold however the vague dates fall, and then only those are given.
pub data Meeting { other: Size, place: Size?, years: Span, is_guess: Bool }

// The earliest come first.
pub fn meetings_of(person: Size, lives: [Life], memory_age: MemoryAge) -> List<Meeting> {
  stays = handover.stays_of(lives)
  var meetings = List<Meeting>()
  for own in stays.filter(stay => stay.person == person and stay.place is not none) {
    for other in stays.filter(stay => stay.person != person and stay.place == own.place) {
      possible = shared_days(own, other, :hopeful, memory_age) else continue
      sure = shared_days(own, other, :certain, memory_age)
      meetings.push(Meeting {
        other: other.person,
        place: own.place,
        years: sure else possible,
        is_guess: sure is none,
      })
    }
  }

  meetings.sorted_by(meeting => meeting.years.first)
}

fn shared_days(a: Stay, b: Stay, reading: Reading, memory_age: MemoryAge) -> Span? {
  span_between(
    max(a.first_day(reading, memory_age), b.first_day(reading, memory_age)),
    min(a.last_day(reading), b.last_day(reading)),
  )
}
