import ../helpers { today }
import ./family { Family, Person }
import ./lives { Lives }
import ./model { exactly, tales_of_both_kinds }
import ./party_model { random_saga }

fn meeting_count(first_place: Str, second_place: Str) -> Int {
  people = [
    Person { id: 1, name: "Ivy", born: :year(2010), birthplace: first_place },
    Person { id: 2, name: "Mum", born: :year(1980), birthplace: second_place },
  ]

  meetings_of(0, Lives.of(Family { people }, today).lives, 5).size
}

expect meeting_count("Tromsø", "TROMSØ") == 1
expect meeting_count("Tromsø", "Bergen") == 0
expect meeting_count("", "") == 0

test "a meeting is listed if it could have happened, and marked just when it might not have" {
  set_time_limit(120s)
  for number, tale in tales_of_both_kinds(2000) {
    (one, other) = (tale.people[0], tale.people[1])
    var expected = List<(Size, Bool)>()
    for home, place in one.towns() {
      for other_home, other_place in other.towns() {
        if other_place != place { continue }
        outcomes = other.hearings(other_home, one.bearers(exactly(0)), home)
        if outcomes.any(it => it is not none) { expected.push((place, outcomes.has(none))) }
      }
    }

    meetings = meetings_of(0, [one.life(), other.life()], model.memory_age)
    listed = meetings.map(it => (it.place else panic("a meeting has a place"), it.is_guess))
    expect (number, listed.sorted()) == (number, expected.sorted())
  }
}

test "each other guest at a get-together is listed if they could have met, and marked if in doubt" {
  set_time_limit(120s)
  var marks = Set<Bool>()
  for seed in 0..2000 {
    saga = random_saga(u64(seed))
    meetings =
      all_meetings_of(1, saga.lives(), model.memory_age).filter(it => it.gathering is not none)
    var expected = List<(Size?, Size, Bool)>()
    for at, party in saga.parties {
      for other in party.guests.filter(it => it != 1 and party.guests.has(1)) {
        chances = saga.worlds.map(world => world.chances(1, other, :party(at), 0))
        if chances.any(it => not it.is_empty()) { expected.push((at, other, chances.has([]))) }
      }
    }

    expect (seed, meetings.size) == (seed, expected.size)
    for meeting in meetings {
      expect (seed, expected.has((meeting.gathering, meeting.other, meeting.is_guess)))
        == (seed, true)
      _ = marks.add(meeting.is_guess)
    }
  }

  expect marks.size == 2
}
