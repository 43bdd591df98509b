import ./family { Family, Person }
import ./lives { Lives }
import ./model { exactly, tales_of_both_kinds }

fn meeting_count(first_place: Str, second_place: Str) -> Int {
  people = [
    Person { id: 1, name: "Ivy", born: :year(2010), birthplace: first_place },
    Person { id: 2, name: "Mum", born: :year(1980), birthplace: second_place },
  ]

  meetings_of(0, Lives.of(Family { people }, calendar.day_of(2027, 3, 1)).lives, 5).size
}

expect meeting_count("Tromsø", "TROMSØ") == 1
expect meeting_count("Tromsø", "Bergen") == 0
expect meeting_count("", "") == 0

test "a meeting is listed if it could have happened, and marked just when it might not have" {
  set_time_limit(120s)
  for number, tale in tales_of_both_kinds(2000) {
    (one, other) = (tale.people[0], tale.people[1])
    var expected = List<(Size, Bool)>()
    for home, place in one.towns() {
      for other_home, other_place in other.towns() {
        if other_place != place { continue }
        outcomes = other.hearings(other_home, one.bearers(exactly(0)), home)
        if outcomes.any(it => it is not none) { expected.push((place, outcomes.has(none))) }
      }
    }

    meetings = meetings_of(0, [one.life(), other.life()], model.memory_age)
    listed = meetings.map(it => (it.place else panic("a meeting has a place"), it.is_guess))
    expect (number, listed.sorted()) == (number, expected.sorted())
  }
}
