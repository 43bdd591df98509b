import ./family { Family, Person }
import ./lives { Lives }

fn meeting_count(first_place: Str, second_place: Str) -> Int {
  people = [
    Person { id: 1, name: "Ivy", born: :year(2010), birthplace: first_place },
    Person { id: 2, name: "Mum", born: :year(1980), birthplace: second_place },
  ]

  meetings_of(0, Lives.of(Family { people }, calendar.day_of(2027, 3, 1)).lives, 5).size
}

expect meeting_count("Tromsø", "TROMSØ") == 1
expect meeting_count("Tromsø", "Bergen") == 0
expect meeting_count("", "") == 0
