import ../helpers { today }
import ./family { Family, Person }
import ./story { Story, likely_days }

// Saved text isn't held to the forms' rules, since the clock may have been put back.
test "any family and event can be put into words" (people: List<Person>, event: Event) {
  family = Family { people, events: [event] }
  album = Album.of(family, today)
  match Story.of(event, album.lives, 5, today) {
    :untold(dead_end) => expect not dead_end_text(album, dead_end, event, 5).is_empty()
    :told(chain, _) => {
      days = likely_days(chain)
      expect witness_text(chain, event).starts_with("Could have")
      for at, link in chain.links {
        expect handover_text(album, link, days[at + 1]).starts_with("In ")
      }
    }
  }
}

test "people are called by their first names, unless that would be confusing" {
  people = ["Ivy Lund", "Ann Berg", "Ann Lund", "Aunt Jo", "Mum"]
  family = Family {
    people: List.filled_by(people.size, id => Person { id, name: people[id], born: :year(1990) }),
  }

  expect doubts_text(Album.of(family, today), [
    :old_enough(0), :arrived(1), :still_alive(3), :had_heard(4),
  ])
    == "Only if you were already old enough, and Ann Berg had already arrived, and Aunt Jo was still alive, and Mum had heard in time."
}
