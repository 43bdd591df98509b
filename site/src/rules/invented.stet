// A made-up family to explore. Apart from the canoe race, its events really happened.
import json
import ./dates { read_date }
import ./family { Event, Family }

const file: Str = embed "invented.json"

pub const invented_family = json.try_decode<Family>(file) else panic("invented.json can't be read")

// A new family starts with these, so that there's a story to try as soon as there's a grandparent.
pub const famous_events: List<Event> = [
  known_everywhere(1, "The Moon landing", "20 July 1969"),
  known_everywhere(2, "The Berlin Wall falls", "9 November 1989"),
  known_everywhere(3, "World War II ends", "2 September 1945"),
  known_everywhere(4, "Halley’s Comet", "May 1910"),
]

fn known_everywhere(id: Int, title: Str, date: Str) -> Event {
  Event { id, title, when: read_date(date) else panic("a famous event has a bad date") }
}
