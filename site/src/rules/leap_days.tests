// Families whose dates all crowd round the end of February, where days have unused numbers.
import random
import time
import ../helpers { today }
import ./calendar { Day, day_of, month_length, month_of, year_of }
import ./dates { When }
import ./family { Death, Event, Family, Move, Person, Tie }
import ./stays { MemoryAge }
import ./lives { Lives }
import ./meetings { meetings_of }
import ./story { Story, likely_days }

fn draw_date(edit rng: random.Rng, year: Int) -> When {
  day = ["28 February", "29 February", "29 February", "1 March", "2 March", "February"][rng.below(
    6
  )]
  dates.read_date("{day} {year}") else :month(year, 2)
}

// Gran's death is typed, or is bounded by her 100th birthday or her son's birth. The year 1700 had
// no leap day.
fn draw_family(edit rng: random.Rng, memory_age: MemoryAge) -> Family {
  born = 1700 - memory_age - rng.below(2)
  child = Person { id: 0, name: "Ivy", born: draw_date(edit rng, born), birthplace: "Leeds" }
  (year, gran_born) = (born + memory_age, [1600, 1640][rng.below(2)])
  death: Death = if rng.below(2) == 0 { :unknown } else { :on(draw_date(edit rng, year)) }
  var gran = Person { ..child, id: 1, born: draw_date(edit rng, gran_born), death }
  if rng.below(3) == 0 {
    gran.moves.push(Move { place: "Hull", when: draw_date(edit rng, year) })
  }

  son_born = draw_date(edit rng, [1660, year + 1][rng.below(2)])
  son = Person { id: 2, name: "Cy", born: son_born, tie: Tie { role: :son, to: 1 } }
  when: When = :year([gran_born + memory_age, 1670, year][rng.below(3)])
  Family {
    people: [child, gran, son],
    events: [Event { id: 1, title: "Fair", when, place: "Leeds" }],
  }
}

fn is_on_the_calendar(day: Day) -> Bool {
  time.Date.of(year_of(day), month_of(day), day % month_length + 1) is not none
}

test "each day that's picked is a real one, on which it could have happened" {
  var rng = random.new(1), one_day_count = 0
  for number in 0..5000 {
    memory_age: MemoryAge = 2 + rng.below(11)
    family = draw_family(edit rng, memory_age)
    lives = Lives.of(family, today)
    var picks = meetings_of(0, lives.lives, memory_age).map(it => (it.day, it.years))
    if Story.of(family.events[0], lives, memory_age, today) is :told(chain, _) {
      spans = [chain.seen] + chain.links.map(link => link.years())
      for at, day in likely_days(chain) { picks.push((day, spans[at])) }
    }

    for (day, days) in picks {
      expect (number, is_on_the_calendar(day) and days.has(day)) == (number, true)
      if not is_on_the_calendar(days.first) and day == days.last { one_day_count += 1 }
    }
  }

  expect one_day_count > 100
}
