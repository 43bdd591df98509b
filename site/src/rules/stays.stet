// Cuts lives into stays, and says when someone was there for one, however its vague dates are read.
import ./calendar { Day, Span, year_length }
import ./get_togethers { Gathering }
import ./life { Life }
import ./local_moves { without_local_moves }

part proofs/stays

pub type MemoryAge = Int where 2 <= it <= 12

// How a vague date is read. The hopeful reading allows whatever could have happened, and the
// certain one allows only what holds whichever day the date really means.
pub type Reading = hopeful | certain

// The day to use for something that has to have happened already, such as a birth.
pub fn Reading.start(self, date: Span) -> Day {
  if self == :hopeful { date.first } else { date.last }
}

// The day to use for something that mustn't have happened yet, such as a death.
pub fn Reading.end(self, date: Span) -> Day {
  if self == :hopeful { date.last } else { date.first }
}

// One person's time in one place, however often they moved house there. `home` counts that person's
// stays from 0, and `is_last` says that they never left.
pub data Stay {
  person: Size,
  home: Size,
  is_last: Bool,
  place: Size?,
  born: Span,
  died: Span,
  arrived: Span,
  left: Span,
} where (home > 0 or arrived == born) and (not is_last or left == died)

// Whether `later` is this stay, or one that the same person had after it.
pub fn Stay.leads_to(self, later: Stay) -> Bool { later.person == @person and later.home >= @home }

pub fn Stay.old_enough_from(self, reading: Reading, memory_age: MemoryAge) -> Int {
  reading.start(@born) + memory_age * year_length
}

// The first day on which someone is both living in this place and old enough.
pub fn Stay.first_day(self, reading: Reading, memory_age: MemoryAge) -> Int {
  max(@old_enough_from(reading, memory_age), reading.start(@arrived))
}

// The first day that a step can give for hearing the story. If a stay is so short that no day of it
// is certain, that's before the person has surely come, and means that they hear when they do come.
pub fn Stay.hears_from(self, reading: Reading, memory_age: MemoryAge) -> Int {
  arrived = max(@arrived.first, min(reading.start(@arrived), @last_day(reading)))
  max(@old_enough_from(reading, memory_age), arrived)
}

pub fn Stay.last_day(self, reading: Reading) -> Day { min(reading.end(@died), reading.end(@left)) }

// Whether the person is alive, living in this place and old enough to remember.
pub fn Stay.is_present(self, reading: Reading, memory_age: MemoryAge, day: Int) -> Bool {
  @old_enough_from(reading, memory_age) <= day <= reading.end(@died)
    and reading.start(@arrived) <= day <= reading.end(@left)
}

// The first day on which two people are both old enough.
pub fn both_old_enough(a: Stay, b: Stay, reading: Reading, memory_age: MemoryAge) -> Int {
  max(a.old_enough_from(reading, memory_age), b.old_enough_from(reading, memory_age))
}

// The last day on which two guests are both alive. At a one-off they were, whichever day it was.
pub fn both_alive_until(a: Stay, b: Stay, gathering: Gathering, reading: Reading) -> Day {
  if gathering.is_one_off { return min(a.died.last, b.died.last) }
  min(reading.end(a.died), reading.end(b.died))
}

// Whether two stays share a day however the dates fall. It needn't be the same day each time.
pub fn surely_meet(a: Stay, b: Stay, memory_age: MemoryAge) -> Bool {
  a.surely_lasts_for(b, memory_age) and b.surely_lasts_for(a, memory_age)
}

// Nobody leaves before they've arrived, so a stay's own arrival doesn't come into this.
pub fn Stay.surely_lasts_for(self, other: Stay, memory_age: MemoryAge) -> Bool {
  max(@old_enough_from(:certain, memory_age), other.first_day(:certain, memory_age))
    <= @last_day(:certain)
}

pub fn stays_of(lives: [Life]) -> List<Stay> {
  claim are_stays_of(result, lives.map(without_local_moves)) and are_whole_lives(result)
  claim if every life in lives { life.has_real_dates() } {
    every stay in result { stay.has_real_end() }
  }

  // A stay never ends with a move to the same place.
  claim every stay in result {
    every next in result {
      if stay.leads_to(next) and next.home == stay.home + 1 {
        stay.place is none or stay.place != next.place
      }
    }
  }

  joined = lives.map(without_local_moves)
  var stays = List<Stay>()
  for person, life in joined {
    for home in 0..life.homes.size { stays.push(stay_at(joined, person, home)) }
  }

  stays
}

fn stay_at(lives: [Life], person: Size, home: Size) -> Stay {
  require person < lives.size and home < lives[person].homes.size
  claim never panics

  (life, there) = (lives[person], lives[person].homes[home])
  Stay {
    person,
    home,
    is_last: home + 1 == life.homes.size,
    place: there.place,
    born: life.born,
    died: life.died,
    arrived: there.arrived,
    left: there.left,
  }
}

// There's a stay for each home of each life, and no other.
pub spec fn are_stays_of(stays: [Stay], lives: [Life]) -> Bool {
  (every stay in stays {
    stay.person < lives.size
      and stay.home < lives[stay.person].homes.size
      and stay == stay_at(lives, stay.person, stay.home)
  })
    and every person in 0..lives.size {
      every home in 0..lives[person].homes.size { stays.has(stay_at(lives, person, home)) }
    }
}

// Each person's stays run from their birth to their death, one after another.
pub spec fn are_whole_lives(stays: [Stay]) -> Bool {
  every stay in stays {
    stay.is_in_order()
      and (stay.home > 0 or stay.arrived == stay.born)
      and stay.is_last == not any later in stays { stay.leads_to(later) and later.home > stay.home }
      and every later in stays {
        if stay.leads_to(later) { stay.agrees_with(later) }
      }
  }
}

pub spec fn Stay.agrees_with(self, later: Stay) -> Bool {
  if later.home == @home { return later == self }
  later.born == @born
    and later.died == @died
    and @left.leads(later.arrived)
    and (later.home > @home + 1 or later.arrived == @left)
}

// No date's span starts or ends after the next one's, as is so once a life's dates are narrowed.
pub spec fn Stay.is_in_order(self) -> Bool {
  @born.first <= @arrived.first <= @left.first <= @died.first
    and @born.last <= @arrived.last <= @left.last <= @died.last
}

pub spec fn Stay.has_real_end(self) -> Bool { @left.has_real_ends() and @died.has_real_ends() }
