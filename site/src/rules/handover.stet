// The rules of passing a story on. Nothing here searches: these only say whether a chain is fair.
import ./calendar { Day, Span, is_real, year_length }
import ./get_togethers { Gathering }
import ./life { Life }
import ./towns { by_town }

part proofs/handover

pub type MemoryAge = Int where 2 <= it <= 12

// How a vague date is read. The hopeful reading allows whatever could have happened, and the
// certain one allows only what holds whichever day the date really means.
pub type Reading = hopeful | certain

// The day to use for something that has to have happened already, such as a birth.
pub fn Reading.start(self, date: Span) -> Day {
  if self == :hopeful { date.first } else { date.last }
}

// The day to use for something that mustn't have happened yet, such as a death.
pub fn Reading.end(self, date: Span) -> Day {
  if self == :hopeful { date.last } else { date.first }
}

// One person's time in one place, however often they moved house there. `home` counts that person's
// stays from 0, and `is_last` says that they never left.
pub data Stay {
  person: Size,
  home: Size,
  is_last: Bool,
  place: Size?,
  born: Span,
  died: Span,
  arrived: Span,
  left: Span,
} where (home > 0 or arrived == born) and (not is_last or left == died)

// Whether `later` is this stay, or one that the same person had after it.
pub fn Stay.leads_to(self, later: Stay) -> Bool { later.person == @person and later.home >= @home }

pub fn Stay.old_enough_from(self, reading: Reading, memory_age: MemoryAge) -> Int {
  reading.start(@born) + memory_age * year_length
}

// The first day on which someone is both living in this place and old enough.
pub fn Stay.first_day(self, reading: Reading, memory_age: MemoryAge) -> Int {
  max(@old_enough_from(reading, memory_age), reading.start(@arrived))
}

// The first day that a step can give for hearing the story. If a stay is so short that no day of it
// is certain, that's before the person has surely come, and means that they hear when they do come.
pub fn Stay.hears_from(self, reading: Reading, memory_age: MemoryAge) -> Int {
  arrived = max(@arrived.first, min(reading.start(@arrived), @last_day(reading)))
  max(@old_enough_from(reading, memory_age), arrived)
}

pub fn Stay.last_day(self, reading: Reading) -> Day { min(reading.end(@died), reading.end(@left)) }

// Whether the person is alive, living in this place and old enough to remember.
pub fn Stay.is_present(self, reading: Reading, memory_age: MemoryAge, day: Int) -> Bool {
  @old_enough_from(reading, memory_age) <= day <= reading.end(@died)
    and reading.start(@arrived) <= day <= reading.end(@left)
}

// The first day on which two people are both old enough.
pub fn both_old_enough(a: Stay, b: Stay, reading: Reading, memory_age: MemoryAge) -> Int {
  max(a.old_enough_from(reading, memory_age), b.old_enough_from(reading, memory_age))
}

// The last day on which two guests are both alive. At a one-off they were, whichever day it was.
pub fn both_alive_until(a: Stay, b: Stay, gathering: Gathering, reading: Reading) -> Day {
  if gathering.is_one_off { return min(a.died.last, b.died.last) }
  min(reading.end(a.died), reading.end(b.died))
}

// Whether two stays share a day however the dates fall. It needn't be the same day each time.
pub fn surely_meet(a: Stay, b: Stay, memory_age: MemoryAge) -> Bool {
  a.surely_lasts_for(b, memory_age) and b.surely_lasts_for(a, memory_age)
}

// Nobody leaves before they've arrived, so a stay's own arrival doesn't come into this.
pub fn Stay.surely_lasts_for(self, other: Stay, memory_age: MemoryAge) -> Bool {
  max(@old_enough_from(:certain, memory_age), other.first_day(:certain, memory_age))
    <= @last_day(:certain)
}

pub fn stays_of(lives: [Life]) -> List<Stay> {
  claim are_stays_of(result, lives.map(by_town)) and are_whole_lives(result)
  claim if every life in lives { life.has_real_dates() } {
    every stay in result { stay.has_real_end() }
  }

  // A stay never ends with a move to the same place.
  claim every stay in result {
    every next in result {
      if stay.leads_to(next) and next.home == stay.home + 1 {
        stay.place is none or stay.place != next.place
      }
    }
  }

  joined = lives.map(by_town)
  var stays = List<Stay>()
  for person, life in joined {
    for home in 0..life.homes.size { stays.push(stay_at(joined, person, home)) }
  }

  stays
}

fn stay_at(lives: [Life], person: Size, home: Size) -> Stay {
  require person < lives.size and home < lives[person].homes.size
  claim never panics

  (life, there) = (lives[person], lives[person].homes[home])
  Stay {
    person,
    home,
    is_last: home + 1 == life.homes.size,
    place: there.place,
    born: life.born,
    died: life.died,
    arrived: there.arrived,
    left: there.left,
  }
}

// There's a stay for each home of each life, and no other.
pub spec fn are_stays_of(stays: [Stay], lives: [Life]) -> Bool {
  (every stay in stays {
    stay.person < lives.size
      and stay.home < lives[stay.person].homes.size
      and stay == stay_at(lives, stay.person, stay.home)
  })
    and every person in 0..lives.size {
      every home in 0..lives[person].homes.size { stays.has(stay_at(lives, person, home)) }
    }
}

// Each person's stays run from their birth to their death, one after another.
pub spec fn are_whole_lives(stays: [Stay]) -> Bool {
  every stay in stays {
    stay.is_in_order()
      and (stay.home > 0 or stay.arrived == stay.born)
      and stay.is_last == not any later in stays { stay.leads_to(later) and later.home > stay.home }
      and every later in stays {
        if stay.leads_to(later) { stay.agrees_with(later) }
      }
  }
}

pub spec fn Stay.agrees_with(self, later: Stay) -> Bool {
  if later.home == @home { return later == self }
  later.born == @born
    and later.died == @died
    and @left.leads(later.arrived)
    and (later.home > @home + 1 or later.arrived == @left)
}

// News with no place was known everywhere.
pub data News { when: Span, place: Size? }

pub data Puzzle {
  stays: List<Stay>,
  news: News,
  listener: Size,
  memory_age: MemoryAge,
  reading: Reading,
  gatherings: List<Gathering> = [],
}

pub fn Puzzle.read_as(self, reading: Reading) -> Puzzle { Puzzle { ..self, reading } }
pub fn Puzzle.told_to(self, listener: Size) -> Puzzle { Puzzle { ..self, listener } }

// The event, every stay and every get-together end on real days, however they're read.
pub spec fn Puzzle.has_real_dates(self) -> Bool {
  is_real(@news.when.last)
    and (every stay in @stays { stay.has_real_end() })
    and every gathering in @gatherings { gathering.times.have_real_ends() }
}

// Its people lived whole lives, and it has no get-togethers.
pub spec fn Puzzle.has_only_homes(self) -> Bool {
  are_whole_lives(@stays) and @gatherings.is_empty()
}

// No one-off could have been before a guest's birth, or after their death, however those fall.
pub spec fn Puzzle.has_living_guests(self) -> Bool {
  every gathering in @gatherings {
    every stay in @stays { gathering.suits(stay.person, stay.born, stay.died) }
  }
}

pub spec fn Stay.has_real_end(self) -> Bool { @left.has_real_ends() and @died.has_real_ends() }

// All the stays of the person who had this one.
pub fn Puzzle.stays_like(self, stay: Size) -> List<Size> {
  claim every at: Size {
    result.has(at) == (at < @stays.size and @stays.get(stay)?.person == @stays[at].person)
  }

  all = List.filled_by(@stays.size, at => Size(at))
  all.filter(at => @stays.get(stay)?.person == @stays[at].person)
}

// One of the times that a get-together was held. Both are positions in their lists.
pub data Occasion { gathering: Size, time: Size }

// Someone comes to know the story on `day`, during the stay `heard_in`, from a teller who is in the
// stay `told_in`. A chain's first step is the witness's, and its `told_in` means nothing. With
// the certain reading, they know it by `day` or else on arriving, however the dates fall.
//
// At a get-together, it doesn't matter where anyone lives. So `told_in` is where the teller heard
// it, and `heard_in` is the listener's first stay, from which the story can go on in any of them.
pub data Step { told_in: Size, heard_in: Size, day: Int, occasion: Occasion? = none }

pub fn Puzzle.is_old_enough(self, stay: Stay, day: Int) -> Bool {
  day >= stay.old_enough_from(@reading, @memory_age)
}

pub fn Puzzle.is_present(self, stay: Stay, day: Int) -> Bool {
  stay.is_present(@reading, @memory_age, day)
}

fn Puzzle.can_hear(self, stay: Stay, day: Int) -> Bool {
  stay.hears_from(@reading, @memory_age) <= day <= stay.last_day(@reading)
}

// Someone whose stay has no certain day has still told the story by the last day they could come.
// And whoever heard it at a one-off was alive then, however vague their death is.
fn Puzzle.can_tell(self, stay: Stay, day: Int) -> Bool {
  first = stay.first_day(@reading, @memory_age)
  @is_present(stay, day)
    or ((day == first or (day > first and stay.is_last and @has_one_off_from(stay.person, day)))
      and day <= stay.last_day(:hopeful))
}

// Whether this person was at a one-off that could have been on that day, or later.
fn Puzzle.has_one_off_from(self, person: Size, day: Int) -> Bool {
  @gatherings.any(
    it => it.is_one_off and it.guests.has(person) and it.times.spans.any(time => day <= time.last)
  )
}

// A witness was there, and old enough, by the time that it happened, and is still there after it.
// News that was known everywhere needs no home, so a first stay can stand for the whole life.
pub fn Puzzle.is_witness(self, step: Step) -> Bool {
  stay = @stays.get(step.heard_in) else return false
  happened = @reading.end(@news.when)
  was_there = stay.place == @news.place and @reading.start(stay.arrived) <= happened
  is_anywhere = @news.place is none and stay.home == 0 and @is_old_enough(stay, step.day)
  step.occasion is none
    and (@news.place is none or was_there)
    and @is_old_enough(stay, happened)
    and step.day >= @reading.start(@news.when)
    and (@can_hear(stay, step.day) or (is_anywhere and step.day <= @reading.end(stay.died)))
}

// Whether the person who heard in `before` can tell the story in `step`.
pub fn Puzzle.is_handover(self, before: Step, step: Step) -> Bool {
  heard = @stays.get(before.heard_in) else return false
  teller = @stays.get(step.told_in) else return false
  listener = @stays.get(step.heard_in) else return false
  if step.occasion is some(occasion) {
    return step.told_in == before.heard_in
      and listener.home == 0
      and @is_told_at(
        occasion,
        teller,
        listener,
        @ready_from(before.day, teller, listener),
        step.day,
      )
  }

  // In the year of a move a person could be in either home, but a story can't go back to the old
  // one.
  teller.person == heard.person
    and teller.home >= heard.home
    and step.day >= before.day
    and teller.place is not none
    and teller.place == listener.place
    and @can_tell(teller, step.day)
    and @can_hear(listener, step.day)
    and (@reading == :hopeful
      or (surely_meet(teller, listener, @memory_age)
        and (teller.is_last or before.day <= teller.last_day(:certain))))
}

// The first day on which one guest has the story, having `heard` it in that stay, and both are old
// enough.
pub fn Puzzle.ready_from(self, heard: Int, teller: Stay, listener: Stay) -> Int {
  max(
    max(heard, teller.first_day(@reading, @memory_age)),
    listener.old_enough_from(@reading, @memory_age),
  )
}

// To be certain, it has to work on whichever day that time was, and is then known by the last.
fn Puzzle.is_told_at(
  self,
  occasion: Occasion,
  teller: Stay,
  listener: Stay,
  ready: Int,
  day: Int,
) -> Bool {
  gathering = @gatherings.get(occasion.gathering) else return false
  time = gathering.times.spans.get(occasion.time) else return false
  gathering.guests.has(teller.person)
    and gathering.guests.has(listener.person)
    and time.has(day)
    and day <= both_alive_until(teller, listener, gathering, @reading)
    and if @reading == :hopeful { ready <= day } else { ready <= time.first and day == time.last }
}

// A trail starts with a witness, and goes on by handovers.
pub fn Puzzle.is_trail(self, steps: [Step]) -> Bool {
  claim result
    == (steps.size > 0
      and @is_witness(steps[0])
      and every at in 1..steps.size { @is_handover(steps[at - 1], steps[at]) })

  if steps.is_empty() or not @is_witness(steps[0]) { return false }
  for at in 1..steps.size {
    if not @is_handover(steps[at - 1], steps[at]) { return false }
  }

  true
}

pub fn Puzzle.hearer(self, step: Step) -> Size? { @stays.get(step.heard_in)?.person }

// Two steps need the same time of a get-together to have been on different days.
pub fn Step.clashes_with(self, other: Step) -> Bool {
  @occasion is not none and @occasion == other.occasion and @day != other.day
}

pub spec fn have_no_clash(steps: [Step]) -> Bool {
  every later in 0..steps.size {
    every earlier in 0..later { not steps[earlier].clashes_with(steps[later]) }
  }
}

// A chain is a trail that ends with the listener, and has nobody in it twice and no clash.
pub spec fn Puzzle.is_chain(self, steps: [Step]) -> Bool {
  @is_loose_chain(steps) and have_no_clash(steps)
}

pub spec fn Puzzle.is_loose_chain(self, steps: [Step]) -> Bool {
  @is_trail(steps)
    and @hearer(steps[steps.size - 1]) == some(@listener)
    and every later in 0..steps.size {
      every earlier in 0..later { @hearer(steps[earlier]) != @hearer(steps[later]) }
    }
}

// Two steps that clash, if any do.
pub fn find_clash(steps: [Step]) -> (Step, Step)? {
  claim if result is some((one, other)) {
    steps.has(one) and steps.has(other) and one.clashes_with(other)
  } else {
    have_no_clash(steps)
  }

  for later in 0..steps.size {
    for earlier in 0..later {
      if steps[earlier].clashes_with(steps[later]) { return (steps[earlier], steps[later]) }
    }
  }

  none
}

// The real dates of a stay, which the family knows only roughly.
pub data Truth { born: Day, died: Day, arrived: Day, left: Day }

// Whatever the real dates are, the certain reading never puts someone where they weren't, and the
// hopeful one never misses someone who was there.
pub proof fn readings_surround_the_truth(puzzle: Puzzle, stay: Stay, truth: Truth, day: Day) {
  require stay.born.has(truth.born) and stay.died.has(truth.died)
  require stay.arrived.has(truth.arrived) and stay.left.has(truth.left)

  spec was_there = truth.born <= day <= truth.died
    and truth.arrived <= day <= truth.left
    and calendar.age_on(day, truth.born) >= puzzle.memory_age
  claim if puzzle.reading == :certain and puzzle.is_present(stay, day) { was_there }
  claim if puzzle.reading == :hopeful and was_there { puzzle.is_present(stay, day) }
}

// These could be the stay's real dates: each is within its span, and they come in order.
pub spec fn Stay.allows(self, truth: Truth) -> Bool {
  @born.has(truth.born)
    and @arrived.has(truth.arrived)
    and @left.has(truth.left)
    and @died.has(truth.died)
    and truth.born <= truth.arrived <= truth.left <= truth.died
}

// The first day on which both had really arrived, and were old enough.
pub spec fn both_ready(one: Truth, other: Truth, memory_age: MemoryAge) -> Int {
  max(max(one.arrived, other.arrived), max(one.born, other.born) + memory_age * year_length)
}

pub spec fn really_met(one: Truth, other: Truth, memory_age: MemoryAge) -> Bool {
  both_ready(one, other, memory_age) <= min(one.left, other.left)
}

pub spec fn always_meet(a: Stay, b: Stay, memory_age: MemoryAge) -> Bool {
  every one: Truth {
    every other: Truth {
      if a.allows(one) and b.allows(other) { really_met(one, other, memory_age) }
    }
  }
}

// No date's span starts or ends after the next one's, as is so once a life's dates are narrowed.
pub spec fn Stay.is_in_order(self) -> Bool {
  @born.first <= @arrived.first <= @left.first <= @died.first
    and @born.last <= @arrived.last <= @left.last <= @died.last
}

// Two people surely met just when there's no way for their real dates to keep them apart.
pub proof fn sure_meetings_always_happen(a: Stay, b: Stay, memory_age: MemoryAge) {
  require a.is_in_order() and b.is_in_order()
  claim surely_meet(a, b, memory_age) == always_meet(a, b, memory_age)

  if not a.surely_lasts_for(b, memory_age) { can_be_missed(a, b, memory_age) }
  if not b.surely_lasts_for(a, memory_age) { can_be_missed(b, a, memory_age) }
}
