// The rules of passing a story on. Nothing here searches: these only say whether a chain is fair.
import ./calendar { Day, Span, is_real }
import ./get_togethers { Gathering }
import ./stays { MemoryAge, Reading, Stay, Truth, are_whole_lives, both_alive_until, surely_meet }

part proofs/handover

// News with no place was known everywhere.
pub data News { when: Span, place: Size? }

pub data Puzzle {
  stays: List<Stay>,
  news: News,
  listener: Size,
  memory_age: MemoryAge,
  reading: Reading,
  gatherings: List<Gathering> = [],
}

pub fn Puzzle.read_as(self, reading: Reading) -> Puzzle { Puzzle { ..self, reading } }
pub fn Puzzle.told_to(self, listener: Size) -> Puzzle { Puzzle { ..self, listener } }

// The event, every stay and every get-together end on real days, however they're read.
pub spec fn Puzzle.has_real_dates(self) -> Bool {
  is_real(@news.when.last)
    and (every stay in @stays { stay.has_real_end() })
    and every gathering in @gatherings { gathering.times.have_real_ends() }
}

// Its people lived whole lives, and it has no get-togethers.
pub spec fn Puzzle.has_only_homes(self) -> Bool {
  are_whole_lives(@stays) and @gatherings.is_empty()
}

// No one-off could have been before a guest's birth, or after their death, however those fall.
pub spec fn Puzzle.has_living_guests(self) -> Bool {
  every gathering in @gatherings {
    every stay in @stays { gathering.suits(stay.person, stay.born, stay.died) }
  }
}

// All the stays of the person who had this one.
pub fn Puzzle.stays_like(self, stay: Size) -> List<Size> {
  claim every at: Size {
    result.has(at) == (at < @stays.size and @stays.get(stay)?.person == @stays[at].person)
  }

  all = List.filled_by(@stays.size, at => Size(at))
  all.filter(at => @stays.get(stay)?.person == @stays[at].person)
}

// One of the times that a get-together was held. Both are positions in their lists.
pub data Occasion { gathering: Size, time: Size }

// Someone comes to know the story on `day`, during the stay `heard_in`, from a teller who is in the
// stay `told_in`. A chain's first step is the witness's, and its `told_in` means nothing. With
// the certain reading, they know it by `day` or else on arriving, however the dates fall.
//
// At a get-together, it doesn't matter where anyone lives. So `told_in` is where the teller heard
// it, and `heard_in` is the listener's first stay, from which the story can go on in any of them.
pub data Step { told_in: Size, heard_in: Size, day: Int, occasion: Occasion? = none }

pub fn Puzzle.is_old_enough(self, stay: Stay, day: Int) -> Bool {
  day >= stay.old_enough_from(@reading, @memory_age)
}

pub fn Puzzle.is_present(self, stay: Stay, day: Int) -> Bool {
  stay.is_present(@reading, @memory_age, day)
}

fn Puzzle.can_hear(self, stay: Stay, day: Int) -> Bool {
  stay.hears_from(@reading, @memory_age) <= day <= stay.last_day(@reading)
}

// Someone whose stay has no certain day has still told the story by the last day they could come.
// And whoever heard it at a one-off was alive then, however vague their death is.
fn Puzzle.can_tell(self, stay: Stay, day: Int) -> Bool {
  first = stay.first_day(@reading, @memory_age)
  @is_present(stay, day)
    or ((day == first or (day > first and stay.is_last and @has_one_off_from(stay.person, day)))
      and day <= stay.last_day(:hopeful))
}

// Whether this person was at a one-off that could have been on that day, or later.
fn Puzzle.has_one_off_from(self, person: Size, day: Int) -> Bool {
  @gatherings.any(
    it => it.is_one_off and it.guests.has(person) and it.times.spans.any(time => day <= time.last)
  )
}

// A witness was there, and old enough, by the time that it happened, and is still there after it.
// News that was known everywhere needs no home, so a first stay can stand for the whole life.
pub fn Puzzle.is_witness(self, step: Step) -> Bool {
  stay = @stays.get(step.heard_in) else return false
  happened = @reading.end(@news.when)
  was_there = stay.place == @news.place and @reading.start(stay.arrived) <= happened
  is_anywhere = @news.place is none and stay.home == 0 and @is_old_enough(stay, step.day)
  step.occasion is none
    and (@news.place is none or was_there)
    and @is_old_enough(stay, happened)
    and step.day >= @reading.start(@news.when)
    and (@can_hear(stay, step.day) or (is_anywhere and step.day <= @reading.end(stay.died)))
}

// Whether the person who heard in `before` can tell the story in `step`.
pub fn Puzzle.is_handover(self, before: Step, step: Step) -> Bool {
  heard = @stays.get(before.heard_in) else return false
  teller = @stays.get(step.told_in) else return false
  listener = @stays.get(step.heard_in) else return false
  if step.occasion is some(occasion) {
    return step.told_in == before.heard_in
      and listener.home == 0
      and @is_told_at(
        occasion,
        teller,
        listener,
        @ready_from(before.day, teller, listener),
        step.day,
      )
  }

  // In the year of a move a person could be in either home, but a story can't go back to the old
  // one.
  teller.person == heard.person
    and teller.home >= heard.home
    and step.day >= before.day
    and teller.place is not none
    and teller.place == listener.place
    and @can_tell(teller, step.day)
    and @can_hear(listener, step.day)
    and (@reading == :hopeful
      or (surely_meet(teller, listener, @memory_age)
        and (teller.is_last or before.day <= teller.last_day(:certain))))
}

// The first day on which one guest has the story, having `heard` it in that stay, and both are old
// enough.
pub fn Puzzle.ready_from(self, heard: Int, teller: Stay, listener: Stay) -> Int {
  max(
    max(heard, teller.first_day(@reading, @memory_age)),
    listener.old_enough_from(@reading, @memory_age),
  )
}

// To be certain, it has to work on whichever day that time was, and is then known by the last.
fn Puzzle.is_told_at(
  self,
  occasion: Occasion,
  teller: Stay,
  listener: Stay,
  ready: Int,
  day: Int,
) -> Bool {
  gathering = @gatherings.get(occasion.gathering) else return false
  time = gathering.times.spans.get(occasion.time) else return false
  gathering.guests.has(teller.person)
    and gathering.guests.has(listener.person)
    and time.has(day)
    and day <= both_alive_until(teller, listener, gathering, @reading)
    and if @reading == :hopeful { ready <= day } else { ready <= time.first and day == time.last }
}

// A trail starts with a witness, and goes on by handovers.
pub fn Puzzle.is_trail(self, steps: [Step]) -> Bool {
  claim result
    == (steps.size > 0
      and @is_witness(steps[0])
      and every at in 1..steps.size { @is_handover(steps[at - 1], steps[at]) })

  if steps.is_empty() or not @is_witness(steps[0]) { return false }
  for at in 1..steps.size {
    if not @is_handover(steps[at - 1], steps[at]) { return false }
  }

  true
}

pub fn Puzzle.hearer(self, step: Step) -> Size? { @stays.get(step.heard_in)?.person }

// Two steps need the same time of a get-together to have been on different days.
pub fn Step.contradicts(self, other: Step) -> Bool {
  @occasion is not none and @occasion == other.occasion and @day != other.day
}

pub spec fn have_no_contradiction(steps: [Step]) -> Bool {
  every later in 0..steps.size {
    every earlier in 0..later { not steps[earlier].contradicts(steps[later]) }
  }
}

// A chain is a trail that ends with the listener, and has nobody in it twice and no contradiction.
pub spec fn Puzzle.is_chain(self, steps: [Step]) -> Bool {
  @is_loose_chain(steps) and have_no_contradiction(steps)
}

pub spec fn Puzzle.is_loose_chain(self, steps: [Step]) -> Bool {
  @is_trail(steps)
    and @hearer(steps[steps.size - 1]) == some(@listener)
    and every later in 0..steps.size {
      every earlier in 0..later { @hearer(steps[earlier]) != @hearer(steps[later]) }
    }
}

// Two steps that contradict each other, if any do.
pub fn find_contradiction(steps: [Step]) -> (Step, Step)? {
  claim if result is some((one, other)) {
    steps.has(one) and steps.has(other) and one.contradicts(other)
  } else {
    have_no_contradiction(steps)
  }

  for later in 0..steps.size {
    for earlier in 0..later {
      if steps[earlier].contradicts(steps[later]) { return (steps[earlier], steps[later]) }
    }
  }

  none
}
