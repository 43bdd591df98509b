// Turns a trail's steps into the shared years that the page shows, and marks the guesses.
import ./calendar { Day, Span, is_real, span_between }
import ./doubts { Doubt, doubts_about, doubts_at }
import ./get_togethers { Gathering }
import ./handover { Occasion, Puzzle, Step }
import ./proofs/real_chains { World, always_works, gets_to, soonest_day }
import ./stays { Reading, are_whole_lives, both_alive_until, both_old_enough, surely_meet }
import ./times { Times }

part proofs/links

// One handover. It could have been on any day of `possible`, with time left for those after it. On
// the days of `certain` that holds however the vague dates fall. A link can be sure without any
// such day, if some day always works, as one does when somebody visits.
//
// At a get-together, only the days of its `times` count, and `certain` has the times that are sure.
pub data Link {
  teller: Size,
  listener: Size,
  place: Size?,
  gathering: Size? = none,
  times: Times? = none,
  possible: Span,
  certain: Span?,
  is_sure: Bool,
  doubts: List<Doubt>,
}

pub fn Link.is_guess(self) -> Bool { not @is_sure }
pub fn Link.years(self) -> Span { @certain else @possible }

// It's in the link's years, and if that's at a get-together, it could have been held then.
pub spec fn Link.could_be_on(self, day: Int) -> Bool {
  @years().has(day) and if @times is some(times) { times.has(day) }
}

// Its years end on a real day, and so does each time of its get-together.
pub spec fn Link.has_real_days(self) -> Bool {
  is_real(@years().last) and if @times is some(times) { times.have_real_ends() }
}

// From the first to the last day, between these two, on which it could be.
pub fn Link.days_between(self, first: Int, last: Int) -> Span? {
  claim every day: Int {
    if first <= day <= last and @could_be_on(day) { result is some(days) and days.has(day) }
  }

  claim if result is some(days) {
    first <= days.first
      and days.last <= last
      and @could_be_on(days.first)
      and @could_be_on(days.last)
      and (if @has_real_days() and is_real(first) and first >= @years().first {
        is_real(days.first)
      })
      and if @has_real_days() and (is_real(last) or last >= @years().last) { is_real(days.last) }
  }

  (from, to) = (max(first, @years().first), min(last, @years().last))
  if @times is some(times) { times.days_within(from, to) } else { span_between(from, to) }
}

pub fn Link.typical_day(self) -> Day {
  claim @could_be_on(result) and if @has_real_days() { is_real(result) }

  if @times is some(times) { times.typical_day(@years()) } else { @years().typical_day() }
}

// There's a link for each step after the witness's.
pub fn links_of(puzzle: Puzzle, steps: [Step]) -> List<Link> {
  proved require puzzle.reading == :hopeful and puzzle.is_trail(steps)
  claim are_links_of(puzzle, steps, result)
  claim if puzzle.has_real_dates() { end_on_real_days(result) }
  claim every at, link in result {
    if puzzle.gatherings.is_empty() and is_plainly_sure(puzzle, steps, at + 1) { link.is_sure }
  }

  claim if is_certain_trail(puzzle, steps) {
    every link in result { link.is_sure }
  }

  deadlines = deadlines_of(puzzle, steps)

  // `heard_by` is when the teller is sure to have had the story, if the links so far did work.
  // `shown_from` also waits for what those links only suppose, so that certain days come in order.
  var links = List<Link>(), heard_by: Int = puzzle.news.when.last, shown_from = heard_by
  spec var days = List<Int>()
  for at in 1..steps.size {
    invariant links.size + 1 == at and heard_by <= shown_from
    invariant if at == 1 {
      shown_from == puzzle.news.when.last and heard_by == shown_from
    } else {
      links[at - 2].possible.last == deadlines[at - 1]
        and days[at - 2] <= min(shown_from, deadlines[at - 1])
        and heard_by <= together_until(puzzle, steps[at - 1], :hopeful)
    }

    invariant are_days_for(days, steps[0].day, links) and steps[0].day <= steps[at - 1].day
    invariant are_first_links_of(puzzle, steps, links)
    invariant if puzzle.has_real_dates() { end_on_real_days(links) }
    invariant every done, link in links {
      if puzzle.gatherings.is_empty() and is_plainly_sure(puzzle, steps, done + 1) { link.is_sure }
    }

    invariant if is_certain_trail(puzzle, steps) {
      (every link in links { link.is_sure }) and is_on_time(puzzle, steps[at - 1], heard_by)
    }

    // This is why an unmarked link always works.
    invariant has_heard_by(puzzle, steps, at, heard_by)

    step = steps[at]
    proof heard_by_is_kept(puzzle, steps, at, heard_by)
    proof if is_certain_trail(puzzle, steps) {
      certain_steps_are_on_time(puzzle, steps, at, heard_by)
    }

    links.push(
      if step.occasion is some(occasion) {
        link_at_gathering(puzzle, steps, at, occasion, heard_by, shown_from, deadlines[at])
      } else {
        link_at_home(puzzle, steps, at, heard_by, shown_from, deadlines[at])
      }
    )

    heard_by = told_by(puzzle, step, max(heard_by, waits_until(puzzle, steps, at)))
    shown_from = told_by(puzzle, step, max(shown_from, surely_together_from(puzzle, step)))
    spec days.push(min(shown_from, deadlines[at]))
  }

  links
}

pub spec fn are_links_of(puzzle: Puzzle, steps: [Step], links: [Link]) -> Bool {
  links.size + 1 == steps.size
    and are_first_links_of(puzzle, steps, links)
    and leave_time(steps[0].day, links)
}

spec fn are_first_links_of(puzzle: Puzzle, steps: [Step], links: [Link]) -> Bool {
  links.size < steps.size
    and (every at in 0..links.size { shows_step(puzzle, steps[at], steps[at + 1], links[at]) })
    and (every at, link in links {
      if not link.is_guess() { always_works(puzzle, steps, at + 1) }
    })
    // Each link leaves time for the next, and its certain days never start before its teller has
    // heard.
    and (every at in 1..links.size { links[at - 1].possible.last <= links[at].possible.last })
    and every at in 0..links.size {
      heard = if at == 0 { puzzle.news.when.last } else { links[at - 1].years().first }
      if links[at].certain is some(certain) { certain.first >= heard }
    }
}

// There's a day for each link, in order, and no sooner than `from`.
pub spec fn leave_time(from: Int, links: [Link]) -> Bool {
  any days: List<Int> { are_days_for(days, from, links) }
}

pub spec fn are_days_for(days: [Int], from: Int, links: [Link]) -> Bool {
  days.size == links.size and every at, link in links {
    link.could_be_on(days[at]) and from <= days[at] and (at == 0 or days[at - 1] <= days[at])
  }
}

pub spec fn end_on_real_days(links: [Link]) -> Bool {
  every link in links { link.has_real_days() }
}

pub spec fn is_certain_trail(puzzle: Puzzle, steps: [Step]) -> Bool {
  are_whole_lives(puzzle.stays) and puzzle.read_as(:certain).is_trail(steps)
}

// The two surely meet, and the story can't have come after the listener has gone.
pub spec fn is_plainly_sure(puzzle: Puzzle, steps: [Step], at: Size) -> Bool {
  require puzzle.is_trail(steps) and 1 <= at < steps.size

  (teller, listener) = (puzzle.stays[steps[at].told_in], puzzle.stays[steps[at].heard_in])
  surely_meet(teller, listener, puzzle.memory_age)
    and if at == 1 {
      puzzle.news.when.last <= together_until(puzzle, steps[at], :certain)
    } else {
      together_until(puzzle, steps[at - 1], :hopeful) <= listener.last_day(:certain)
    }
}

// Every day that a link shows is a fair one for its step, and on its certain days both were surely
// there.
pub spec fn shows_step(puzzle: Puzzle, before: Step, step: Step, link: Link) -> Bool {
  puzzle.hearer(before) == link.teller
    and step.told_in < puzzle.stays.size
    and puzzle.hearer(step) == link.listener
    and link.gathering == step.occasion?.gathering
    and link.possible.first == step.day
    and (link.is_sure or link.certain is none)
    and if link.gathering is some(number) {
      shows_gathering_step(puzzle, before, step, number, link)
    } else {
      shows_home_step(puzzle, before, step, link)
    }
}

spec fn shows_gathering_step(
  puzzle: Puzzle,
  before: Step,
  step: Step,
  number: Size,
  link: Link,
) -> Bool {
  require step.told_in < puzzle.stays.size and step.heard_in < puzzle.stays.size

  gathering = puzzle.gatherings.get(number) else return false
  link.place == gathering.place
    and link.times == gathering.times
    and gathering.times.has(link.years().first)
    and (link.is_guess() or any span in gathering.times.spans { surely_serves(puzzle, step, span) })
    and every time, span in gathering.times.spans {
      every day: Day {
        if span.has(day) {
          (if link.possible.has(day) {
            puzzle.is_handover(before, Step {
              ..step,
              day,
              occasion: Occasion { gathering: number, time },
            })
          })
            and if link.certain is some(certain) and certain.has(day) {
              link.possible.has(day) and surely_serves(puzzle, step, span)
            }
        }
      }
    }
}

// Whichever day that time was, both were alive and old enough.
spec fn surely_serves(puzzle: Puzzle, step: Step, time: Span) -> Bool {
  surely_together_from(puzzle, step) <= time.first
    and time.last <= together_until(puzzle, step, :certain)
}

spec fn shows_home_step(puzzle: Puzzle, before: Step, step: Step, link: Link) -> Bool {
  require step.told_in < puzzle.stays.size and step.heard_in < puzzle.stays.size

  puzzle.stays[step.heard_in].place == link.place
    and link.times is none
    and (link.is_guess()
      or surely_meet(puzzle.stays[step.told_in], puzzle.stays[step.heard_in], puzzle.memory_age))
    and every day: Day {
      (if link.possible.has(day) { puzzle.is_handover(before, Step { ..step, day }) })
        and if link.certain is some(certain) and certain.has(day) {
          link.possible.has(day)
            and puzzle.read_as(:certain).is_present(puzzle.stays[step.told_in], day)
            and puzzle.read_as(:certain).is_present(puzzle.stays[step.heard_in], day)
        }
    }
}

fn link_at_home(
  puzzle: Puzzle,
  steps: [Step],
  at: Size,
  heard_by: Int,
  shown_from: Int,
  deadline: Int,
) -> Link {
  proved require can_link(puzzle, steps, at, heard_by, shown_from, deadline)
    and steps[at].occasion is none
  claim is_link_for(puzzle, steps, at, shown_from, deadline, result)
  claim if result.is_sure { always_works(puzzle, steps, at) }
  claim result.is_sure == comes_in_time(puzzle, steps, at, heard_by)

  step = steps[at]
  (teller, listener) = (puzzle.stays[step.told_in], puzzle.stays[step.heard_in])
  is_sure = surely_meet(teller, listener, puzzle.memory_age)
    and heard_by <= needed_by(puzzle, steps, at, :certain)
  var doubts = List<Doubt>()
  if not is_sure {
    // Dates that could break the link all alone come first. Failing those, it takes two together.
    doubts = doubts_within(puzzle, steps, at, shown_from)
    if doubts.is_empty() {
      doubts = doubts_within(puzzle.read_as(:certain), steps, at, shown_from)
    }
  }

  until = min(deadline, together_until(puzzle, step, :certain))
  Link {
    teller: teller.person,
    listener: listener.person,
    place: listener.place,
    possible: Span { first: step.day, last: deadline },
    certain: span_between(surely_told_by(puzzle, step, shown_from), until),
    is_sure,
    doubts,
  }
}

// The same for a handover at a get-together, which is sure if any one of its times is.
fn link_at_gathering(
  puzzle: Puzzle,
  steps: [Step],
  at: Size,
  occasion: Occasion,
  heard_by: Int,
  shown_from: Int,
  deadline: Int,
) -> Link {
  proved require can_link(puzzle, steps, at, heard_by, shown_from, deadline)
    and steps[at].occasion == occasion
  claim is_link_for(puzzle, steps, at, shown_from, deadline, result)
  claim if result.is_sure { always_works(puzzle, steps, at) }
  claim result.is_sure == comes_in_time(puzzle, steps, at, heard_by)

  step = steps[at]
  (teller, listener) = (puzzle.stays[step.told_in], puzzle.stays[step.heard_in])
  gathering = puzzle.gatherings[occasion.gathering]
  is_sure = sure_times(puzzle, step, gathering, heard_by) is not none
  certain = if sure_times(puzzle, step, gathering, shown_from) is some(sure) {
    gathering.times.days_within(max(sure.first, step.day), min(sure.last, deadline))
  } else {
    none
  }

  // A link isn't blamed for the times that it only loses to a later one.
  chances = gathering.times.spans[
    occasion.time..gathering.times.count_begun(together_until(puzzle, step, :hopeful) + 1)
  ]
  Link {
    teller: teller.person,
    listener: listener.person,
    place: gathering.place,
    gathering: occasion.gathering,
    times: gathering.times,
    possible: Span { first: step.day, last: deadline },
    certain,
    is_sure,
    doubts: if is_sure {
      []
    } else {
      doubts_at(puzzle, gathering, chances, teller, listener, heard_by)
    },
  }
}

// The times that serve however the dates fall, among those that start no sooner than `from`.
fn sure_times(puzzle: Puzzle, step: Step, gathering: Gathering, from: Int) -> Span? {
  gathering.times.whole_within(
    max(from, surely_together_from(puzzle, step)),
    together_until(puzzle, step, :certain),
  )
}

// Anyone who was told the story at home had it before they left that home or any later one. So only
// a witness, or a guest who later moved, can have moved on too soon.
fn may_move_first(puzzle: Puzzle, steps: [Step], at: Size) -> Bool {
  at == 1 or (steps[at - 1].occasion is not none and not puzzle.stays[steps[at].told_in].is_last)
}

// The day by which the teller needs the story, for a handover at home.
fn needed_by(puzzle: Puzzle, steps: [Step], at: Size, reading: Reading) -> Int {
  if may_move_first(puzzle, steps, at) { return together_until(puzzle, steps[at], reading) }
  puzzle.stays[steps[at].heard_in].last_day(reading)
}

fn doubts_within(puzzle: Puzzle, steps: [Step], at: Size, shown_from: Int) -> List<Doubt> {
  (teller, listener) = (puzzle.stays[steps[at].told_in], puzzle.stays[steps[at].heard_in])
  soonest = steps[at - 1].day
  heard = if puzzle.reading == :hopeful { soonest } else { shown_from }
  from = if may_move_first(puzzle, steps, at) { heard } else { 0 }
  was_guest = steps[at - 1].occasion is not none
  var doubts = doubts_about(puzzle, teller, listener, from, was_guest: was_guest)
    + doubts_about(puzzle, listener, teller, heard)
  if shown_from > max(needed_by(puzzle, steps, at, puzzle.reading), soonest) {
    doubts.push(:had_heard(teller.person))
  }

  doubts
}

// The last day for each handover that still leaves time for the rest.
fn deadlines_of(puzzle: Puzzle, steps: [Step]) -> List<Int> {
  proved require puzzle.reading == :hopeful and puzzle.is_trail(steps)
  claim result.size == steps.size
  claim every at in 1..steps.size {
    could_wait_until(puzzle, steps[at], result[at])
      and (at + 1 == steps.size or result[at] <= result[at + 1])
  }

  claim if puzzle.has_real_dates() {
    every at in 1..steps.size { is_real(result[at]) }
  }

  var deadlines = List.filled(steps.size, 0)
  for at in reverse 1..steps.size {
    until = together_until(puzzle, steps[at], :hopeful)
    next = deadlines.get(at + 1) else until
    deadlines[at] = last_chance(
      puzzle,
      steps[at],
      min(min(until, next), before_reuse(puzzle, steps, at, deadlines)),
    )
  }

  deadlines
}

// If a later handover is at the same get-together, this one has to leave it a time of its own.
fn before_reuse(puzzle: Puzzle, steps: [Step], at: Size, deadlines: [Int]) -> Int {
  proved require puzzle.is_trail(steps) and 1 <= at < steps.size
  claim steps[at].day <= result
  claim if puzzle.has_real_dates() { is_real(result) or result == calendar.last_day }

  occasion = steps[at].occasion else return calendar.last_day
  times = puzzle.gatherings[occasion.gathering].times
  for later in at + 1..steps.size {
    needed = times.count_over(deadlines[later])
    if steps[later].occasion?.gathering == occasion.gathering and needed > occasion.time {
      return times.spans[needed - 1].last
    }
  }

  calendar.last_day
}

// The last day up to `until` that this step could be moved to.
fn last_chance(puzzle: Puzzle, step: Step, until: Int) -> Int {
  proved require is_held_on(puzzle, step, step.day) and step.day <= until
  claim step.day <= result <= until and is_held_on(puzzle, step, result)
  claim every day: Int {
    if day <= until and is_held_on(puzzle, step, day) { day <= result }
  }

  claim if puzzle.has_real_dates() and is_real(until) { is_real(result) }

  occasion = step.occasion else return until
  puzzle.gatherings[occasion.gathering].times.days_within(step.day, until)?.last
    else panic("the step's own day is one of them")
}

// The last day that a handover could have been on, if it had nothing to wait for after `ready`.
fn told_by(puzzle: Puzzle, step: Step, ready: Int) -> Int {
  proved require could_wait_until(puzzle, step, step.day)
  claim could_wait_until(puzzle, step, result)
  claim every day: Int {
    if could_wait_until(puzzle, step, day) {
      (day <= result) == (day == step.day or could_come_to(puzzle, step, ready, day))
    }
  }

  until = together_until(puzzle, step, :hopeful)
  occasion = step.occasion else return min(max(ready, step.day), until)
  times = puzzle.gatherings[occasion.gathering].times
  next = times.spans.get(times.count_begun(ready))?.last else until
  last_chance(puzzle, step, min(max(next, step.day), until))
}

// The last day that a handover could have had to wait for, if the one before it worked. Its teller
// was then old enough, and had come to the home where they heard it.
fn waits_until(puzzle: Puzzle, steps: [Step], at: Size) -> Int {
  step = steps[at]
  if at == 1 { return surely_together_from(puzzle, step) }
  (teller, listener) = (puzzle.stays[step.told_in], puzzle.stays[step.heard_in])
  arrived = if step.told_in == steps[at - 1].heard_in { 0 } else { teller.arrived.last }
  max(arrived, listener.first_day(:certain, puzzle.memory_age))
}

// The first day that's certain for a handover at home.
fn surely_told_by(puzzle: Puzzle, step: Step, shown_from: Int) -> Int {
  max(max(shown_from, step.day), surely_together_from(puzzle, step))
}

fn surely_together_from(puzzle: Puzzle, step: Step) -> Int {
  (teller, listener) = (puzzle.stays[step.told_in], puzzle.stays[step.heard_in])
  if step.occasion is not none {
    return both_old_enough(teller, listener, :certain, puzzle.memory_age)
  }

  max(
    teller.first_day(:certain, puzzle.memory_age),
    listener.first_day(:certain, puzzle.memory_age),
  )
}

pub fn together_until(puzzle: Puzzle, step: Step, reading: Reading) -> Int {
  (teller, listener) = (puzzle.stays[step.told_in], puzzle.stays[step.heard_in])
  occasion = step.occasion else return min(teller.last_day(reading), listener.last_day(reading))
  both_alive_until(teller, listener, puzzle.gatherings[occasion.gathering], reading)
}
