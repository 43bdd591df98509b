// Turns a trail's steps into the shared years that the page shows, and marks the guesses.
import ./calendar { Day, Span, is_real, span_between }
import ./doubts { Doubt, doubts_about }
import ./handover { Puzzle, Reading, Step, are_whole_lives, surely_meet }
import ./real_chains { World, always_works, gets_to, real_day }

part proofs/links

// One handover. It could have been on any day of `possible`, with time left for those after it. On
// the days of `certain` that holds however the vague dates fall. A link can be sure without any
// such day, if some day always works, as one does when somebody visits.
pub data Link {
  teller: Size,
  listener: Size,
  place: Size?,
  possible: Span,
  certain: Span?,
  is_sure: Bool,
  doubts: List<Doubt>,
}

pub fn Link.is_guess(self) -> Bool { not @is_sure }
pub fn Link.years(self) -> Span { @certain else @possible }

// There's a link for each step after the witness's.
pub fn links_of(puzzle: Puzzle, steps: [Step]) -> List<Link> {
  proved require puzzle.reading == :hopeful and puzzle.is_trail(steps)
  claim are_links_of(puzzle, steps, result)
  claim if puzzle.has_real_dates() { end_on_real_days(result) }
  claim every at, link in result {
    if is_plainly_sure(puzzle, steps, at + 1) { link.is_sure }
  }

  claim if is_certain_trail(puzzle, steps) {
    every link in result { link.is_sure }
  }

  deadlines = deadlines_of(puzzle, steps)

  // `heard_by` is when the teller is sure to have had the story, if the links so far did work.
  var links = List<Link>(), heard_by: Int = puzzle.news.when.last
  for at in 1..steps.size {
    invariant if at == 1 {
      heard_by == puzzle.news.when.last
    } else {
      heard_by >= links[at - 2].years().first and links[at - 2].possible.last == deadlines[at - 1]
    }

    invariant at == 1 or heard_by <= together_until(puzzle, steps[at - 1], :hopeful)
    invariant every done, link in links {
      if is_plainly_sure(puzzle, steps, done + 1) { link.is_sure }
    }

    invariant if is_certain_trail(puzzle, steps) {
      (every link in links { link.is_sure })
        and heard_by <= max(
          steps[at - 1].day,
          puzzle.stays[steps[at - 1].heard_in].first_day(:certain, puzzle.memory_age),
        )
    }

    invariant leave_time(puzzle.news.when, links) and puzzle.news.when.first <= steps[at - 1].day
    invariant every link in links { link.years().first <= min(heard_by, deadlines[at - 1]) }
    invariant if puzzle.has_real_dates() { end_on_real_days(links) }

    // This is why an unmarked link always works.
    invariant has_heard_by(puzzle, steps, at, heard_by)
    invariant every done, link in links {
      if link.is_sure { always_works(puzzle, steps, done + 1) }
    }

    links.push(link_of(puzzle, steps, at, heard_by, deadlines[at]))
    heard_by =
      min(surely_told_by(puzzle, steps[at], heard_by), together_until(puzzle, steps[at], :hopeful))
  }

  links
}

pub spec fn are_links_of(puzzle: Puzzle, steps: [Step], links: [Link]) -> Bool {
  links.size + 1 == steps.size
    and (every at in 0..links.size { shows_step(puzzle, steps[at], steps[at + 1], links[at]) })
    and (every at, link in links {
      if not link.is_guess() { always_works(puzzle, steps, at + 1) }
    })
    and leave_time(puzzle.news.when, links)
    // Each link leaves time for the next, and its certain days never start before its teller has
    // heard.
    and (every at in 1..links.size { links[at - 1].possible.last <= links[at].possible.last })
    and every at in 0..links.size {
      heard = if at == 0 { puzzle.news.when.last } else { links[at - 1].years().first }
      if links[at].certain is some(certain) { certain.first >= heard }
    }
}

// No link's years end before the event's start, or before an earlier link's do.
pub spec fn leave_time(event: Span, links: [Link]) -> Bool {
  every later, link in links {
    event.first <= link.years().last
      and every earlier in 0..later { links[earlier].years().first <= link.years().last }
  }
}

pub spec fn end_on_real_days(links: [Link]) -> Bool {
  every link in links { is_real(link.years().last) }
}

pub spec fn is_certain_trail(puzzle: Puzzle, steps: [Step]) -> Bool {
  are_whole_lives(puzzle.stays) and puzzle.read_as(:certain).is_trail(steps)
}

// The two surely meet, and the story can't have come after the listener has gone.
pub spec fn is_plainly_sure(puzzle: Puzzle, steps: [Step], at: Size) -> Bool {
  require puzzle.is_trail(steps) and 1 <= at < steps.size

  (teller, listener) = (puzzle.stays[steps[at].told_in], puzzle.stays[steps[at].heard_in])
  surely_meet(teller, listener, puzzle.memory_age)
    and if at == 1 {
      puzzle.news.when.last <= together_until(puzzle, steps[at], :certain)
    } else {
      together_until(puzzle, steps[at - 1], :hopeful) <= listener.last_day(:certain)
    }
}

// Every day that a link shows is a fair one for its step, and on its certain days both were surely
// there.
pub spec fn shows_step(puzzle: Puzzle, before: Step, step: Step, link: Link) -> Bool {
  puzzle.hearer(before) == link.teller
    and step.told_in < puzzle.stays.size
    and puzzle.hearer(step) == link.listener
    and puzzle.stays.get(step.heard_in)?.place == link.place
    and link.possible.first == step.day
    and (link.is_sure or link.certain is none)
    and (link.is_guess()
      or surely_meet(puzzle.stays[step.told_in], puzzle.stays[step.heard_in], puzzle.memory_age))
    and every day: Day {
      (if link.possible.has(day) { puzzle.is_handover(before, Step { ..step, day }) })
        and if link.certain is some(certain) and certain.has(day) {
          link.possible.has(day)
            and puzzle.read_as(:certain).is_present(puzzle.stays[step.told_in], day)
            and puzzle.read_as(:certain).is_present(puzzle.stays[step.heard_in], day)
        }
    }
}

fn link_of(puzzle: Puzzle, steps: [Step], at: Size, heard_by: Int, deadline: Int) -> Link {
  proved require puzzle.reading == :hopeful and 1 <= at < steps.size
  proved require puzzle.is_trail(steps) and has_heard_by(puzzle, steps, at, heard_by)
  proved require steps[at].day <= deadline <= together_until(puzzle, steps[at], :hopeful)
  claim shows_step(puzzle, steps[at - 1], steps[at], result) and result.possible.last == deadline
  claim if result.is_sure { always_works(puzzle, steps, at) }
  claim if puzzle.has_real_dates() and is_real(deadline) { is_real(result.years().last) }
  claim if result.certain is some(certain) {
    certain.first == surely_told_by(puzzle, steps[at], heard_by)
  }

  step = steps[at]
  (teller, listener) = (puzzle.stays[step.told_in], puzzle.stays[step.heard_in])
  is_sure = surely_meet(teller, listener, puzzle.memory_age)
    and heard_by <= needed_by(puzzle, steps, at, :certain)
  var doubts = List<Doubt>()
  if not is_sure {
    // Dates that could break the link all alone come first. Failing those, it takes two together.
    doubts = doubts_within(puzzle, steps, at, heard_by)
    if doubts.is_empty() {
      doubts = doubts_within(puzzle.read_as(:certain), steps, at, heard_by)
    }
  }

  until = min(deadline, together_until(puzzle, step, :certain))
  Link {
    teller: teller.person,
    listener: listener.person,
    place: listener.place,
    possible: Span { first: step.day, last: deadline },
    certain: span_between(surely_told_by(puzzle, step, heard_by), until),
    is_sure,
    doubts,
  }
}

// The day by which the teller needs the story. Anyone who was told it had it before they left that
// home or any later one, so only a witness can move on too soon.
fn needed_by(puzzle: Puzzle, steps: [Step], at: Size, reading: Reading) -> Int {
  if at == 1 { return together_until(puzzle, steps[at], reading) }
  puzzle.stays[steps[at].heard_in].last_day(reading)
}

fn doubts_within(puzzle: Puzzle, steps: [Step], at: Size, heard_by: Int) -> List<Doubt> {
  (teller, listener) = (puzzle.stays[steps[at].told_in], puzzle.stays[steps[at].heard_in])
  soonest = steps[at - 1].day
  heard = if puzzle.reading == :hopeful { soonest } else { heard_by }
  var doubts = doubts_about(puzzle, teller, listener, if at == 1 { heard } else { 0 })
    + doubts_about(puzzle, listener, teller, heard)
  if heard_by > max(needed_by(puzzle, steps, at, puzzle.reading), soonest) {
    doubts.push(:had_heard(teller.person))
  }

  doubts
}

// The last day for each handover that still leaves time for the rest.
fn deadlines_of(puzzle: Puzzle, steps: [Step]) -> List<Int> {
  proved require puzzle.reading == :hopeful and puzzle.is_trail(steps)
  claim result.size == steps.size
  claim every at in 1..steps.size {
    steps[at].day <= result[at] <= together_until(puzzle, steps[at], :hopeful)
      and (at + 1 == steps.size or result[at] <= result[at + 1])
  }

  claim if puzzle.has_real_dates() {
    every at in 1..steps.size { is_real(result[at]) }
  }

  var deadlines = List.filled(steps.size, 0)
  for at in reverse 1..steps.size {
    until = together_until(puzzle, steps[at], :hopeful)
    deadlines[at] = min(until, deadlines.get(at + 1) else until)
  }

  deadlines
}

// The last day that a handover could have had to wait for.
fn surely_told_by(puzzle: Puzzle, step: Step, heard_by: Int) -> Int {
  max(max(heard_by, step.day), surely_together_from(puzzle, step))
}

fn surely_together_from(puzzle: Puzzle, step: Step) -> Int {
  max(
    puzzle.stays[step.told_in].first_day(:certain, puzzle.memory_age),
    puzzle.stays[step.heard_in].first_day(:certain, puzzle.memory_age),
  )
}

pub fn together_until(puzzle: Puzzle, step: Step, reading: Reading) -> Int {
  min(puzzle.stays[step.told_in].last_day(reading), puzzle.stays[step.heard_in].last_day(reading))
}
