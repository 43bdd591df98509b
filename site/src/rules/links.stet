// Turns a trail's steps into the shared years that the page shows, and marks the guesses.
import ./calendar { Day, Span, span_between }
import ./doubts { Doubt, doubts_about }
import ./handover { Puzzle, Reading, Step }

// One handover. It could have been on any day of `possible`, with time left for those after it. On
// the days of `sure` that holds however the vague dates fall, and without those it's a guess.
pub data Link {
  teller: Size,
  listener: Size,
  place: Size?,
  possible: Span,
  sure: Span?,
  doubts: List<Doubt>,
}

pub fn Link.is_guess(self) -> Bool { @sure is none }
pub fn Link.years(self) -> Span { @sure else @possible }

// There's a link for each step after the witness's.
pub fn links_of(puzzle: Puzzle, steps: [Step]) -> List<Link> {
  proved require puzzle.reading == :hopeful and puzzle.is_trail(steps)
  claim are_links_of(puzzle, steps, result)

  deadlines = deadlines_of(puzzle, steps)

  // `heard_by` is when the teller is sure to have had the story, if the links so far did work.
  var links = List<Link>(), heard_by = puzzle.news.when.last
  for at in 1..steps.size {
    invariant if at == 1 {
      heard_by == puzzle.news.when.last
    } else {
      heard_by >= links[at - 2].years().first and links[at - 2].possible.last == deadlines[at - 1]
    }

    step = steps[at]
    links.push(link_of(puzzle, steps[at - 1], step, heard_by, deadlines[at]))
    heard_by = min(max(max(heard_by, step.day), surely_together_from(puzzle, step)), deadlines[at])
  }

  links
}

pub spec fn are_links_of(puzzle: Puzzle, steps: [Step], links: [Link]) -> Bool {
  links.size + 1 == steps.size
    and (every at in 0..links.size { shows_step(puzzle, steps[at], steps[at + 1], links[at]) })
    // Each link leaves time for the next, and a sure one never starts before its teller has heard.
    and (every at in 1..links.size { links[at - 1].possible.last <= links[at].possible.last })
    and every at in 0..links.size {
      heard = if at == 0 { puzzle.news.when.last } else { links[at - 1].years().first }
      if links[at].sure is some(sure) { sure.first >= heard }
    }
}

// Every day that a link shows is a fair one for its step, and every sure day is certainly so.
pub spec fn shows_step(puzzle: Puzzle, before: Step, step: Step, link: Link) -> Bool {
  puzzle.hearer(before) == link.teller
    and puzzle.hearer(step) == link.listener
    and puzzle.stays.get(step.heard_in)?.place == link.place
    and link.possible.first == step.day
    and every day: Day {
      (if link.possible.has(day) { puzzle.is_handover(before, Step { ..step, day }) })
        and if link.sure is some(sure) and sure.has(day) {
          link.possible.has(day)
            and puzzle.read_as(:certain).is_handover(before, Step { ..step, day })
        }
    }
}

fn link_of(puzzle: Puzzle, before: Step, step: Step, heard_by: Int, deadline: Int) -> Link {
  proved require puzzle.reading == :hopeful and puzzle.is_handover(before, step)
  proved require step.day <= deadline <= together_until(puzzle, step, :hopeful)
  claim shows_step(puzzle, before, step, result) and result.possible.last == deadline
  claim if result.sure is some(sure) {
    sure.first == max(max(heard_by, step.day), surely_together_from(puzzle, step))
  }

  (teller, listener) = (puzzle.stays[step.told_in], puzzle.stays[step.heard_in])
  from = max(max(heard_by, step.day), surely_together_from(puzzle, step))
  until = min(deadline, together_until(puzzle, step, :certain))
  var doubts = List<Doubt>()
  if from > until {
    // Dates that could break the link all alone come first. Failing those, it takes two together.
    doubts = doubts_within(puzzle, before, step, heard_by, deadline, step.day)
    if doubts.is_empty() {
      doubts = doubts_within(puzzle, before, step, heard_by, until, from)
    }
  }

  Link {
    teller: teller.person,
    listener: listener.person,
    place: listener.place,
    possible: Span { first: step.day, last: deadline },
    sure: span_between(from, until),
    doubts,
  }
}

fn doubts_within(
  puzzle: Puzzle,
  before: Step,
  step: Step,
  heard_by: Int,
  latest_start: Int,
  earliest_end: Int,
) -> List<Doubt> {
  stays = [puzzle.stays[step.told_in], puzzle.stays[step.heard_in]]
  var doubts = stays.flat_map(stay => doubts_about(puzzle, stay, latest_start, earliest_end))
  if heard_by > max(latest_start, before.day) { doubts.push(:had_heard(stays[0].person)) }
  doubts
}

// The last day for each handover that still leaves time for the rest.
fn deadlines_of(puzzle: Puzzle, steps: [Step]) -> List<Int> {
  proved require puzzle.reading == :hopeful and puzzle.is_trail(steps)
  claim result.size == steps.size
  claim every at in 1..steps.size {
    steps[at].day <= result[at] <= together_until(puzzle, steps[at], :hopeful)
      and (at + 1 == steps.size or result[at] <= result[at + 1])
  }

  var deadlines = List.filled(steps.size, 0)
  for at in reverse 1..steps.size {
    until = together_until(puzzle, steps[at], :hopeful)
    deadlines[at] = min(until, deadlines.get(at + 1) else until)
  }

  deadlines
}

fn surely_together_from(puzzle: Puzzle, step: Step) -> Int {
  max(
    puzzle.stays[step.told_in].first_day(:certain, puzzle.memory_age),
    puzzle.stays[step.heard_in].first_day(:certain, puzzle.memory_age),
  )
}

fn together_until(puzzle: Puzzle, step: Step, reading: Reading) -> Int {
  min(puzzle.stays[step.told_in].last_day(reading), puzzle.stays[step.heard_in].last_day(reading))
}
