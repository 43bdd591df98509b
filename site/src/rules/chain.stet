// The chain that the page shows: as short as can be, and as sure as we can make it at that length.
import ./calendar { Day, Span, is_real }
import ./doubts { Doubt, surely_witnessed, witness_doubts }
import ./handover { Occasion, Puzzle, Step, find_contradiction }
import ./life { Ages }
import ./links {
  Link, are_links_of, end_on_real_days, is_certain_trail, is_plainly_sure, leave_time, links_of,
}
import ./proofs/real_chains {
  World, always_works, could_fail, is_true_to_life, never_fails, saw_it,
  sure_links_make_a_sure_chain, works,
}
import ./proofs/sure_chains { sure_chains_are_certain }
import ./proofs/worlds
import ./search { fewest_tellers, first_chance }
import ./stays { Stay, are_whole_lives, surely_meet }
import ./witness { are_witness_ages, could_witness, witness_ages }

part proofs/chain

// `seen` has those of the event's days on which the witness could have seen it.
pub data Chain {
  steps: List<Step>,
  witness: Size,
  seen: Span,
  witness_ages: Ages,
  witness_doubts: List<Doubt>,
  links: List<Link>,
}

// Everyone in the chain, from the witness to the listener.
pub fn Chain.people(self) -> List<Size> { [@witness] + @links.map(link => link.listener) }

pub fn Chain.guess_count(self) -> Int {
  claim result >= 0 and (result == 0) == @is_unmarked()

  @links.count(link => link.is_guess()) + (if @witness_doubts.is_empty() { 0 } else { 1 })
}

pub spec fn Chain.is_unmarked(self) -> Bool {
  @witness_doubts.is_empty() and every link in @links { not link.is_guess() }
}

// The witness and each handover have a real day, since their days end on one.
pub spec fn Chain.has_real_days(self) -> Bool { is_real(@seen.last) and end_on_real_days(@links) }

// With the certain reading, this looks only among the chains that need no guess.
pub fn find_chain(puzzle: Puzzle) -> Chain? {
  claim if result is some(chain) { is_fair(puzzle.read_as(:hopeful), chain) }
  claim every rival: List<Step> {
    if puzzle.is_chain(rival) { result is some(chain) and chain.steps.size <= rival.size }
  }

  claim if result is some(chain) and chain.is_unmarked() {
    never_fails(puzzle.read_as(:hopeful), chain.steps)
  }

  claim if are_whole_lives(puzzle.stays) and result is some(chain) {
    puzzle.reading == :hopeful or chain.is_unmarked()
  }

  // With get-togethers, it's only tested that no mark is needless and no sure chain is missed.
  claim if puzzle.has_only_homes() and result is some(chain) {
    has_true_marks(puzzle.read_as(:hopeful), chain)
  }

  // No chain that's sure to work is missed, and one is shown if it's as short as any.
  claim every rival: List<Step> {
    if puzzle.has_only_homes() and never_fails(puzzle.read_as(:hopeful), rival) {
      result is some(chain)
        and (chain.steps.size < rival.size
          or (chain.steps.size == rival.size and chain.is_unmarked()))
    }
  }

  prove every rival: List<Step> {
    if puzzle.has_only_homes() and never_fails(puzzle.read_as(:hopeful), rival) {
      any sure: List<Step> {
        puzzle.read_as(:certain).is_chain(sure) and sure.size == rival.size
      }
    }
  } by {
    sure_chains_are_certain(puzzle.read_as(:hopeful), rival)
  }

  var steps = try fewest_tellers(puzzle)
  if fewest_tellers(puzzle.read_as(:certain)) is some(sure) {
    prove puzzle.is_chain(sure)
    if sure.size == steps.size { steps = sure }
  }

  chain = with_best_homes(puzzle.read_as(:hopeful), steps)
  proof if chain.is_unmarked() { unmarked_chains_never_fail(puzzle.read_as(:hopeful), chain) }
  proof if puzzle.has_only_homes() {
    if puzzle.reading == :hopeful { shortest_chains_need_their_marks(puzzle, chain) }
    marks_tell_the_truth(puzzle.read_as(:hopeful), chain)
  }

  chain
}

// The chain has a mark just when it could fail, and so does each link.
pub spec fn has_true_marks(puzzle: Puzzle, chain: Chain) -> Bool {
  is_fair(puzzle, chain)
    and chain.is_unmarked() == never_fails(puzzle, chain.steps)
    and every at, link in chain.links { link.is_guess() == could_fail(puzzle, chain.steps, at + 1) }
}

// The chain follows the rules, and all that it shows is true of its steps.
pub spec fn is_fair(puzzle: Puzzle, chain: Chain) -> Bool {
  puzzle.is_chain(chain.steps)
    and are_links_of(puzzle, chain.steps, chain.links)
    and puzzle.hearer(chain.steps[0]) == chain.witness
    and (every day: Day {
      chain.seen.has(day) == could_witness(puzzle, puzzle.stays[chain.steps[0].heard_in], day)
    })
    and are_witness_ages(puzzle, puzzle.stays[chain.steps[0].heard_in], chain.witness_ages)
    and leave_time(chain.seen.first, chain.links)
    and (if puzzle.has_real_dates() { chain.has_real_days() })
    and chain.witness_doubts.is_empty() == every day: Int {
      if puzzle.news.when.has(day) {
        surely_witnessed(puzzle, puzzle.stays[chain.steps[0].heard_in], day)
      }
    }
}

// The search takes each pair's first chance to talk, which may be a doubtful few months before they
// moved house together. So this tries the same people in their other homes, and at each
// get-together.
fn with_best_homes(puzzle: Puzzle, steps: [Step]) -> Chain {
  proved require puzzle.reading == :hopeful and puzzle.is_chain(steps)
  claim is_fair(puzzle, result) and result.steps.size == steps.size
  claim leaves_plain_links_unmarked(puzzle, result)
  claim if is_certain_trail(puzzle, steps) { result.is_unmarked() }

  var best = chain_of(puzzle, steps)
  for at in reverse 0..steps.size {
    for other in other_homes(puzzle, best.steps, at) {
      if not (puzzle.is_trail(other) and has_same_people(puzzle, other, steps)) { continue }
      if find_contradiction(other) is not none { continue }
      rival = chain_of(puzzle, other)
      if rival.rank() < best.rank() { best = rival }
    }
  }

  best
}

// Fewer guesses are better, then links that have days which are certain, then those at home, and
// then more shared time.
fn Chain.rank(self) -> (Int, Int, Int, Int, Int) {
  (
    @guess_count(),
    @links.count(link => link.certain is none),
    @links.count(link => link.gathering is not none),
    -@links.sum(link => link.years().length()),
    -@links.sum(link => link.possible.length()),
  )
}

// The steps with one of them moved to each pair of homes that its two people had, and to each
// get-together that both were at, fair or not.
fn other_homes(puzzle: Puzzle, steps: [Step], at: Size) -> List<List<Step>> {
  var others = List<List<Step>>(), moved = steps.list()
  for told_in in puzzle.stays_like(steps[at].told_in) {
    for heard_in in puzzle.stays_like(steps[at].heard_in) {
      moved[at] = Step { told_in, heard_in, day: 0 }
      others.push(as_soon_as_possible(puzzle, moved))
    }
  }

  if at == 0 { return others }
  (teller, listener) = (puzzle.stays[steps[at].told_in], puzzle.stays[steps[at].heard_in])
  heard_in =
    puzzle.stays.find_where(it => it.person == listener.person and it.home == 0) else return others
  for number, gathering in puzzle.gatherings {
    if gathering.guests.has(teller.person) and gathering.guests.has(listener.person) {
      moved[at] = Step { ..steps[at], heard_in, occasion: Occasion { gathering: number, time: 0 } }
      others.push(as_soon_as_possible(puzzle, moved))
    }
  }

  others
}

fn as_soon_as_possible(puzzle: Puzzle, take steps: List<Step>) -> List<Step> {
  var day: Int = puzzle.news.when.first
  for at in 0..steps.size {
    step = steps[at]
    if step.occasion is some(occasion) {
      from = unused_from(puzzle, steps[..at], occasion.gathering)
      steps[at] =
        first_chance(puzzle, steps[at - 1], occasion.gathering, step.heard_in, from) else break
      day = steps[at].day
      continue
    }

    for stay in [if at == 0 { step.heard_in } else { step.told_in }, step.heard_in] {
      day = max(day, puzzle.stays[stay].first_day(puzzle.reading, puzzle.memory_age))
    }

    steps[at].day = day
  }

  steps
}

// The day after the last time that these steps use the get-together, if they do.
fn unused_from(puzzle: Puzzle, steps: [Step], gathering: Size) -> Int {
  used = steps.filter_map(step => step.occasion).last_where(it => it.gathering == gathering)
    else return 0
  puzzle.gatherings[gathering].times.spans[used.time].last + 1
}

fn has_same_people(puzzle: Puzzle, a: [Step], b: [Step]) -> Bool {
  claim if result {
    a.size == b.size and every at in 0..a.size { puzzle.hearer(a[at]) == puzzle.hearer(b[at]) }
  }

  a.map(step => puzzle.hearer(step)) == b.map(step => puzzle.hearer(step))
}

fn chain_of(puzzle: Puzzle, steps: [Step]) -> Chain {
  proved require puzzle.reading == :hopeful and puzzle.is_chain(steps)
  claim is_fair(puzzle, result) and result.steps == steps
  claim leaves_plain_links_unmarked(puzzle, result)
  claim if is_certain_trail(puzzle, steps) { result.is_unmarked() }

  stay = puzzle.stays[steps[0].heard_in]
  seen = days_seen(puzzle, stay)
  Chain {
    steps,
    witness: stay.person,
    seen,
    witness_ages: witness_ages(puzzle, stay, seen),
    witness_doubts: witness_doubts(puzzle, stay),
    links: links_of(puzzle, steps),
  }
}

// News that was known everywhere could have reached the witness in any home.
fn days_seen(puzzle: Puzzle, stay: Stay) -> Span {
  (first, last) = if puzzle.news.place is none {
    (stay.old_enough_from(:hopeful, puzzle.memory_age), stay.died.last)
  } else {
    (stay.first_day(:hopeful, puzzle.memory_age), stay.last_day(:hopeful))
  }

  Span { first: max(first, puzzle.news.when.first), last: min(last, puzzle.news.when.last) }
}
