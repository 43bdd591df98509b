// A slow, plain model of the whole question, on tiny families. It knows nothing of stays or
// readings: it tries every real life that each person could have had, a year at a time.
import random
import ./calendar { Span, year_length }
import ./handover { News, Puzzle }
import ./stays { Reading, stays_of }
import ./life { Life }

pub const memory_age = 2

// A date that's one of the years from `first` to `last`.
pub data Vague { first: Int, last: Int }

pub fn exactly(year: Int) -> Vague { Vague { first: year, last: year } }

// The dates are a birth, then a move to each place after the first, and then a death.
pub data Sketch { dates: List<Vague>, places: List<Size> }
pub data Tale { people: List<Sketch>, when: Vague, place: Size? }

// Each person is born a little before the last, so that stories need several tellers.
pub fn random_tale(seed: u64) -> Tale {
  var rng = random.new(seed)
  count = 2 + rng.below(4)
  people = List.filled_by(count, at => random_sketch(edit rng, (count - 1 - at) * 2))
  first = 2 + rng.below(3)
  place: Size? = if rng.below(4) == 0 { none } else { Size(rng.below(2)) }
  Tale { people, when: Vague { first, last: first + rng.below(2) }, place }
}

fn random_sketch(edit rng: random.Rng, born: Int) -> Sketch {
  homes = 1 + rng.below(3)
  var dates = [Vague { first: born, last: born + rng.below(2) }].list()
  for _ in 0..homes {
    before = dates[dates.size - 1]
    first = before.first + if homes == 1 { 3 + rng.below(4) } else { rng.below(4) }
    dates.push(Vague { first, last: max(before.last, first + rng.below(2)) })
  }

  Sketch { dates, places: List.filled_by(homes, _ => Size(rng.below(2))) }
}

// Here people move about within a few vague years, so that many stays have no day that's certain.
pub fn restless_tale(seed: u64) -> Tale {
  var rng = random.new(seed)
  people = List.filled_by(2 + rng.below(3), at => restless_sketch(edit rng, is_child: at == 0))
  first = 2 + rng.below(4)
  place: Size? = if rng.below(4) == 0 { none } else { Size(rng.below(3)) }
  Tale { people, when: Vague { first, last: first + rng.below(2) }, place }
}

fn restless_sketch(edit rng: random.Rng, is_child: Bool = false) -> Sketch {
  homes = 1 + rng.below(4)
  born = if is_child { 3 + rng.below(3) } else { rng.below(3) }
  var dates = [Vague { first: born, last: born + rng.below(2) }].list()
  for home in 1..=homes {
    before = dates[home - 1]
    first = max(before.first, if home == homes { 7 + rng.below(5) } else { 4 + rng.below(5) })
    dates.push(Vague { first, last: max(before.last, first + rng.below(3)) })
  }

  Sketch { dates, places: List.filled_by(homes, _ => Size(rng.below(3))) }
}

// Here the story has to get from place 4 to place 0. Each traveler makes some of those journeys in
// the wrong order, within the same two years, so it often seems to get through by one of them
// twice.
pub fn tangled_tale(seed: u64) -> Tale {
  var rng = random.new(seed), people = [settler(0), settler(4)].list()
  for place in 1..4 {
    if rng.below(2) == 0 { people.push(settler(place)) }
  }

  for _ in 0..2 + rng.below(3) {
    var places = List<Size>()
    for to in 0..4 {
      if rng.below(3) > 0 { places.extend([to + 1, to]) }
    }

    if not places.is_empty() { people.push(traveler(places, from: 10 + rng.below(3) / 2)) }
  }

  Tale { people, when: exactly(3), place: 4 }
}

pub fn traveler(places: List<Size>, from: Int = 10) -> Sketch {
  moves = List.filled(places.size - 1, Vague { first: from, last: 11 })
  Sketch { dates: [exactly(0)].list() + moves + [exactly(12)], places }
}

pub fn settler(place: Size) -> Sketch {
  Sketch { dates: [exactly(0), exactly(12)], places: [place] }
}

pub fn tales_of_both_kinds(count: Size) -> List<Tale> {
  List.filled_by(count, at => if at % 2 == 0 {
    random_tale(u64(at))
  } else {
    restless_tale(u64(at))
  })
}

pub fn Vague.span(self) -> Span {
  Span { first: @first * year_length, last: @last * year_length }
}

pub fn Sketch.life(self) -> Life {
  Life.of(@dates.map(date => date.span()), @places.map(place => some(place)))
}

pub fn Tale.puzzle(self, reading: Reading) -> Puzzle {
  stays = stays_of(@people.map(person => person.life()))
  Puzzle {
    stays,
    news: News { when: @when.span(), place: @place },
    listener: 0,
    memory_age,
    reading,
  }
}

// Every way to pick real years, in order, for these dates.
pub fn real_years(dates: [Vague]) -> List<List<Int>> {
  date = dates.last() else return [[]]
  var lives = List<List<Int>>()
  for earlier in real_years(dates[..dates.size - 1]) {
    for year in max(date.first, earlier.last() else 0)..=date.last { lives.push(earlier + [year]) }
  }

  lives
}

// Which of the dates bring someone to a new town. Moving house within one doesn't.
pub fn Sketch.arrivals(self) -> List<Size> {
  List
    .filled_by(@places.size, at => Size(at))
    .filter(at => at == 0 or @places[at] != @places[at - 1])
}

pub fn Sketch.towns(self) -> List<Size> { @arrivals().map(at => @places[at]) }

// The years of coming to each town and of dying, for every way that all the dates could fall.
pub fn Sketch.real_lives(self) -> List<List<Int>> {
  arrivals = @arrivals()
  Set.of(real_years(@dates).map(real => arrivals.map(at => real[at]) + [real[@places.size]])).keys()
}

// The same person, up to when they leave that town.
pub fn Sketch.until_leaving(self, town: Size) -> Sketch {
  homes = @arrivals().get(town + 1) else @places.size
  Sketch { dates: @dates[..homes + 1], places: @places[..homes] }
}

pub fn is_at_home(real: [Int], home: Size, year: Int) -> Bool {
  real[home] <= year <= real[home + 1] and year - real[0] >= memory_age
}

// Somewhere that the story could be heard. With no place, it's everywhere.
data Telling { place: Size?, year: Int }

// The fewest people who could have carried the story to person 0, if there's any way.
pub fn Tale.fewest(self) -> Int? {
  @fewest_after(
    List.filled_by(@when.last - @when.first + 1, at => Telling {
      place: @place,
      year: @when.first + at,
    }),
    [],
  )
}

fn Tale.fewest_after(self, heard: [Telling], used: [Size]) -> Int? {
  var counts = List<Int>()
  for at, person in @people {
    if used.has(at) { continue }
    told = person.retellings(heard)
    if told.is_empty() { continue }
    if at == 0 { return 1 }
    if @fewest_after(told, used + [at]) is some(rest) { counts.push(1 + rest) }
  }

  counts.min()
}

// Wherever this person could tell the story, having heard any one of these tellings.
fn Sketch.retellings(self, heard: [Telling]) -> List<Telling> {
  var told = Set<Telling>()
  for real in real_years(@dates) {
    var has_heard = false
    for home, place in @places {
      for year in real[home]..=real[home + 1] {
        if not is_at_home(real, home, year) { continue }
        if heard.any(it => it.year == year and (it.place else place) == place) { has_heard = true }
        if has_heard { _ = told.add(Telling { place, year }) }
      }
    }
  }

  told.keys()
}

// One way that things could have gone for someone: their real dates, and when they got the story.
pub data Bearer { real: List<Int>, heard: Int }

// The first year in which the teller has the story and the two are at home together.
fn Bearer.tells(self, told_in: Size, listener: [Int], heard_in: Size) -> Int? {
  for year in @heard..=@real[told_in + 1] {
    if is_at_home(@real, told_in, year) and is_at_home(listener, heard_in, year) { return year }
  }

  none
}

// Every way that telling this person could go. Where it doesn't work, there's a none.
pub fn Sketch.hearings(self, heard_in: Size, tellers: [Bearer], told_in: Size) -> List<Bearer?> {
  var outcomes = Set<Bearer?>()
  for real in @real_lives() {
    for teller in tellers {
      _ = outcomes.add(teller.tells(told_in, real, heard_in).map(heard => Bearer { real, heard }))
    }
  }

  outcomes.keys()
}

// Each of this person's real lives, with each year in which they might have got a story.
pub fn Sketch.bearers(self, when: Vague) -> List<Bearer> {
  @real_lives().flat_map(real => {
    List.filled_by(when.last - when.first + 1, at => Bearer { real, heard: when.first + at })
  })
}

pub fn Sketch.always_meets(self, home: Size, other: Sketch, other_home: Size) -> Bool {
  not other.hearings(other_home, @bearers(exactly(0)), home).has(none)
}

// The fewest people in a chain that works from end to end, whichever real lives they had.
pub fn Tale.fewest_sure(self) -> Int? {
  var counts = List<Int>()
  for at, person in @people {
    bearers = person.bearers(@when)
    for home, place in person.towns() {
      is_witness = bearers.all(it => if @place is none {
        it.real[0] + memory_age <= it.heard <= it.real[it.real.size - 1]
      } else {
        place == @place and is_at_home(it.real, home, it.heard)
      })

      if is_witness and @fewest_sure_from([at], home, bearers) is some(count) { counts.push(count) }
    }
  }

  counts.min()
}

// The last person in `chain` got the story in `home`, in one of the ways that `bearers` lists.
fn Tale.fewest_sure_from(self, chain: [Size], home: Size, bearers: [Bearer]) -> Int? {
  teller = chain[chain.size - 1]
  if teller == 0 { return chain.size }
  var counts = List<Int>()
  towns = @people[teller].towns()
  for told_in in home..towns.size {
    for at, person in @people {
      for heard_in, place in person.towns() {
        if chain.has(at) or place != towns[told_in] { continue }
        outcomes = person.hearings(heard_in, bearers, told_in)
        if outcomes.has(none) { continue }
        count = @fewest_sure_from(chain + [at], heard_in, outcomes.filter_map(it => it))
        counts.push(count else continue)
      }
    }
  }

  counts.min()
}
