// The slow model, for tiny families that have get-togethers. A one-off ties different people's
// dates together, so this one lists every whole world, with a real year for each date.
import random
import ./get_togethers { Gathering }
import ./handover { Puzzle, Step }
import ./stays { Reading, stays_of }
import ./lives { Lives }
import ./model { Sketch, Tale, Vague, is_at_home, memory_age, real_years }
import ./places { Places }
import ./times { Times }

// The model's own picture of a get-together, which shares nothing with the code's.
pub data Party { guests: List<Size>, times: List<Vague>, is_one_off: Bool }

// Each life has the years of coming to each town and of dying, and `held` has each party's years.
pub data World { happened: Int, lives: List<List<Int>>, held: List<List<Int>> }

pub data Saga { tale: Tale, parties: List<Party>, worlds: List<World> }

const most_worlds = 600

// Those that have no worlds, or too many to try, are drawn again.
pub fn random_saga(seed: u64) -> Saga {
  var rng = random.new(seed)
  loop {
    count = 3 + rng.below(3)
    people = List.filled_by(count, at => random_guest(edit rng, (count - 1 - at) * 2))
    place: Size? = if rng.below(5) == 0 { none } else { some(people[count - 1].places[0]) }
    tale = Tale { people, when: blur(edit rng, 2 + rng.below(2)), place }
    parties = List.filled_by(1 + rng.below(3), _ => random_party(edit rng, count))
    if saga_of(tale, parties) is some(saga) { return saga }
  }
}

fn blur(edit rng: random.Rng, first: Int) -> Vague {
  Vague { first, last: first + if rng.below(3) == 0 { 1 + rng.below(3) } else { 0 } }
}

fn random_guest(edit rng: random.Rng, born: Int) -> Sketch {
  var dates = [blur(edit rng, born)].list(), places = [Size(rng.below(4))].list()
  if rng.below(2) == 0 {
    dates.push(blur(edit rng, born + 1 + rng.below(6)))
    places.push((places[0] + 1 + rng.below(3)) % 4)
  }

  dates.push(blur(edit rng, max(dates[dates.size - 1].first, born + 3 + rng.below(6))))
  Sketch { dates, places }
}

// A "year" between two times is three of the model's, so that things can happen within it.
fn random_party(edit rng: random.Rng, people: Size) -> Party {
  guests = List.filled_by(people, at => Size(at)).filter(_ => rng.below(5) < 3)
  first = 2 + rng.below(7)
  if rng.below(2) == 0 {
    return Party { guests, times: [blur(edit rng, first)], is_one_off: true }
  }

  width = rng.below(3)
  times = List.filled_by(1 + rng.below(3), at => Vague {
    first: first + at * 3,
    last: first + at * 3 + width,
  })

  Party { guests, times, is_one_off: false }
}

pub fn saga_of(tale: Tale, parties: List<Party>) -> Saga? {
  lives = tale.people.map(person => person.real_lives())
  held = parties.map(party => real_years(party.times))
  var count = tale.when.last - tale.when.first + 1
  for choices in lives + held { count *= choices.size }
  if count > most_worlds { return none }

  var worlds = List<World>()
  for happened in tale.when.first..=tale.when.last {
    for real in every_choice(lives) {
      for years in every_choice(held) {
        world = World { happened, lives: real, held: years }
        if world.has_every_guest(parties) { worlds.push(world) }
      }
    }
  }

  if worlds.is_empty() { none } else { Saga { tale, parties, worlds } }
}

fn every_choice(options: [List<List<Int>>]) -> List<List<List<Int>>> {
  last = options.last() else return [[]]
  every_choice(options[..options.size - 1]).flat_map(earlier => last.map(it => earlier + [it]))
}

fn World.has_every_guest(self, parties: [Party]) -> Bool {
  for at, party in parties {
    if party.is_one_off and not party.guests.all(it => @is_alive(it, @held[at][0])) { return false }
  }

  true
}

fn World.is_alive(self, person: Size, year: Int) -> Bool {
  @lives[person][0] <= year <= @lives[person][@lives[person].size - 1]
}

fn World.remembers(self, person: Size, year: Int) -> Bool {
  @is_alive(person, year) and year - @lives[person][0] >= memory_age
}

// The years that a date has in any world, which is how a one-off narrows it.
fn Saga.range_of(self, date: fn(World) -> Int) -> Vague {
  years = @worlds.map(world => date(world)).sorted()
  Vague { first: years[0], last: years[years.size - 1] }
}

pub fn Saga.lives(self) -> Lives {
  people = List.filled_by(@tale.people.size, at => Sketch {
    dates: List.filled_by(@tale.people[at].dates.size, date => @range_of(it => it.lives[at][date])),
    places: @tale.people[at].places,
  })

  gatherings = List.filled_by(@parties.size, at => Gathering {
    name: "Party",
    place: 0,
    guests: Set.of(@parties[at].guests),
    times: Times.of(
      List.filled_by(@parties[at].times.size, time => @range_of(it => it.held[at][time]).span())
    ),
    is_one_off: @parties[at].is_one_off,
  })

  Lives { places: Places {}, lives: people.map(person => person.life()), gatherings }
}

pub fn Saga.puzzle(self, reading: Reading) -> Puzzle {
  Lives { lives, gatherings, .. } = @lives()
  Puzzle { ..@tale.puzzle(reading), stays: stays_of(lives), gatherings }
}

// Where two people talk: in one home of each, or at a party.
pub type Venue = homes(Size, Size) | party(Size)

pub fn venue_of(puzzle: Puzzle, step: Step) -> Venue {
  if step.occasion is some(occasion) { return :party(occasion.gathering) }
  :homes(puzzle.stays[step.told_in].home, puzzle.stays[step.heard_in].home)
}

pub fn Saga.venues(self, teller: Size, listener: Size) -> List<Venue> {
  var venues = List<Venue>()
  for told_in, town in @tale.people[teller].places {
    for heard_in, other in @tale.people[listener].places {
      if town == other { venues.push(:homes(told_in, heard_in)) }
    }
  }

  for at, party in @parties {
    if party.guests.has(teller) and party.guests.has(listener) { venues.push(:party(at)) }
  }

  venues
}

// Each year, from when the teller `heard`, in which the two could talk there.
pub fn World.chances(self, teller: Size, listener: Size, venue: Venue, heard: Int) -> List<Int> {
  match venue {
    :party(at) => @held[at].filter(
      year => year >= heard and @remembers(teller, year) and @remembers(listener, year)
    )
    :homes(told_in, heard_in) => List.filled_by(30, year => Int(year)).filter(year => {
      year >= heard
        and is_at_home(@lives[teller], told_in, year)
        and is_at_home(@lives[listener], heard_in, year)
    })
  }
}

pub fn Saga.saw_it(self, world: World, person: Size, home: Size) -> Bool {
  place = @tale.place else return world.remembers(person, world.happened)
  @tale.people[person].places[home] == place
    and is_at_home(world.lives[person], home, world.happened)
}

// Someone who has the story. They can't tell it in a home before `home`, and `heard` has the year
// that they got it in each world, or none where they didn't.
pub data Holder { person: Size, home: Size, heard: List<Int?> }

pub fn Saga.tells(self, holder: Holder, listener: Size, venue: Venue) -> Holder {
  heard: List<Int?> = List.filled_by(@worlds.size, at => {
    @worlds[at].chances(holder.person, listener, venue, try holder.heard[at]).min()
  })

  Holder { person: listener, home: if venue is :homes(_, home) { home } else { 0 }, heard }
}

// The fewest people in a chain to person 0 that works in some world, or with `is_sure`, in all.
pub fn Saga.fewest(self, is_sure: Bool = false) -> Int? {
  var counts = List<Int>()
  for person, sketch in @tale.people {
    for home in 0..sketch.places.size {
      heard: List<Int?> =
        @worlds.map(it => if @saw_it(it, person, home) { it.happened } else { none })
      if @fewest_from(Holder { person, home, heard }, [person], is_sure) is some(count) {
        counts.push(count)
      }
    }
  }

  counts.min()
}

fn Saga.fewest_from(self, holder: Holder, used: [Size], is_sure: Bool) -> Int? {
  if holder.heard.all(it => it is none) or (is_sure and holder.heard.has(none)) { return none }
  if holder.person == 0 { return used.size }
  var counts = List<Int>()
  for listener in 0..@tale.people.size {
    for venue in @venues(holder.person, listener) {
      if used.has(listener) or (venue is :homes(told_in, _) and told_in < holder.home) { continue }
      counts.push(
        @fewest_from(@tells(holder, listener, venue), used + [listener], is_sure) else continue
      )
    }
  }

  counts.min()
}
