// Why leaving out the moves within a town neither loses nor adds any real dates.
part of local_moves

// Someone's real dates, without the moves that were within a town.
spec fn town_dates(starts: [Size], real: [Day]) -> [Day] {
  require real.size > 0 and every start in starts { start < real.size }

  starts.map(at => real[at]) + [real[real.size - 1]]
}

pub proof fn real_dates_are_kept(life: Life, joined: Life, starts: [Size], real: [Day]) {
  require is_joined_at(starts, joined, life) and life.allows(real)
  claim joined.allows(town_dates(starts, real))

  dates_keep_their_order(real, real.size)
  prove every at, start in starts { town_dates(starts, real)[at] == real[start] }
}

proof fn dates_keep_their_order(real: [Day], count: Size) {
  require count <= real.size and every at in 1..real.size { real[at - 1] <= real[at] }
  claim every later in 0..count {
    every earlier in 0..later { real[earlier] <= real[later] }
  }

  if count > 0 { dates_keep_their_order(real, count - 1) }
}

// Each move within a town can be as soon after coming there as its date allows.
pub proof fn no_dates_are_added(life: Life, joined: Life, starts: [Size], kept: [Day]) {
  require is_joined_at(starts, joined, life) and joined.allows(kept)
  require life.homes.size < Size.max_items()
  claim any real: List<Day> { life.allows(real) and town_dates(starts, real) == kept }

  moves = range_list(0, life.homes.size).map(at => soonest_move(life, starts, kept, at))
  real = moves + [kept[starts.size]]
  prove every at, start in starts { town_of(starts, start) == at and real[start] == kept[at] }
  prove every at in 1..life.homes.size {
    town_of(starts, at) == town_of(starts, at - 1)
      or (town_of(starts, at) == town_of(starts, at - 1) + 1 and starts[town_of(starts, at)] == at)
  }

  prove every at, home in life.homes {
    home.arrived.has(real[at]) and real[at] <= kept[town_of(starts, at) + 1]
  }

  prove life.allows(real)
  prove town_dates(starts, real) == kept
}

spec fn soonest_move(life: Life, starts: [Size], kept: [Day], at: Size) -> Day {
  require at < life.homes.size and 0 < starts.size < kept.size and starts[0] == 0

  max(life.homes[at].arrived.first, kept[town_of(starts, at)])
}

spec fn town_of(starts: [Size], home: Size) -> Int {
  opaque

  require starts.size > 0 and starts[0] == 0
  claim 0 <= result < starts.size and starts[result] <= home
  claim every later in result + 1..starts.size { home < starts[later] }

  starts.find_last_where(start => start <= home) else 0
}
