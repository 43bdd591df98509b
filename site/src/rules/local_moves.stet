// Moving house within a town isn't leaving it.
import ./calendar { Day }
import ./life { Life }

part proofs/local_moves

// The same life, with one home for each unbroken time in a place. The moves that are left out have
// already narrowed the other dates, so they still show that the person was alive.
pub fn without_local_moves(life: Life) -> Life {
  claim is_joined_at(arrivals(life), result, life)
  claim every at in 1..result.homes.size { not is_local_move(result, at) }
  claim if life.has_real_dates() { result.has_real_dates() }

  homes = arrivals(life).map(at => life.homes[at])
  dates = homes.map(home => home.arrived) + [life.died]
  Life.of(dates, homes.map(home => home.place), gone_on: life.gone_on)
}

// `joined` has a home for each of these homes of `life`, which runs on until the next.
spec fn is_joined_at(starts: [Size], joined: Life, life: Life) -> Bool {
  joined.died == life.died
    and joined.homes.size == starts.size
    and starts[0] == 0
    and every at, start in starts {
      start < life.homes.size
        and joined.homes[at].place == life.homes[start].place
        and joined.homes[at].arrived == life.homes[start].arrived
        and every earlier in 0..at { starts[earlier] < start }
    }
}

// Two places that nobody knows aren't taken to be the same.
fn is_local_move(life: Life, to: Size) -> Bool {
  require to < life.homes.size

  to > 0 and life.homes[to].place is not none and life.homes[to].place == life.homes[to - 1].place
}

// The positions of the homes that begin a time in a place.
fn arrivals(life: Life) -> List<Size> {
  claim result.size > 0 and result[0] == 0
  claim every start in result { start < life.homes.size }
  claim every at in 1..life.homes.size {
    (from, to) = (life.homes[at - 1].place, life.homes[at].place)
    result.has(at) == (to is none or to != from)
  }

  claim every later, start in result {
    every earlier in 0..later { result[earlier] < start }
  }

  claim every at in 1..result.size {
    life.homes[result[at] - 1].place == life.homes[result[at - 1]].place
  }

  var starts: List<Size> = [0]
  for at in 1..life.homes.size {
    invariant starts.size > 0
      and life.homes[at - 1].place == life.homes[starts[starts.size - 1]].place

    if not is_local_move(life, at) { starts.push(at) }
  }

  starts
}
