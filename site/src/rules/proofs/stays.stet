// What the claims mean by a stay's real dates, and why `surely_meet` is right about them.
part of stays

// The real dates of a stay, which the family knows only roughly.
pub data Truth { born: Day, died: Day, arrived: Day, left: Day }

// These could be the stay's real dates: each is within its span, and they come in order.
pub spec fn Stay.allows(self, truth: Truth) -> Bool {
  @born.has(truth.born)
    and @arrived.has(truth.arrived)
    and @left.has(truth.left)
    and @died.has(truth.died)
    and truth.born <= truth.arrived <= truth.left <= truth.died
}

// The first day on which both had really arrived, and were old enough.
pub spec fn both_ready(one: Truth, other: Truth, memory_age: MemoryAge) -> Int {
  max(max(one.arrived, other.arrived), max(one.born, other.born) + memory_age * year_length)
}

pub spec fn really_met(one: Truth, other: Truth, memory_age: MemoryAge) -> Bool {
  both_ready(one, other, memory_age) <= min(one.left, other.left)
}

pub spec fn always_meet(a: Stay, b: Stay, memory_age: MemoryAge) -> Bool {
  every one: Truth {
    every other: Truth {
      if a.allows(one) and b.allows(other) { really_met(one, other, memory_age) }
    }
  }
}

// Two people surely met just when there's no way for their real dates to keep them apart.
pub proof fn sure_meetings_always_happen(a: Stay, b: Stay, memory_age: MemoryAge) {
  require a.is_in_order() and b.is_in_order()
  claim surely_meet(a, b, memory_age) == always_meet(a, b, memory_age)

  if not a.surely_lasts_for(b, memory_age) { can_be_missed(a, b, memory_age) }
  if not b.surely_lasts_for(a, memory_age) { can_be_missed(b, a, memory_age) }
}

// If `a` leaves as early as can be, then `b` comes too late, or `a` is too young.
proof fn can_be_missed(a: Stay, b: Stay, memory_age: MemoryAge) {
  require a.is_in_order() and b.is_in_order() and not a.surely_lasts_for(b, memory_age)
  claim any one: Truth {
    any other: Truth {
      a.allows(one) and b.allows(other) and not really_met(one, other, memory_age)
    }
  }

  is_too_young = a.old_enough_from(:certain, memory_age) > a.last_day(:certain)
  born = if is_too_young { a.born.last } else { a.born.first }
  early = Truth {
    born,
    arrived: max(born, a.arrived.first),
    left: max(born, a.left.first),
    died: a.died.last,
  }

  late = Truth { born: b.born.last, arrived: b.arrived.last, left: b.left.last, died: b.died.last }
  prove a.allows(early) and b.allows(late) and not really_met(early, late, memory_age)
}
