// Real dates that keep two people apart, for any two who don't surely meet.
part of handover

// If `a` leaves as early as can be, then `b` comes too late, or `a` is too young.
proof fn can_be_missed(a: Stay, b: Stay, memory_age: MemoryAge) {
  require a.is_in_order() and b.is_in_order() and not a.surely_lasts_for(b, memory_age)
  claim any one: Truth {
    any other: Truth {
      a.allows(one) and b.allows(other) and not really_met(one, other, memory_age)
    }
  }

  is_too_young = a.old_enough_from(:certain, memory_age) > a.last_day(:certain)
  born = if is_too_young { a.born.last } else { a.born.first }
  early = Truth {
    born,
    arrived: max(born, a.arrived.first),
    left: max(born, a.left.first),
    died: a.died.last,
  }

  late = Truth { born: b.born.last, arrived: b.arrived.last, left: b.left.last, died: b.died.last }
  prove a.allows(early) and b.allows(late) and not really_met(early, late, memory_age)
}
