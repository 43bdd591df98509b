// What narrowing a life's dates keeps true.
part of lives

// The real days are within these spans, in order, and no later than today.
spec fn fits(real: [Day], dates: [Span], today: Day) -> Bool {
  real.size == dates.size and every at, day in real {
    dates[at].has(day) and day <= today and (at == 0 or real[at - 1] <= day)
  }
}

// The spans so far start in order, and have lost no day that could be the real one.
spec fn starts_are_narrowed(dates: [Span], typed: [Span], today: Day) -> Bool {
  dates.size <= typed.size
    and (every at, date in dates {
      typed[at].first <= date.first
        and every earlier in 0..at { dates[earlier].first <= date.first }
    })
    and every real: List<Day> {
      if fits(real, typed, today) {
        every at, date in dates { date.has(real[at]) and date.last <= typed[at].last }
      }
    }
}

spec fn have_real_ends(dates: [Span]) -> Bool {
  every date in dates { date.has_real_ends() }
}
