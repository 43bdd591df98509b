// The times that something was held, each of which is known only to lie in some span of days.
import ./calendar { Day, Span, is_real }

pub type Times { pub readonly spans: List<Span> }
  claim are_apart(@spans)

// Each is over before the next can begin.
pub spec fn are_apart(spans: [Span]) -> Bool {
  every later, span in spans {
    every earlier in 0..later { spans[earlier].last < span.first }
  }
}

pub fn Times.of(spans: [Span]) -> Times {
  proved require are_apart(spans)
  claim result.spans == spans

  Times { spans }
}

// The same times, knowing more closely when one of them was.
pub fn Times.narrowed(self, at: Size, days: Span) -> Times {
  proved require at < @spans.size
    and @spans[at].first <= days.first
    and days.last <= @spans[at].last

  var spans = copy @spans
  spans[at] = days
  Times { spans }
}

// It could have been held on this day.
pub spec fn Times.has(self, day: Int) -> Bool {
  any span in @spans { span.has(day) }
}

pub spec fn Times.have_real_ends(self) -> Bool {
  every span in @spans { span.has_real_ends() }
}

// How many of the times were surely over before this day.
pub fn Times.count_over(self, day: Int) -> Size {
  claim result <= @spans.size and every at, span in @spans { (at < result) == (span.last < day) }

  @spans.partition_point(span => span.last < day)
}

// How many of them could have been held before this day.
pub fn Times.count_begun(self, day: Int) -> Size {
  claim result <= @spans.size and every at, span in @spans { (at < result) == (span.first < day) }

  @spans.partition_point(span => span.first < day)
}

// From the first day to the last, between these two, on which it could have been held.
pub fn Times.days_within(self, first: Int, last: Int) -> Span? {
  claim every day: Int {
    if first <= day <= last and @has(day) { result is some(days) and days.has(day) }
  }

  claim if result is some(days) {
    first <= days.first and days.last <= last and @has(days.first) and @has(days.last)
  }

  claim if result is some(days) and @have_real_ends() {
    (if is_real(first) { is_real(days.first) }) and if is_real(last) { is_real(days.last) }
  }

  (from, to) = (@count_over(first), @count_begun(last + 1))
  if first > last or from >= to { return none }
  Span { first: max(first, @spans[from].first), last: min(last, @spans[to - 1].last) }
}

// The same, for just the times that are sure to have been between those days.
pub fn Times.whole_within(self, first: Int, last: Int) -> Span? {
  claim every span in @spans {
    if first <= span.first and span.last <= last {
      result is some(days) and days.first <= span.first and span.last <= days.last
    }
  }

  claim if result is some(days) {
    first <= days.first
      and days.last <= last
      and (any span in @spans { span.first == days.first and span.last <= days.last })
      and any span in @spans { span.last == days.last }
  }

  (from, to) = (@count_begun(first), @count_over(last + 1))
  if from >= to { return none }
  Span { first: @spans[from].first, last: @spans[to - 1].last }
}

// A day to stand for the times within `days`. It's in the first only if there's no other.
pub fn Times.typical_day(self, days: Span) -> Day {
  require @count_over(days.first) < @count_begun(days.last + 1)
  claim days.has(result) and @has(result)
  claim if @have_real_ends() and is_real(days.last) { is_real(result) }

  middle = @spans[(@count_over(days.first) + @count_begun(days.last + 1)) / 2]
  Span { first: max(days.first, middle.first), last: min(days.last, middle.last) }.typical_day()
}
