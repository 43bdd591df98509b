// The stretch of time that the timeline shows, and where days fall across it.
import ./calendar { Day, Span, month_length, year_length }

// Its edges are days, with fractions so that zooming is smooth.
pub data Frame { from: F64, to: F64 }

// A frame for these days, with this share of their length to spare on each side, and
// always enough for a vague year.
pub fn Frame.around(days: Span, margin: F64) -> Frame {
  spare = max(F64(days.length()) * margin, F64(year_length) * 1.25)
  Frame { from: F64(days.first) - spare, to: F64(days.last + 1) + spare }
}

pub fn Frame.width(self) -> F64 { @to - @from }

// How far across the frame a day begins, in percent.
pub fn Frame.percent(self, day: Int) -> F64 { (F64(day) - @from) / @width() * 100.0 }

pub fn Frame.shows(self, day: Int) -> Bool { 0.0 <= @percent(day) <= 100.0 }

// The day at this share of the way across, from 0 to 1.
pub fn Frame.day_at(self, share: F64) -> Day {
  (@from + share.clamp(0.0, 1.0) * @width()).floor()
    .to_int_clamped(0, calendar.day_of(9999, 12, 31))
}

// The timeline zooms in until it shows one year.
pub const least_width = F64(year_length)

// Enlarges the picture by `scale`, keeping still whatever is this share of the way across.
pub fn Frame.zoomed(self, scale: F64, share: F64, whole: Frame) -> Frame {
  width = min(max(@width() / scale, least_width), whole.width())
  from = @from + (@width() - width) * share
  Frame { from, to: from + width }.inside(whole)
}

// Moves on in time by this share of the frame's width.
pub fn Frame.panned(self, share: F64) -> Frame {
  Frame { from: @from + @width() * share, to: @to + @width() * share }
}

pub fn Frame.centered_on(self, day: Int) -> Frame { @panned(@percent(day) / 100.0 - 0.5) }

// Slides the frame, and shrinks it if need be, until it's all within `whole`.
pub fn Frame.inside(self, whole: Frame) -> Frame {
  if @width() >= whole.width() { return whole }
  from = max(min(@from, whole.to - @width()), whole.from)
  Frame { from, to: from + @width() }
}

// The frame that's this share of the way to another.
pub fn Frame.toward(self, other: Frame, share: F64) -> Frame {
  Frame { from: @from + (other.from - @from) * share, to: @to + (other.to - @to) * share }
}

// A part of the frame's width, in percent.
pub data Band { left: F64, width: F64 }

// The part of the frame that these days cover, or none if they're out of sight.
pub fn Frame.band(self, days: Span) -> Band? {
  (left, right) = (max(@percent(days.first), 0.0), min(@percent(days.last + 1), 100.0))
  if left < right { Band { left, width: right - left } } else { none }
}

// A narrow screen labels only the major ticks.
pub data Tick { key day: Day, label: Text, is_major: Bool }

const most_ticks = 14.0
const months_between_ticks = [1, 3, 6, 12, 24, 60, 120, 240, 600, 1200, 2400, 12_000]

pub fn Frame.ticks(self) -> List<Tick> {
  months = months_between_ticks.first_where(it => F64(it * month_length) * most_ticks >= @width())
  step = (months else 24_000) * month_length
  var ticks = List<Tick>()
  for count in (@from / F64(step)).ceil().to_int_clamped(0, 200_000)..=(@to / F64(step)).floor()
      .to_int_clamped(0, 200_000) {
    day = Day(count * step)
    month = calendar.month_of(day)
    label = if month == 1 {
      "{calendar.year_of(day)}"
    } else {
      calendar.month_name(month).first_bytes(3)
    }

    ticks.push(Tick { day, label, is_major: count % 2 == 0 })
  }

  ticks
}

// Moves places that are in order just enough to leave this gap between them, all in percent. The
// one at `fixed` stays where it is, and the gap is less if they wouldn't all fit.
pub fn spread_out(places: [F64], least_gap: F64, fixed: Size?) -> List<F64> {
  gap = min(least_gap, 100.0 / F64(places.size + 1))

  // With the gaps taken out, they only have to be in order.
  packed = List.filled_by(places.size, at => places[at] - F64(at) * gap)
  var pushed_on = copy packed, pushed_back = copy packed
  for at in 1..packed.size { pushed_on[at] = max(pushed_on[at], pushed_on[at - 1]) }
  for at in reverse 1..packed.size {
    pushed_back[at - 1] = min(pushed_back[at - 1], pushed_back[at])
  }

  List.filled_by(places.size, at => {
    var place =
      ((pushed_on[at] + pushed_back[at]) / 2.0).clamp(0.0, 100.0 - F64(places.size - 1) * gap)
    if fixed is some(anchor) and at <= anchor { place = min(place, packed[anchor]) }
    if fixed is some(anchor) and at >= anchor { place = max(place, packed[anchor]) }
    place + F64(at) * gap
  })
}
