// Which years the timeline shows, and the day that its cursor is on.
import ../rules/calendar { Day, Span }
import ../rules/frame { Frame, least_width }
import ./library

const glide_ms = 450.0
const leg_ms = 1500.0

var zoomed: Frame? = none
var chosen_day: Day? = none

// From the earliest birth or event until today.
live history = {
  births = library.album.relatives.map(it => it.life.born.first)
  events = library.family.events.map(it => it.when.span().first)
  Span {
    first: min((births + events).min() else library.today, library.today),
    last: library.today,
  }
}

pub live whole = Frame.around(@history, 0.025)
pub live frame = (@zoomed else @whole).inside(@whole)
pub live can_zoom_in = @frame.width() > least_width + 1.0
pub live can_zoom_out = @frame.width() < @whole.width() - 1.0

// The cursor stays on a real day of the timeline, and never goes into the future.
pub live first_day = @whole.day_at(0.0)

pub live cursor: Day =
  calendar.real_day((@chosen_day else library.today).clamp(@first_day, library.today))

pub live is_playing = play.running

pub fn move_cursor(day: Int) {
  play.stop()
  @chosen_day = day.clamp(@first_day, library.today)
}

// Moves the cursor, and brings the frame along if it would be left behind.
pub fn go_to(day: Int) {
  move_cursor(day)
  if not @frame.shows(@cursor) { show(@frame.centered_on(@cursor)) }
}

pub fn show(frame: Frame) {
  glide_to.stop()
  @zoomed = frame.inside(@whole)
}

// Zooms about the cursor if that's in sight. A scale of 0 shows everything.
pub fn zoom_by(scale: F64) {
  share = if @frame.shows(@cursor) { @frame.percent(@cursor) / 100.0 } else { 0.5 }
  if scale == 0.0 { glide_to(none) } else { show(@frame.zoomed(scale, share, @whole)) }
}

// With no target, it zooms all the way out, and stays that way as the family grows.
pub action glide_to(target: Frame?) {
  restart if running

  (start, end) = (@frame, (target else @whole).inside(@whole))
  if start != end and not Window.matches_media("(prefers-reduced-motion: reduce)") {
    began = await Window.next_frame()
    loop {
      share = (await Window.next_frame() - began) / glide_ms
      if share >= 1.0 { break }
      @zoomed = start.toward(end, eased(share))
    }
  }

  @zoomed = target
}

// Zooms in on some years that two people shared, and scrolls to their rows.
pub fn visit(years: Span, day: Day, ids: [Int]) {
  move_cursor(day)
  glide_to(Frame.around(years, 0.3))
  for id in ids { Window.scroll_into_view("lane-{id}") }
}

// Brings a person's whole life into sight.
pub fn show_life(id: Int) {
  glide_to(none)
  Window.scroll_into_view("lane-{id}")
}

// Sweeps the cursor from each of these days to the next, with a rest at each.
pub action play(days: List<Day>) {
  restart if running

  glide_to(none)
  for at, day in days {
    from = days[max(at - 1, 0)]
    began = await Window.next_frame()
    while from < day {
      share = (await Window.next_frame() - began) / leg_ms
      if share >= 1.0 { break }
      @chosen_day = from + (F64(day - from) * eased(share)).to_int_clamped(0, day - from)
    }

    @chosen_day = day
    await sleep(700ms)
  }
}

fn eased(share: F64) -> F64 { share * share * (3.0 - 2.0 * share) }
