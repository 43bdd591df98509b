// Which years the timeline shows, and the day that its cursor is on.
import ../rules/calendar { Day, Span }
import ../rules/frame { Frame }
import ./library

// From the earliest birth or event until today.
live history = {
  starts = library.album.relatives.map(it => it.life.born.first)
    + library.family.events.map(it => it.when.span().first)
  Span { first: min(starts.min() else library.today, library.today), last: library.today }
}

pub live frame = Frame.around(@history, 0.025)

var chosen_day: Day? = none

// The cursor stays on a real day of the timeline, and never goes into the future.
pub live first_day = Frame.around(@history, 0.025).day_at(0.0)

pub live cursor: Day =
  calendar.real_day((@chosen_day else library.today).clamp(@first_day, library.today))

pub fn move_cursor(day: Int) { @chosen_day = day.clamp(@first_day, library.today) }
