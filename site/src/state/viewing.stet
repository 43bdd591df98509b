// Which years the timeline shows.
import ../rules/calendar { Span }
import ../rules/frame { Frame }
import ./library

// From the earliest birth or event until today.
live history = {
  starts = library.album.relatives.map(it => it.life.born.first)
    + library.family.events.map(it => it.when.span().first)
  Span { first: min(starts.min() else library.today, library.today), last: library.today }
}

pub live frame = Frame.around(@history, 0.025)
