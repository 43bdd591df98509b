// A life as a bar, colored by where it was lived, and striped where its dates are vague.
import ../rules/calendar { Span }
import ../rules/life { Life }
import ../state/library
import ../state/viewing

const place_colors = 10

pub view LifeBar(life: Life) {
  for at, home in life.homes key at {
    // A move is drawn in the middle of the days that it could have been on.
    first = if at == 0 { home.arrived.first } else { home.arrived.middle() }
    last = if at + 1 == life.homes.size { home.left.last } else { home.left.middle() }
    <Stretch
      days={Span { first, last: max(first, last) }}
      class="home"
      class.is-first={at == 0 and viewing.frame.shows(first)}
      class.is-last={at + 1 == life.homes.size and viewing.frame.shows(last)}
      data-color={color_of(home.place)}
    >
      if home.place is not none { <span>{library.album.lives.place_name(home.place)}</span> }
    </Stretch>
  }
  for at, date in life.homes.map(home => home.arrived) + [life.died] key at {
    if not date.is_one_day() { <Stretch days={date} class="vague"/> }
  }
}

// A box that covers these days across the timeline, if any of them are in sight.
pub view Stretch(days: Span, children: view(), ...div) {
  if viewing.frame.band(days) is some(band) {
    <div style.left="{band.left}%" style.width="{band.width}%" ...>children()</div>
  }
}

// The style sheet has a color for each of these numbers, and gray for a place that isn't known.
pub fn color_of(place: Size?) -> Int? { (try place) % place_colors }
