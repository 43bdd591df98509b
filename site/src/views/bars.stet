// A life as a bar, colored by where it was lived, and striped where its dates are vague.
import ../rules/calendar { Span, year_length }
import ../rules/frame { Band }
import ../rules/life { Life }
import ../rules/times { Times }
import ../rules/wording
import ../state/library
import ../state/viewing
import ./cursor

const place_colors = 10

pub view LifeBar(life: Life) {
  live tag = cursor.age_text(life)

  for at, home in life.homes key at {
    // A move is drawn in the middle of the days that it could have been on.
    first = if at == 0 { home.arrived.first } else { home.arrived.middle() }
    last = if at + 1 == life.homes.size { home.left.last } else { home.left.middle() }
    days = Span { first, last: max(first, last) }
    <Stretch
      days={days}
      class="home"
      class.is-first={at == 0 and viewing.frame.shows(first)}
      class.is-last={at + 1 == life.homes.size and viewing.frame.shows(last)}
      data-color={color_of(home.place)}
    >
      if home.place is not none and viewing.frame.band(days) is some(band) {
        <PlaceName name={library.album.lives.place_name(home.place)} band={band} tag={@tag}/>
      }
    </Stretch>
  }
  for at, date in life.homes.map(home => home.arrived) + [life.died] key at {
    if not date.is_one_day() { <Stretch days={date} class="vague"/> }
  }
}

// Even on a phone, any name or age tag fits in this much of the frame, in percent.
const ample_width = 30.0

// The style sheet keeps a name to one side of an age tag. Most are far from theirs, or have no room
// to show anyway, and leaving those alone keeps the cursor quick.
view PlaceName(name: Str, band: Band, tag: Text?) {
  live before_tag = cursor.left - band.left
  live is_near = band.width > 1.0 and -ample_width < @before_tag < band.width + ample_width
  live letters = if @is_near { tag?.char_count() } else { none }

  <div
    class="place"
    class.is-by-tag={@letters is not none}
    class.is-after-tag={@letters is not none and @before_tag < min(band.width / 2.0, ample_width)}
    style.--start="{band.left}"
    style.--width="{band.width}"
    style.--tag-at="{if @letters is none { 0.0 } else { cursor.left }}"
    style.--tag-letters="{@letters else 0}"
  >
    <span>{name}</span>
  </div>
}

// Along the top of a guest's bar, a diamond for each one-off and a dot for each time of a yearly
// one.
pub view GatheringMarks(person: Size, life: Life) {
  for at, gathering in library.album.lives.gatherings key at {
    if not gathering.guests.has(person) { continue }
    days = gathering.times.days_within(life.born.first, life.died.last) else continue
    label = wording.meeting_text(library.album, at, gathering.place, days)
    if gathering.is_one_off {
      <Stretch
        days={days}
        class="gathering one-off"
        role="img"
        aria-label={label}
        data-tip={label}
      />
    } else {
      <Dots times={gathering.times} days={days} label={label}/>
    }
  }
}

// One box has all the dots that are in sight, a year apart, since there may be thousands of them.
view Dots(times: Times, days: Span, label: Str) {
  frame = viewing.frame
  from = times.count_over(max(days.first, frame.day_at(0.0) - year_length))
  to = times.count_begun(min(days.last, frame.day_at(1.0) + year_length) + 1)

  if from >= to { return }

  end = times.spans[to - 1].middle() + year_length / 2
  left = frame.percent(end - (to - from) * year_length)

  <div
    class="gathering yearly"
    role="img"
    aria-label={label}
    data-tip={label}
    style.left="{left}%"
    style.width="{frame.percent(end) - left}%"
    style.--count="{to - from}"
  ></div>
}

// A box that covers these days across the timeline, if any of them are in sight.
pub view Stretch(days: Span, children: view(), ...div) {
  if viewing.frame.band(days) is some(band) {
    <div style.left="{band.left}%" style.width="{band.width}%" ...>children()</div>
  }
}

// The style sheet has a color for each of these numbers, and gray for a place that isn't known.
pub fn color_of(place: Size?) -> Int? { (try place) % place_colors }
