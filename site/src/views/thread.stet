// The story's red thread, drawn over the lives that it passes through.
import ../rules/calendar { Day }
import ../rules/chain { Chain }
import ../rules/frame { spread_out }
import ../rules/links { Link }
import ../rules/wording
import ../state/library
import ../state/panel
import ../state/telling
import ../state/viewing
import ./bars { Stretch }

// The thread drops to each person on the day that they hear, and runs along their life to the next.
// It's drawn over all the rows, or over `only_row`, from which the others are then counted.
pub view Thread(chain: Chain, only_row: Size? = none) {
  live top = F64(only_row else 0)
  live row_count = if only_row is none { F64(library.album.relatives.size) } else { 1.0 }
  live rows = chain.people().map(person => row_of(person) - @top)
  live days = telling.days + [library.today]
  live drawn_until = if viewing.is_playing { viewing.cursor } else { library.today }

  for at, link in chain.links key at {
    (from, to) = (@rows[at], @rows[at + 1])
    if crosses(from, to, @row_count) { <SharedYears link={link} from={from} to={to}/> }
  }
  <svg class="thread" viewBox="0 0 100 {@row_count}" preserveAspectRatio="none" aria-hidden="true">
    for at, row in @rows key at {
      (heard, told) = (@days.get(at) else continue, @days.get(at + 1) else continue)
      from = if at == 0 { -1.0 - @top } else { @rows[at - 1] + 0.5 }
      if heard > @drawn_until or not crosses(from, row, @row_count) { continue }
      is_guess = if at == 0 {
        not chain.witness_doubts.is_empty()
      } else {
        chain.links[at - 1].is_guess()
      }
      <line
        class="drop"
        class.is-guess={is_guess}
        x1={across(heard)}
        x2={across(heard)}
        y1={from}
        y2={row + 0.5}
      />
      <line
        class="run"
        x1={across(heard)}
        x2={across(min(told, @drawn_until))}
        y1={row + 0.5}
        y2={row + 0.5}
      />
    }
  </svg>
  for at, link in chain.links key at {
    day = @days.get(at + 1) else continue
    if day <= @drawn_until and viewing.frame.shows(day) and 0.0 <= @rows[at] < @row_count {
      <Knot at={at} link={link} day={day} row={@rows[at]}/>
    }
  }
}

// Whether a line between two rows touches any of those that are drawn.
fn crosses(from: F64, to: F64, row_count: F64) -> Bool {
  max(from, to) >= 0.0 and min(from, to) < row_count
}

// Far-off points are brought in close, since a browser draws very long dashed lines badly.
fn across(day: Day) -> F64 { viewing.frame.percent(day).clamp(-5.0, 105.0) }

fn row_of(person: Size) -> F64 { F64(library.album.relatives.get(person)?.row else 0) }

// A paler fringe shows how much longer a sure link's years may have been.
view SharedYears(link: Link, from: F64, to: F64) {
  <div
    style.--first-row="{min(from, to)}"
    style.--last-row="{max(from, to)}"
    style.display="contents"
  >
    if not link.is_guess() { <Stretch days={link.possible} class="fringe"/> }
    <Stretch days={link.years()} class="shared" class.is-guess={link.is_guess()}/>
  </div>
}

// The knot hangs from the teller's bar, and the style sheet keeps it off the bars of other people.
view Knot(at: Size, link: Link, day: Day, row: F64) {
  // Zoomed in, the knot moves to the start of the shared years, and leaves their middle to the
  // ages. If they're too short for that, it steps aside while the cursor is on its day.
  live start: F64? = if viewing.frame.band(link.years()) is some(band) and band.width > 40.0 {
    max(band.left, 4.0)
  } else {
    none
  }

  <button
    class="knot step-number plain"
    class.is-guess={link.is_guess()}
    class.is-above-listener={row_of(link.listener) == row_of(link.teller) + 1.0}
    class.is-by-tag={@start is none and viewing.cursor == day}
    aria-label="Handover {at + 1} on the timeline"
    data-tip={wording.shared_years_text(library.album, link)}
    style.left="{@start else across(day)}%"
    style.--row="{row}"
    on.pointerdown={event.stop_propagation()}
    on.click={telling.zoom_to_link(at)}
  >
    "{at + 1}"
    if link.is_guess() { "?" }
  </button>
}

// A pin on the ruler for each event. The chosen one is where the thread starts, and the rest make
// room for each other. That takes a bigger share of a narrow ruler, so the style sheet picks which.
pub view EventPins() {
  live shown = telling.events
    .filter(it => viewing.frame.shows(telling.day_for(it)))
    .sorted_by(it => telling.day_for(it))
  live chosen = @shown.find_where(it => it.id == telling.event?.id)
  live places = @shown.map(it => across(telling.day_for(it)))
  live narrow = spread_out(@places, 7.5, @chosen)
  live medium = spread_out(@places, 4.5, @chosen)
  live wide = spread_out(@places, 2.5, @chosen)

  for at, happening in @shown {
    <button
      class="pin plain"
      aria-label="{happening.title} on the timeline"
      aria-pressed={at == @chosen}
      data-tip={happening.title}
      style.--narrow="{@narrow[at]}%"
      style.--medium="{@medium[at]}%"
      style.--wide="{@wide[at]}%"
      on.pointerdown={event.stop_propagation()}
      on.click={panel.show_event(happening.id)}
    >
      "★"
    </button>
  }
}
