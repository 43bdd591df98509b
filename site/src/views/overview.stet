// The whole family in miniature, with a box round the years that the timeline shows.
import ../rules/calendar { Span }
import ../state/library
import ../state/viewing

pub view Overview() {
  // How far the pointer took hold from the middle of the box, in days.
  var grip: Int? = none

  live rows = library.album.rows()
  live shown = Span { first: viewing.frame.day_at(0.0), last: viewing.frame.day_at(1.0) }

  fn drag_to(event: PointerEvent) {
    if @grip is some(offset) {
      viewing.show(viewing.frame.centered_on(day_under(event) - offset))
    }
  }

  fn press(event: PointerEvent) {
    if event.button != 0 { return }
    day = day_under(event)
    @grip = if @shown.has(day) { day - @shown.middle() } else { 0 }
    drag_to(event)
  }

  <div class="overview">
    <p class="years-shown">
      "Showing {Span { first: min(@shown.first, library.today), last: min(@shown.last, library.today) }.years_text()}"
    </p>
    <svg
      viewBox="0 -1 100 {@rows.size + 2}"
      preserveAspectRatio="none"
      role="img"
      aria-label="All the years. Drag the box to move along them."
      on.pointerdown={press(event)}
      on.pointermove={drag_to(event)}
      on.pointerup={@grip = none}
      on.pointercancel={@grip = none}
    >
      for relative in @rows {
        band = viewing.whole.band(relative.life.extent()) else continue
        <rect x={band.left} y={relative.row} width={band.width} height="0.7"/>
      }
      if viewing.whole.band(@shown) is some(box) {
        <rect class="window" x={box.left} y="-1" width={box.width} height={@rows.size + 2}/>
      }
    </svg>
  </div>
}

fn day_under(event: PointerEvent) -> Int { viewing.whole.day_at(event.x / max(event.width, 1.0)) }
