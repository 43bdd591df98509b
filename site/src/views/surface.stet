// The part of the timeline that answers to the pointer and the keys.
import extra/gestures
import ../rules/calendar { month_length, year_length }
import ../state/library
import ../state/viewing

pub view Surface(children: view()) {
  var pointers = gestures.Pointers.new()

  // A finger may only be starting to scroll the page, so it waits to move or to lift.
  fn press(event: PointerEvent) {
    if event.button != 0 { return }
    @pointers.press(event)
    if not event.touch { point_at(event) }
  }

  <div
    class="plot"
    tabindex="-1"
    on.pointerdown={press(event)}
    on.pointermove={if @pointers.move(event) is not none { point_at(event) }}
    on.pointerup={if @pointers.lift(event) { point_at(event) }}
    on.pointercancel={@pointers.cancel(event)}
    on.keydown={press_key(event)}
  >
    children()
  </div>
}

fn point_at(event: PointerEvent) {
  if event.width > 0.0 {
    viewing.move_cursor(viewing.frame.day_at(event.x / event.width))
  }
}

fn press_key(event: KeyEvent) {
  if event.ctrl or event.meta or event.alt { return }
  step = if event.shift { month_length } else { year_length }
  match event.key {
    "ArrowLeft" => viewing.move_cursor(viewing.cursor - step)
    "ArrowRight" => viewing.move_cursor(viewing.cursor + step)
    "Home" => viewing.move_cursor(viewing.first_day)
    "End" => viewing.move_cursor(library.today)
    else => return
  }

  event.prevent_default()
}
