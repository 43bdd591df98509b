// The part of the timeline that answers to the pointer and the keys.
import page
import extra/gestures
import ../rules/calendar { month_length, year_length }
import ../state/library
import ../state/viewing

pub view Surface(children: view()) {
  var pointers = gestures.Pointers.new()

  // A finger may only be starting to scroll the page, so it waits to move or to lift.
  fn press(event: PointerEvent) {
    if event.button != 0 { return }
    @pointers.press(event)
    if not event.touch { point_at(event) }
  }

  // One pointer moves the cursor, and two fingers pinch.
  fn move(event: PointerEvent) {
    motion = @pointers.move(event) else return
    if motion.pointer_count > 1 { follow(motion, event.width) } else { point_at(event) }
  }

  <div
    class="plot"
    tabindex="-1"
    on.pointerdown={press(event)}
    on.pointermove={move(event)}
    on.pointerup={if @pointers.lift(event) { point_at(event) }}
    on.pointercancel={@pointers.cancel(event)}
    on.wheel={turn_wheel(event)}
    on.keydown={press_key(event)}
  >
    children()
  </div>
}

fn point_at(event: PointerEvent) {
  if event.width > 0.0 {
    viewing.move_cursor(viewing.frame.day_at(event.x / event.width))
  }
}

// The wheel zooms, as on a map, unless it's needed to scroll the rows. A sideways swipe pans, and a
// pinch on a trackpad arrives with Ctrl held.
fn turn_wheel(event: PointerEvent) {
  is_upright = event.dy.abs() > event.dx.abs() and not event.shift
  has_hidden_rows = page.rect(".chart") is some(chart) and event.height > chart.height + 1.0
  if is_upright and has_hidden_rows and not (event.ctrl or event.meta) { return }
  event.prevent_default()
  follow(gestures.wheel(event, always_zooms: is_upright), event.width)
}

fn follow(motion: gestures.Motion, width: F64) {
  if width <= 0.0 { return }
  panned = viewing.frame.panned(-motion.dx / width)
  viewing.show(panned.zoomed(motion.scale, motion.x / width, viewing.whole))
}

fn press_key(event: KeyEvent) {
  if event.ctrl or event.meta or event.alt { return }
  step = if event.shift { month_length } else { year_length }
  match event.key {
    "ArrowLeft" => viewing.go_to(viewing.cursor - step)
    "ArrowRight" => viewing.go_to(viewing.cursor + step)
    "Home" => viewing.go_to(viewing.first_day)
    "End" => viewing.go_to(library.today)
    "+" | "=" => viewing.zoom_by(2.0)
    "-" => viewing.zoom_by(0.5)
    "0" => viewing.zoom_by(0.0)
    else => return
  }

  event.prevent_default()
}
