// Where a finger is on the screen itself. An event's own position is measured from the window, and
// once the page is pinched larger, scrolling pans the window under a finger that hasn't moved.
import browser
import ../drawing/paths { Point }

pub fn is_pinched() -> Bool { (window.visual_viewport?.scale else 1.0) > 1.0 }

pub fn point_at(client_x: F64, client_y: F64) -> Point {
  shown = window.visual_viewport else return Point(client_x, client_y)
  Point(client_x - shown.offset_left, client_y - shown.offset_top)
}

// A second tap lands within this many pixels of the first, and this soon after it.
const tap_reach = 40.0
const tap_time = 1s

var first_tap: Point? = none

// For when a tap has brought something else under the finger. Stet drops a quick second press by
// itself, but still gives it the focus, so a stray Enter would then press that control.
pub fn ignore_second_tap(point: Point) { @first_tap = point }

task catch_second_tap {
  run while @first_tap is not none

  window.on_pointerdown(event => ignore_if_near(event), capture: true)
  window.on_mousedown(event => ignore_if_near(event), capture: true)
  window.on_click(event => ignore_if_near(event), capture: true)
  await sleep(tap_time)
  @first_tap = none
}

fn ignore_if_near(event: MouseEvent) {
  first = @first_tap else return
  point = point_at(event.client_x, event.client_y)
  if max((point.x - first.x).abs(), (point.y - first.y).abs()) <= tap_reach {
    event.prevent_default()
    event.stop_propagation()
  } else {
    // A press anywhere else is meant, and so are those that follow it.
    @first_tap = none
  }
}
