// Ignores a second tap, for when the first has brought something else under the finger. Stet drops
// a quick second press by itself, but still gives it the focus, so a stray Enter would then press
// that control.
import browser
import ../drawing/paths { Point }
import ./pinch { point_on_screen }

// A second tap lands within this many pixels of the first, and this soon after it.
const tap_reach = 40.0
const tap_time = 1s

var first_tap: Point? = none

pub fn ignore_second_tap(point: Point) { @first_tap = point }

task catch_second_tap {
  run while @first_tap is not none

  window.on_pointerdown(event => ignore_if_near(event), capture: true)
  window.on_mousedown(event => ignore_if_near(event), capture: true)
  window.on_click(event => ignore_if_near(event), capture: true)
  await sleep(tap_time)
  @first_tap = none
}

fn ignore_if_near(event: MouseEvent) {
  first = @first_tap else return
  point = point_on_screen(event.client_x, event.client_y)
  if max((point.x - first.x).abs(), (point.y - first.y).abs()) <= tap_reach {
    event.prevent_default()
    event.stop_propagation()
  } else {
    // A press anywhere else is meant, and so are those that follow it.
    @first_tap = none
  }
}
