// Measures a page that's been pinched larger.
import browser
import ../drawing/paths { Point }

pub fn is_pinched() -> Bool { (window.visual_viewport?.scale else 1.0) > 1.0 }

// Where a finger is on the screen itself. An event's own position is measured from the window, and
// once the page is pinched larger, scrolling pans the window under a finger that hasn't moved.
pub fn point_on_screen(client_x: F64, client_y: F64) -> Point {
  shown = window.visual_viewport else return Point(client_x, client_y)
  Point(client_x - shown.offset_left, client_y - shown.offset_top)
}
