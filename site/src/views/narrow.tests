// On the narrowest phones, only the sheet scrolls sideways.
import test_tabs { BoundingBox, BrowserTab, css, open_blank_tab, wait }
import ./playing { trace_pearls }

with test_tabs

const height = 568
const tag = css("[role=tabpanel]")

fn holds(outer: BoundingBox, inner: BoundingBox) -> Bool {
  outer.x <= inner.x
    and inner.x + inner.width <= outer.x + outer.width
    and outer.y <= inner.y
    and inner.y + inner.height <= outer.y + outer.height
}

fn shows_undo(tab: BrowserTab, width: Int) -> Bool {
  holds(
    BoundingBox { x: 0.0, y: 0.0, width: F64(width), height: F64(height) },
    tab.bounding_box("Undo"),
  )
}

test "a traced tag can be read whole, and Undo stays on screen" {
  set_time_limit(2m)
  width = each(320, 344)
  tab = open_blank_tab()
  tab.add_touch_screen()
  tab.resize(width, height)
  tab.visit("/")
  trace_pearls(tab)
  tab.click("Back to the river")
  expect not tab.overflows_horizontally(css("html"))
  for part in [css(".traced p"), "See the exploded view"] {
    expect holds(tab.bounding_box(tag), tab.bounding_box(part))
  }

  for distance in [3000.0, -200.0, -3000.0] {
    tab.scroll_by(tag, 0.0, distance)
    wait(1s)
    expect shows_undo(tab, width)
  }
}
