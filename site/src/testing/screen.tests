// Sets up a touch screen, and asks what's in view.
import json
import test_tabs { BoundingBox, BrowserTab, becomes_true, css, open_blank_tab }
import ../making/generator { mystery_at }
import ../making/waters { Site }
import ../rules/desk { Desk }
import ../rules/evidence { tag_questions }

// A window's width and height, in pixels.
pub const phone = (390, 844)

// Opens the first brook, or else the site of this saved work.
pub fn open_touch_screen(
  window: (Int, Int),
  work: (Site, Desk)? = none,
  browser: Str = "tab",
) -> BrowserTab {
  tab = open_blank_tab(browser: browser)
  tab.add_touch_screen()
  tab.resize(window.0, window.1)
  if work is some((site, desk)) {
    tab.store(:local, "site", json.encode(site))
    tab.store(:local, "desks", json.encode([(site, desk)]))
  }

  tab.visit("/")
  tab
}

// Work with the right pins on every tag, and the first few unchecked.
pub fn all_pinned(site: Site, unchecked: Int) -> (Site, Desk) {
  mystery = mystery_at(site)
  var desk = Desk {}
  for index, piece in mystery.evidence.finds {
    for question in tag_questions(piece) { desk.pins[question] = mystery.truth.answer(question) }
    if index >= unchecked { desk.confirmed.extend(tag_questions(piece)) }
  }

  (site, desk)
}

pub fn holds(frame: BoundingBox, box: BoundingBox) -> Bool {
  frame.x <= box.x
    and box.x + box.width <= frame.x + frame.width
    and frame.y <= box.y
    and box.y + box.height <= frame.y + frame.height
}

// `margin` widens it at the top and the left, where scrolling can stop a fraction of a pixel short.
pub fn window_frame(window: (Int, Int), margin: F64 = 0.0) -> BoundingBox {
  BoundingBox {
    x: -margin,
    y: -margin,
    width: F64(window.0) + margin,
    height: F64(window.1) + margin,
  }
}

// Waits for all of the target to be in the window, and clear of the Undo button.
pub fn comes_into_view(tab: BrowserTab, target: Str, window: (Int, Int)) -> Bool {
  becomes_true(5s, () => {
    box = tab.bounding_box(target)
    holds(window_frame(window, margin: 1.0), box)
      and (target == "Undo" or not box.overlaps(tab.bounding_box("Undo")))
  })
}

pub fn middle_across(tab: BrowserTab, target: Str) -> F64 {
  box = tab.bounding_box(target)
  box.x + box.width / 2.0
}

// The dates whose columns this box covers.
pub fn dates_under(tab: BrowserTab, box: BoundingBox) -> List<Int> {
  var dates = List<Int>()
  for evening, day in tab.bounding_boxes(css(".sheet .day")) {
    if box.x < day.x + day.width / 2.0 < box.x + box.width { dates.push(evening + 1) }
  }

  dates
}
