// What stays in view when the window is too narrow for the sheet.
import test_tabs { BoundingBox, BrowserTab, becomes_true, css, open_tab }
import ./playing { go_to }

with test_tabs

const scroller = css(".scroller")

fn open_phone(water: Str, number: Int) -> BrowserTab {
  tab = open_tab("/")
  tab.resize(390, 844)
  go_to(tab, water, number)
  tab
}

fn is_in_sight(tab: BrowserTab, box: BoundingBox) -> Bool {
  frame = tab.bounding_box(scroller)
  frame.x - 1.0 <= box.x and box.x + box.width <= frame.x + frame.width + 1.0
}

fn points_to(tab: BrowserTab, pointers: List<Text>) -> Bool {
  becomes_true(5s, () => tab.texts(css(".unseen span")) == pointers)
}

test "the first brook says which way its storm lies, just while it's out of sight" {
  tab = open_phone("Brook", 1)
  expect points_to(tab, ["The storm →"])
  tab.reload()
  expect points_to(tab, ["The storm →"]) and tab.is_visible("The storm →")
  tab.resize(700, 390)
  expect points_to(tab, [])
  tab.resize(390, 844)
  expect points_to(tab, ["The storm →"])
  tab.scroll_by(scroller, 200.0, 0.0)
  expect points_to(tab, []) and is_in_sight(tab, tab.bounding_box(css(".dated-night")))
}

test "a spate points to each storm that's out of sight, on either side" {
  tab = open_phone("Spate", 43)
  expect points_to(tab, ["Both storms →"])
  tab.scroll_by(scroller, 60.0, 0.0)
  expect points_to(tab, ["The second storm →"])
  tab.scroll_by(scroller, 200.0, 0.0)
  expect points_to(tab, [])
  tab.scroll_by(scroller, 200.0, 0.0)
  expect points_to(tab, ["← The first storm"])
}

// Whether each case's letter is in sight, and level with its case.
fn shows_each_letter(tab: BrowserTab) -> Bool {
  cases = tab.bounding_boxes(css(".handle"))
  for case, letter in tab.bounding_boxes(css(".lane .label")) {
    middle = letter.y + letter.height / 2.0
    if not is_in_sight(tab, letter) { return false }
    if not (cases[case].y < middle < cases[case].y + cases[case].height) { return false }
  }

  true
}

test "each case's letter stays beside its row as the sheet scrolls" {
  set_time_limit(2m)
  tab = open_phone(each("Brook", "Spate"), 1)
  for distance in [0.0, 30.0, 100.0, 400.0, -250.0] {
    tab.scroll_by(scroller, distance, 0.0)
    expect becomes_true(5s, () => shows_each_letter(tab))
  }
}
