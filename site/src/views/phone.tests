// What stays in view when the window is too narrow for the sheet.
import test_tabs { BoundingBox, BrowserTab, becomes_true, css, open_tab, wait }
import ../making/generator { mystery_at }
import ../making/waters { Site, Water }
import ../testing/screen { all_pinned, comes_into_view, holds, open_touch_screen, phone }
import ../testing/steps { check_tag, go_to, switch_to_tag, take_hint, trace_by_hints }
import ../testing/targets { last_question, scroller, tag }
import ../words/names { case_name }

with test_tabs

fn open_phone(water: Str, number: Int) -> BrowserTab {
  tab = open_touch_screen(phone)
  go_to(tab, water, number)
  tab
}

// The part of the sheet that's scrolled into sight, with a pixel to spare on each side.
fn sight(tab: BrowserTab) -> BoundingBox {
  frame = tab.bounding_box(scroller)
  BoundingBox { ..frame, x: frame.x - 1.0, width: frame.width + 2.0 }
}

fn points_to(tab: BrowserTab, pointers: List<Text>) -> Bool {
  becomes_true(5s, () => tab.texts(css(".unseen span")) == pointers)
}

test "the first brook says which way its storm lies, just while it's out of sight" {
  tab = open_phone("Brook", 1)
  expect points_to(tab, ["The storm →"])
  tab.reload()
  expect points_to(tab, ["The storm →"]) and tab.is_visible("The storm →")
  tab.resize(700, 390)
  expect points_to(tab, [])
  tab.resize(390, 844)
  expect points_to(tab, ["The storm →"])
  tab.scroll_by(scroller, 200.0, 0.0)
  expect points_to(tab, []) and holds(sight(tab), tab.bounding_box(css(".dated-night")))
}

test "a spate points to each storm that's out of sight, on either side" {
  tab = open_phone("Spate", 43)
  expect points_to(tab, ["Both storms →"])
  tab.scroll_by(scroller, 60.0, 0.0)
  expect points_to(tab, ["The second storm →"])
  tab.scroll_by(scroller, 200.0, 0.0)
  expect points_to(tab, [])
  tab.scroll_by(scroller, 200.0, 0.0)
  expect points_to(tab, ["← The first storm"])
}

// Whether each case's letter is in sight, and level with its case.
fn shows_each_letter(tab: BrowserTab) -> Bool {
  cases = tab.bounding_boxes(css(".handle"))
  for case, letter in tab.bounding_boxes(css(".lane .label")) {
    middle = letter.y + letter.height / 2.0
    if not holds(sight(tab), letter) { return false }
    if not (cases[case].y < middle < cases[case].y + cases[case].height) { return false }
  }

  true
}

test "each case's letter stays beside its row as the sheet scrolls" {
  set_time_limit(2m)
  tab = open_phone(each("Brook", "Spate"), 1)
  for distance in [0.0, 30.0, 100.0, 400.0, -250.0] {
    tab.scroll_by(scroller, distance, 0.0)
    expect becomes_true(5s, () => shows_each_letter(tab))
  }
}

// This waits for the case to finish gliding.
fn shows_case(tab: BrowserTab, name: Str) -> Bool {
  wait(1s)
  becomes_true(5s, () => {
    (case, days) = (tab.bounding_box("Case {name}"), tab.bounding_boxes(css(".sheet .day")))
    start = tab.attribute("Case {name}", "aria-valuenow")?.to_int() else panic("it's unrolled")
    has_arrived = 0.0 < days[start].x - case.x < (days[1].x - days[0].x) / 2.0
    has_arrived and holds(sight(tab), case) and shows_each_letter(tab)
  })
}

test "a case that's moved by the keys stays in sight, and so do all the letters" {
  set_time_limit(2m)
  tab = open_phone("River", 35)
  tab.click("Unroll case F")
  for key in ["end", "left", "home"] {
    tab.press(key)
    expect shows_case(tab, "F")
    expect not tab.bounding_box(css("[data-case=F] .label")).overlaps(tab.bounding_box("Case F"))
  }

  for _ in 0..12 { tab.press("right") }
  expect shows_case(tab, "F")
  expect tab.texts(css(".lane .label")).join("") == "ABCDEFGHI"
}

test "a case is in sight once it's unrolled, and as a finger drags it past the edge" {
  tab = open_phone("Brook", 1)
  tab.press_in("Unroll case B", "enter")
  expect shows_case(tab, "B")

  // The finger's place is measured from the frame, which doesn't scroll.
  (case, frame) = (tab.bounding_box("Case B"), tab.bounding_box(scroller))
  (across, down) = (case.x - frame.x + 10.0, case.y - frame.y + 10.0)
  tab.finger_down(scroller, across, down)
  tab.finger_move(scroller, across + 5.0 * case.width / 7.0, down)
  expect tab.count(css(".held")) == 1
  expect becomes_true(5s, () => holds(sight(tab), tab.bounding_box("Case B")))
  tab.finger_up()
  expect tab.attribute("Case B", "aria-valuenow") == "5" and shows_case(tab, "B")
}

test "each case that a hint places is brought into sight, even in a short window" {
  set_time_limit(5m)
  site = Site { water: each(Water.stream, Water.spate) }
  tab = open_phone(site.water.title, site.number)
  tab.resize(390, 500)
  for step in mystery_at(site).steps {
    :start(case) = step.reason.question() else continue
    take_hint(tab)
    expect shows_case(tab, case_name(case))
    box = tab.bounding_box("Case {case_name(case)}")
    expect 0.0 <= box.y and box.y + box.height <= 501.0
  }
}

const evening_row = css("[aria-label=Evening]")

test "an undone case is in sight, and Undo is on screen from the sheet and from a tag" {
  set_time_limit(2m)
  tab = open_phone("River", 35)
  tab.click("Unroll case F")
  for key in ["end", "home"] { tab.press(key) }
  expect comes_into_view(tab, "Undo", phone)
  tab.click("Undo")
  expect tab.attribute("Case F", "aria-valuetext") == "Begins on Saturday 20 July"
  expect shows_case(tab, "F") and comes_into_view(tab, "Case F", phone)
  tab.scroll_by(css(".key"), 0.0, 900.0)
  expect comes_into_view(tab, evening_row, phone) and comes_into_view(tab, "Undo", phone)
}

test "a case that's rolled up again is brought into sight, by the button or by the keys" {
  set_time_limit(2m)
  tab = open_phone(each("Brook", "Spate"), 1)
  tab.click("Unroll case A")
  tab.scroll_by(scroller, 400.0, 0.0)
  tab.scroll_by(scroller, 0.0, 900.0)
  expect becomes_true(5s, () => tab.bounding_box("Case A").y < 0.0)
  if each(false, true) { tab.tap("Undo") } else { tab.press("ctrl+z") }
  expect comes_into_view(tab, "Unroll case A", phone)
    and holds(sight(tab), tab.bounding_box("Unroll case A"))
}

test "undo scrolls to the row, the letter or the case that it changes, at any width" {
  set_time_limit(2m)
  (width, height) = each((390, 844), (1280, 400))
  tab = open_phone("Brook", 1)
  tab.resize(width, height)
  letter = css("summary", showing: "Dr. Quill")
  for target in [letter, "Doubt the day that Dr. Quill gives", "Unroll case A", "Friday 12 July"] {
    tab.click(target)
  }

  switch_to_tag(tab, "Crystals")
  tab.hover(css("h1"))
  for changed in [evening_row, "Unroll case A", letter] {
    tab.press("ctrl+z")
    expect comes_into_view(tab, changed, (width, height))
  }
}

test "closing the last tag's drawing leads to the last question, and no other drawing does" {
  set_time_limit(2m)
  tab = open_phone("Brook", 1)
  for (find, owner, bridge, evening) in [
    ("Seed pearls", "Col. Brack", "Tanners' Bridge", "Tuesday 2 July"),
    ("Crystals", "Widow Ashby", "Tanners' Bridge", "Monday 8 July"),
    ("Gold curls", "Dr. Quill", "Market Bridge", "Tuesday 9 July"),
  ] {
    check_tag(tab, find, [owner, bridge, evening])
    tab.click("Back to the river")
    next = if find == "Gold curls" { last_question } else { css(".traced h3") }
    expect comes_into_view(tab, next, phone)
  }

  tab.press("enter")
  expect tab.count(css("dialog")) == 0 and tab.texts(css(".finale [role=status]")).join("") == ""
  tab.press("tab")
  expect tab.is_focused("Accuse Widow Ashby")
  tab.scroll_by(last_question, 0.0, tab.bounding_box(tag).y - 300.0)
  for button in ["See the exploded view", "Back to the river"] { tab.click(button) }
  expect comes_into_view(tab, tag, phone) and tab.bounding_box(last_question).y < 0.0
}

test "on a laptop, Escape from the last drawing leads to the last question" {
  set_time_limit(5m)
  tab = open_tab("/")
  tab.resize(1366, 768)
  go_to(tab, "River", 35)
  trace_by_hints(tab, closes_by_escape: true)
  expect comes_into_view(tab, last_question, (1366, 768))
}

test "in any window, however the last drawing is closed, the question is in view and next for Tab" {
  set_time_limit(5m)
  (water, width, height) = each(
    (Water.river, 320, 568),
    (Water.spate, 568, 320),
    (Water.stream, 820, 1180),
    (Water.river, 1140, 400),
    (Water.brook, 1920, 1080),
  )
  tab = open_touch_screen((width, height), work: all_pinned(Site { water }, 1))
  tab.click("Check this tag")
  match each("tap", "enter", "escape") {
    "tap" => tab.tap("Back to the river")
    "enter" => tab.press_in("Back to the river", "enter")
    else => tab.press("escape")
  }

  saved = tab.stored(:local, "desks")
  tab.press("enter")
  expect comes_into_view(tab, last_question, (width, height))
  expect tab.stored(:local, "desks") == saved and tab.count(css("dialog")) == 0
  tab.press("tab")
  expect tab.is_focused(css(".finale button:first-of-type"))
}

// Taps this point of the window, which has to be on `target`.
fn tap_at(tab: BrowserTab, target: Str, x: F64, y: F64) {
  box = tab.bounding_box(target)
  tab.finger_down(target, x - box.x, y - box.y)
  tab.finger_up()
}

test "a second tap presses nothing that has come under the finger, but a later one does" {
  set_time_limit(5m)
  button = each("Accuse Widow Ashby", "Accuse Col. Brack", "Accuse Dr. Quill", "Give me a hint")

  // The first tab only finds out where the button will be.
  scout = open_touch_screen((390, 1000), work: all_pinned(Site {}, 1), browser: "scout")
  for step in ["Check this tag", "Back to the river"] { scout.click(step) }
  expect comes_into_view(scout, last_question, (390, 1000))
  box = scout.bounding_box(button)
  (x, y) = (box.x + box.width / 2.0, box.y + box.height / 2.0)

  // That's outside the drawing, where a tap closes it.
  tab = open_touch_screen((390, 1000), work: all_pinned(Site {}, 1))
  tab.click("Check this tag")
  saved = tab.stored(:local, "desks")
  tap_at(tab, css("dialog"), x, y)
  wait(each(0ms, 600ms))
  tap_at(tab, button, x + 8.0, y - 8.0)
  tab.press("enter")
  expect tab.stored(:local, "desks") == saved and tab.count(css("dialog")) == 0
  wait(1s)
  tap_at(tab, button, x, y)
  expect tab.stored(:local, "desks") != saved
}
