// How the sheet and the page scroll, to keep the storms, the cases and what's undone in view.
import test_tabs { BoundingBox, BrowserTab, becomes_true, css, open_tab, wait }
import ../making/generator { mystery_at }
import ../making/waters { Site, Water }
import ../testing/screen { comes_into_view, holds, middle_across, open_touch_screen, phone }
import ../testing/steps { go_to, switch_to_tag, take_hint }
import ../testing/targets { scroller }
import ../words/names { case_name }

with test_tabs

fn open_phone(water: Str, number: Int) -> BrowserTab {
  tab = open_touch_screen(phone)
  go_to(tab, water, number)
  tab
}

// The part of the sheet that's scrolled into sight, with a pixel to spare on each side.
fn sight(tab: BrowserTab) -> BoundingBox {
  frame = tab.bounding_box(scroller)
  BoundingBox { ..frame, x: frame.x - 1.0, width: frame.width + 2.0 }
}

fn points_to(tab: BrowserTab, pointers: List<Text>) -> Bool {
  becomes_true(5s, () => tab.texts(css(".unseen span")) == pointers)
}

test "the first brook says which way its storm lies, just while it's out of sight" {
  tab = open_phone("Brook", 1)
  expect points_to(tab, ["The storm →"])
  tab.reload()
  expect points_to(tab, ["The storm →"]) and tab.is_visible("The storm →")
  tab.resize(700, 390)
  expect points_to(tab, [])
  tab.resize(390, 844)
  expect points_to(tab, ["The storm →"])
  tab.scroll_by(scroller, 200.0, 0.0)
  expect points_to(tab, []) and holds(sight(tab), tab.bounding_box(css(".dated-night")))
}

test "a spate points to each storm that's out of sight, on either side" {
  tab = open_phone("Spate", 43)
  expect points_to(tab, ["Both storms →"])
  tab.scroll_by(scroller, 60.0, 0.0)
  expect points_to(tab, ["The second storm →"])
  tab.scroll_by(scroller, 200.0, 0.0)
  expect points_to(tab, [])
  tab.scroll_by(scroller, 200.0, 0.0)
  expect points_to(tab, ["← The first storm"])
}

// Whether each case's letter is in sight, and level with its case.
fn shows_each_letter(tab: BrowserTab) -> Bool {
  cases = tab.bounding_boxes(css(".handle"))
  for case, letter in tab.bounding_boxes(css(".lane .label")) {
    middle = letter.y + letter.height / 2.0
    if not holds(sight(tab), letter) { return false }
    if not (cases[case].y < middle < cases[case].y + cases[case].height) { return false }
  }

  true
}

test "each case's letter stays beside its row as the sheet scrolls" {
  set_time_limit(2m)
  tab = open_phone(each("Brook", "Spate"), 1)
  for distance in [0.0, 30.0, 100.0, 400.0, -250.0] {
    tab.scroll_by(scroller, distance, 0.0)
    expect becomes_true(5s, () => shows_each_letter(tab))
  }
}

// This waits for the case to finish gliding.
fn shows_case(tab: BrowserTab, name: Str) -> Bool {
  wait(1s)
  becomes_true(5s, () => {
    (case, days) = (tab.bounding_box("Case {name}"), tab.bounding_boxes(css(".sheet .day")))
    start = tab.attribute("Case {name}", "aria-valuenow")?.to_int() else panic("it's unrolled")
    has_arrived = 0.0 < days[start].x - case.x < (days[1].x - days[0].x) / 2.0
    has_arrived and holds(sight(tab), case) and shows_each_letter(tab)
  })
}

test "a case that's moved by the keys stays in sight, and so do all the letters" {
  set_time_limit(2m)
  tab = open_phone("River", 35)
  tab.click("Unroll case F")
  for key in ["end", "left", "home"] {
    tab.press(key)
    expect shows_case(tab, "F")
    expect not tab.bounding_box(css("[data-case=F] .label")).overlaps(tab.bounding_box("Case F"))
  }

  for _ in 0..12 { tab.press("right") }
  expect shows_case(tab, "F")
  expect tab.texts(css(".lane .label")).join("") == "ABCDEFGHI"
}

test "a case is in sight once it's unrolled, and as a finger drags it past the edge" {
  tab = open_phone("Brook", 1)
  tab.press_in("Unroll case B", "enter")
  expect shows_case(tab, "B")

  // The finger's place is measured from the frame, which doesn't scroll.
  (case, frame) = (tab.bounding_box("Case B"), tab.bounding_box(scroller))
  (across, down) = (case.x - frame.x + 10.0, case.y - frame.y + 10.0)
  tab.finger_down(scroller, across, down)
  tab.finger_move(scroller, across + 5.0 * case.width / 7.0, down)
  expect tab.count(css(".held")) == 1
  expect becomes_true(5s, () => holds(sight(tab), tab.bounding_box("Case B")))
  tab.finger_up()
  expect tab.attribute("Case B", "aria-valuenow") == "5" and shows_case(tab, "B")
}

test "each case that a hint places is brought into sight, even in a short window" {
  set_time_limit(5m)
  site = Site { water: each(Water.stream, Water.spate) }
  tab = open_phone(site.water.title, site.number)
  tab.resize(390, 500)
  for step in mystery_at(site).steps {
    :start(case) = step.reason.question() else continue
    take_hint(tab)
    expect shows_case(tab, case_name(case))
    box = tab.bounding_box("Case {case_name(case)}")
    expect 0.0 <= box.y and box.y + box.height <= 501.0
  }
}

test "a hint scrolls to the case that it places just when the keeper is above the sheet" {
  set_time_limit(2m)
  (width, height) = (each(1130, 1131), 320)
  tab = open_tab("/")
  tab.resize(width, height)
  for _ in 0..3 { take_hint(tab) }
  tab.scroll_by(css("h1"), 0.0, -3000.0)
  expect becomes_true(5s, () => tab.bounding_box(css(".page")).y == 0.0)
  take_hint(tab)
  if width == 1130 {
    expect comes_into_view(tab, "Case D", (width, height))
  } else {
    wait(1s)
    expect tab.bounding_box(css(".page")).y == 0.0 and tab.bounding_box("Case D").y > F64(height)
  }
}

const evening_row = css("[aria-label=Evening]")

test "an undone case is in sight, and Undo is on screen from the sheet and from a tag" {
  set_time_limit(2m)
  tab = open_phone("River", 35)
  tab.click("Unroll case F")
  for key in ["end", "home"] { tab.press(key) }
  expect comes_into_view(tab, "Undo", phone)
  tab.click("Undo")
  expect tab.attribute("Case F", "aria-valuetext") == "Begins on Saturday 20 July"
  expect shows_case(tab, "F") and comes_into_view(tab, "Case F", phone)
  tab.scroll_by(css(".key"), 0.0, 900.0)
  expect comes_into_view(tab, evening_row, phone) and comes_into_view(tab, "Undo", phone)
}

test "a case that's rolled up again is brought into sight, by the button or by the keys" {
  set_time_limit(2m)
  tab = open_phone(each("Brook", "Spate"), 1)
  tab.click("Unroll case A")
  tab.scroll_by(scroller, 400.0, 0.0)
  tab.scroll_by(scroller, 0.0, 900.0)
  expect becomes_true(5s, () => tab.bounding_box("Case A").y < 0.0)
  if each(false, true) { tab.tap("Undo") } else { tab.press("ctrl+z") }
  expect comes_into_view(tab, "Unroll case A", phone)
    and holds(sight(tab), tab.bounding_box("Unroll case A"))
}

test "undo scrolls to the row, the letter or the case that it changes, at any width" {
  set_time_limit(2m)
  (width, height) = each((390, 844), (1280, 400))
  tab = open_phone("Brook", 1)
  tab.resize(width, height)
  letter = css("summary", showing: "Dr. Quill")
  for target in [letter, "Doubt the day that Dr. Quill gives", "Unroll case A", "Friday 12 July"] {
    tab.click(target)
  }

  switch_to_tag(tab, "Crystals")
  tab.hover(css("h1"))
  for changed in [evening_row, "Unroll case A", letter] {
    tab.press("ctrl+z")
    expect comes_into_view(tab, changed, (width, height))
  }
}

test "in a narrow window, the arrow keys scroll the blueprint to its last day" {
  tab = open_tab("/")
  tab.resize(640, 700)
  for case in 0..4 { tab.press_in("Unroll case {case_name(case)}", "enter") }
  tab.press_in("Case A", "shift+tab")
  for _ in 0..10 { tab.press("right") }
  expect becomes_true(5s, () => middle_across(tab, css(".sheet .day", text: "14")) < 640.0)
}

test "at any width, the keyboard can bring each end of the blueprint into the window" {
  set_time_limit(2m)
  width = each(320, 500, 790, 1280)
  tab = open_tab("/")
  tab.resize(width, 700)
  go_to(tab, "River", 1)
  tab.press_in("Unroll case A", "shift+tab")
  for (key, end) in [("right", 1.0), ("left", 0.0)] {
    for _ in 0..15 { tab.press(key) }
    expect becomes_true(5s, () => {
      sheet = tab.bounding_box(css(".sheet"))
      0.0 <= sheet.x + end * sheet.width <= F64(width)
    })
  }
}
