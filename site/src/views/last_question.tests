// The way from the last tag's drawing to the last question, in windows of every size.
import test_tabs { BrowserTab, css, open_tab, wait }
import ../making/waters { Site, Water }
import ../testing/screen { all_pinned, comes_into_view, open_touch_screen, phone }
import ../testing/steps {
  check_tag, go_to, trace_by_hints, trace_crystals, trace_gold, trace_pearls,
}
import ../testing/targets { last_question, tag }

with test_tabs

test "closing the last tag's drawing leads to the last question, and no other drawing does" {
  set_time_limit(2m)
  tab = open_touch_screen(phone)
  for (find, owner, bridge, evening) in [
    ("Seed pearls", "Col. Brack", "Tanners' Bridge", "Tuesday 2 July"),
    ("Crystals", "Widow Ashby", "Tanners' Bridge", "Monday 8 July"),
    ("Gold curls", "Dr. Quill", "Market Bridge", "Tuesday 9 July"),
  ] {
    check_tag(tab, find, [owner, bridge, evening])
    tab.click("Back to the river")
    next = if find == "Gold curls" { last_question } else { css(".traced h3") }
    expect comes_into_view(tab, next, phone)
  }

  tab.press("enter")
  expect tab.count(css("dialog")) == 0 and tab.texts(css(".finale [role=status]")).join("") == ""
  tab.press("tab")
  expect tab.is_focused("Accuse Widow Ashby")
  tab.scroll_by(last_question, 0.0, tab.bounding_box(tag).y - 300.0)
  for button in ["See the exploded view", "Back to the river"] { tab.click(button) }
  expect comes_into_view(tab, tag, phone) and tab.bounding_box(last_question).y < 0.0
}

test "on a laptop, Escape from the last drawing leads to the last question" {
  set_time_limit(5m)
  tab = open_tab("/")
  tab.resize(1366, 768)
  go_to(tab, "River", 35)
  trace_by_hints(tab, closes_by_escape: true)
  expect comes_into_view(tab, last_question, (1366, 768))
}

test "in any window, however the last drawing is closed, the question is in view and next for Tab" {
  set_time_limit(5m)
  (water, width, height) = each(
    (Water.river, 320, 568),
    (Water.spate, 568, 320),
    (Water.stream, 820, 1180),
    (Water.river, 1140, 400),
    (Water.brook, 1920, 1080),
  )
  tab = open_touch_screen((width, height), work: all_pinned(Site { water }, 1))
  tab.click("Check this tag")
  match each("tap", "enter", "escape") {
    "tap" => tab.tap("Back to the river")
    "enter" => tab.press_in("Back to the river", "enter")
    else => tab.press("escape")
  }

  saved = tab.stored(:local, "desks")
  tab.press("enter")
  expect comes_into_view(tab, last_question, (width, height))
  expect tab.stored(:local, "desks") == saved and tab.count(css("dialog")) == 0
  tab.press("tab")
  expect tab.is_focused(css(".finale button:first-of-type"))
}

// Taps this point of the window, which has to be on `target`.
fn tap_at(tab: BrowserTab, target: Str, x: F64, y: F64) {
  box = tab.bounding_box(target)
  tab.finger_down(target, x - box.x, y - box.y)
  tab.finger_up()
}

test "a second tap presses nothing that has come under the finger, but a later one does" {
  set_time_limit(5m)
  button = each("Accuse Widow Ashby", "Accuse Col. Brack", "Accuse Dr. Quill", "Give me a hint")

  // The first tab only finds out where the button will be.
  scout = open_touch_screen((390, 1000), work: all_pinned(Site {}, 1), browser: "scout")
  for step in ["Check this tag", "Back to the river"] { scout.click(step) }
  expect comes_into_view(scout, last_question, (390, 1000))
  box = scout.bounding_box(button)
  (x, y) = (box.x + box.width / 2.0, box.y + box.height / 2.0)

  // That's outside the drawing, where a tap closes it.
  tab = open_touch_screen((390, 1000), work: all_pinned(Site {}, 1))
  tab.click("Check this tag")
  saved = tab.stored(:local, "desks")
  tap_at(tab, css("dialog"), x, y)
  wait(each(0ms, 600ms))
  tap_at(tab, button, x + 8.0, y - 8.0)
  tab.press("enter")
  expect tab.stored(:local, "desks") == saved and tab.count(css("dialog")) == 0
  wait(1s)
  tap_at(tab, button, x, y)
  expect tab.stored(:local, "desks") != saved
}

test "a quick tap on another spot is meant, and counts" {
  set_time_limit(2m)
  tab = open_touch_screen(phone)
  trace_pearls(tab)
  tab.click("Back to the river")
  trace_crystals(tab)
  tab.click("Back to the river")
  trace_gold(tab)
  tab.tap("Back to the river")
  wait(500ms)
  tab.tap("Accuse Widow Ashby")
  expect tab.is_visible("No, Widow Ashby has the day right.")
}
