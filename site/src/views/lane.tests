// In the first brook the storm was on Sunday 7 July. Case B has 7 rings, with brick in the third
// and flood grit in the fifth.
import test_tabs { css, open_tab }
import ../testing/screen { open_touch_screen }
import ../testing/steps { go_to, take_hint }
import ../testing/targets { lit }

with test_tabs

test "a case is dated when its grit is under the storm's, and that dates its brick" {
  tab = open_tab("/")
  tab.click("Unroll case B")
  expect tab.is_focused("Case B")
  tab.press("right")
  expect tab.count(lit) == 0
  tab.press("right")
  expect tab.texts(lit) == ["B"]
  expect tab.attribute("Case B", "aria-valuetext") == "Begins on Wednesday 3 July, matched"
  expect tab.texts(css(".key b")) == ["Sunday 7 July", "Friday 5 July", "every Monday"]

  tab.reload()
  expect tab.texts(lit) == ["B"]
  tab.press_in("Case B", "right")
  expect tab.texts(css(".key b")) == ["Sunday 7 July", "every Monday"]
}

test "the key puts each date beside its own band" {
  tab = open_tab("/")
  go_to(tab, "River", 1)
  tab.click("Unroll case A")
  for _ in 0..8 { tab.press("right") }
  expect tab.texts(css(".key li")) == [
    "flood grit, from the storm Saturday 13 July",
    "charcoal, from the rick fire not dated yet",
    "cut weed, from the weed-cutting Tuesday 9 July",
    "snail shell, from the dredging Tuesday 16 July",
    "brick, from the barge wreck not dated yet",
    "barley, from the cart spill not dated yet",
    "lint, from the wash every Monday",
  ]
}

test "a case can't be pushed off either end of the calendar" {
  tab = open_tab("/")
  tab.click("Unroll case B")
  tab.press("left")
  expect tab.attribute("Case B", "aria-valuenow") == "0"
  tab.press("end")
  tab.press("right")
  expect tab.attribute("Case B", "aria-valuenow") == "7"
}

test "a dragged case settles on the nearest night, with its grit drawn in the storm's column" {
  tab = open_tab("/")
  tab.click("Unroll case B")
  night = tab.bounding_box("Case B").width / 7.0
  tab.point_at("Case B", 10.0, 10.0)
  tab.pointer_down()
  tab.point_at("Case B", 10.0 + night * 1.7, 10.0)
  tab.pointer_up()
  expect tab.attribute("Case B", "aria-valuenow") == "2"

  tab.reload()
  grit = tab.bounding_box(css("[data-case=B] .grit"))
  storm = tab.bounding_box(css(".dated-night.grit"))
  expect storm.x < grit.x + grit.width / 2.0 < storm.x + storm.width
}

test "a finger slides a case, unless it's interrupted" {
  tab = open_touch_screen((1280, 800))
  tab.tap("Unroll case B")
  night = tab.bounding_box("Case B").width / 7.0
  is_interrupted = each(false, true)
  tab.finger_down("Case B", 10.0, 10.0)
  tab.finger_move("Case B", 10.0 + night * 3.0, 10.0)
  if is_interrupted { tab.cancel_touch() } else { tab.finger_up() }
  expect tab.attribute("Case B", "aria-valuenow") == if is_interrupted { "0" } else { "3" }
  expect tab.count(css(".held")) == 0
}

test "a lit case goes out as it's dragged away, and lights again if the drag is called off" {
  tab = open_tab("/")
  tab.click("Unroll case B")
  for _ in 0..2 { tab.press("right") }
  tab.reload()
  night = tab.bounding_box("Case B").width / 7.0
  tab.point_at("Case B", 10.0, 10.0)
  tab.pointer_down()
  tab.point_at("Case B", 10.0 + night * 4.0, 10.0)
  expect tab.count(lit) == 0
  tab.press("escape")
  expect tab.texts(lit) == ["B"]
}

test "wherever a matched case is held, it's lit just if its grit is drawn in the storm's column" {
  set_time_limit(2m)
  tab = open_tab("/")
  for _ in 0..3 { take_hint(tab) }
  tab.reload()
  case = each("A", "B", "C")
  storm = tab.bounding_box(css(".dated-night.grit"))
  tab.point_at("Case {case}", 150.0, 10.0)
  tab.pointer_down()
  var lit_stops = 0
  for across in 300..1000 by 35 {
    tab.point_at(css(".sheet"), F64(across), 200.0)
    grit = tab.bounding_box(css("[data-case={case}] .ring:has(.grit) .wall"))
    is_lit = tab.texts(lit).has(case)
    expect is_lit == (storm.x < grit.x + grit.width / 2.0 < storm.x + storm.width)
    if is_lit { lit_stops += 1 }
  }

  expect lit_stops > 0
}

test "the browser's key for going back doesn't slide a case" {
  tab = open_tab("/")
  take_hint(tab)
  tab.press_in("Case A", "alt+left")
  expect tab.texts(lit) == ["A"]
}

test "each key slides a case when it's pressed alone, and never as part of a shortcut" {
  (key, night) = each(("left", "1"), ("right", "3"), ("home", "0"), ("end", "7"))
  tab = open_tab("/")
  for _ in 0..2 { take_hint(tab) }
  for modifier in ["alt", "ctrl", "meta"] {
    tab.press_in("Case B", "{modifier}+{key}")
    expect tab.attribute("Case B", "aria-valuenow") == "2"
  }

  tab.press(key)
  expect tab.attribute("Case B", "aria-valuenow") == night
}

test "a drag ends if another tab rolls the case up" {
  tab = open_tab("/")
  tab.click("Unroll case B")
  tab.point_at("Case B", 10.0, 10.0)
  tab.pointer_down()
  expect tab.count(css(".held")) == 1
  tab.store(:local, "desks", "[]")
  tab.pointer_up()
  tab.press_in("Unroll case B", "enter")
  expect tab.count(css(".held")) == 0
}
