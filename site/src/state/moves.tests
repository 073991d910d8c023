// Undo, when another tab is at work too. The tests of one tab are in views/undo.tests.
import test_tabs { css, open_tab }
import ../testing/save { sleep_through }
import ../testing/steps { confirm_start_over, go_to, trace_pearls }
import ../testing/targets { pinned, unrolled_cases }

with test_tabs

test "undo keeps what another tab has done, even if this one slept through it" {
  tab = open_tab("/")
  is_asleep = each(false, true)
  other = if is_asleep { open_tab("/", browser: "awake") } else { open_tab("/") }
  for button in ["Unroll case A", "Unroll case B", "Widow Ashby"] { tab.click(button) }
  if is_asleep { other.store(:local, "desks", tab.stored(:local, "desks")) }
  expect other.is_disabled("Undo")
  other.press_in("Case B", "right")
  trace_pearls(other)
  if is_asleep { sleep_through(tab, other) }
  tab.click("Undo")
  expect tab.is_disabled("Undo")
  tab.reload()
  expect tab.count("Unroll case A") == 1 and tab.attribute("Case B", "aria-valuenow") == "1"
  expect tab.texts(css(".traced h3")) == ["The seed-pearl necklace"]
}

test "two tabs that take turns each undo their own moves" {
  (first, second) = (open_tab("/"), open_tab("/"))
  for (tab, case) in [(first, "A"), (second, "B"), (first, "C"), (second, "D")] {
    tab.click("Unroll case {case}")
  }

  for _ in 0..2 { first.click("Undo") }
  expect first.is_disabled("Undo") and unrolled_cases(second) == "BD"
  second.click("Undo")
  expect unrolled_cases(first) == "B"
}

test "undo is grayed out once another tab has overtaken its move, but not by work elsewhere" {
  (first, second) = (open_tab("/"), open_tab("/"))
  first.click("Widow Ashby")
  go_to(second, "Brook", 2)
  for button in ["Unroll case A", "Start over", "Wipe them"] { second.click(button) }
  expect first.is_enabled("Undo")
  go_to(second, "Brook", 1)
  for owner in ["Dr. Quill", "Widow Ashby"] {
    second.click(owner)
    expect first.is_disabled("Undo")
  }
}

test "undo brings nothing back after another tab has started over" {
  (tab, other) = (open_tab("/"), open_tab("/"))
  for _ in 0..2 { tab.click("Widow Ashby") }
  if each(false, true) {
    confirm_start_over(other)
  } else {
    tab.store(:local, "desks", "[]", is_heard: false)
    tab.click("Undo")
  }

  expect tab.is_disabled("Undo") and tab.count(pinned) == 0
}
