import test_tabs { BrowserTab, css, open_tab }
import ../testing/steps {
  check_tag, cross_out, go_to, pin_tag, switch_to_tag, take_hint, trace_everything, trace_pearls,
}
import ../testing/targets { crossed_out, doubted, hint, lit, open_tag, pinned }

with test_tabs

const dates = css(".key b")

fn place_of(tab: BrowserTab, case: Str) -> Text? { tab.attribute("Case {case}", "aria-valuetext") }

fn is_rolled_up(tab: BrowserTab, case: Str) -> Bool { tab.count("Unroll case {case}") == 1 }

fn doubt(tab: BrowserTab, writer: Str) {
  button = "Doubt the day that {writer} gives"
  if not tab.is_visible(button) { tab.click(css("summary", showing: writer)) }
  tab.click(button)
}

test "a whole drag is one move, and unrolling is another" {
  tab = open_tab("/")
  expect tab.is_disabled("Undo")
  tab.click("Unroll case A")
  night = tab.bounding_box("Case A").width / 8.0
  tab.point_at("Case A", 10.0, 10.0)
  tab.pointer_down()
  for _ in 0..3 { tab.point_at("Case A", 10.0 + night * 2.0, 10.0) }
  tab.pointer_up()
  expect place_of(tab, "A") == "Begins on Sunday 7 July, matched" and tab.texts(lit) == ["A"]
  tab.click("Undo")
  expect place_of(tab, "A") == "Begins on Monday 1 July" and tab.count(lit) == 0
  tab.click("Undo")
  expect is_rolled_up(tab, "A") and tab.is_disabled("Undo")
}

test "each key press that shifts a case is a move, and the key follows as it's undone" {
  tab = open_tab("/")
  tab.click("Unroll case B")
  for key in ["left", "right", "right"] { tab.press(key) }
  expect tab.texts(lit) == ["B"] and tab.texts(dates).has("Friday 5 July")
  tab.click("Undo")
  expect place_of(tab, "B") == "Begins on Tuesday 2 July" and tab.count(lit) == 0
  expect tab.texts(css(".key li")).has("brick, from the barge wreck not dated yet")
  tab.click("Undo")
  expect place_of(tab, "B") == "Begins on Monday 1 July"
  tab.click("Undo")
  expect is_rolled_up(tab, "B") and tab.is_disabled("Undo")
}

test "a pin that a move lifted comes back, and what's undone stays so after a reload" {
  tab = open_tab("/")
  pin_tag(tab, "Seed pearls", ["Widow Ashby", "Col. Brack"])
  tab.right_click("Col. Brack")
  tab.click("Undo")
  expect tab.texts(pinned) == ["Col. Brack"] and tab.count(crossed_out) == 0
  tab.click("Undo")
  expect tab.texts(pinned) == ["Widow Ashby"]
  tab.reload()
  expect tab.texts(pinned) == ["Widow Ashby"] and tab.is_disabled("Undo")
}

test "undo opens the tag that it changes, and puts a doubt back" {
  tab = open_tab("/")
  for writer in ["Dr. Quill", "Widow Ashby"] { doubt(tab, writer) }
  cross_out(tab, "Crystals", ["Kissing Bridge"])
  switch_to_tag(tab, "Gold curls")
  tab.click("Undo")
  expect tab.texts(open_tag) == ["Crystals"] and tab.count(crossed_out) == 0
  expect tab.texts(doubted) == ["Widow Ashby"]
  tab.click("Undo")
  expect tab.texts(doubted) == ["Dr. Quill"]
}

test "all that a hint crosses out goes in one press, and the player's own crossing-out stays" {
  tab = open_tab("/")
  for _ in 0..7 { take_hint(tab) }
  cross_out(tab, "Crystals", ["Monday 1 July"])
  take_hint(tab)
  expect tab.texts(css(".calendar .choice:not(.crossed-out)")) == ["Mo 8", "Tu 9"]
  tab.click("Undo")
  expect tab.texts(open_tag) == ["Crystals"] and tab.texts(crossed_out) == ["Mo 1"]
  expect tab.count(hint) == 0
}

test "going to another mystery forgets the moves, and so does starting over" {
  tab = open_tab("/")
  tab.click("Unroll case C")
  for number in [2, 1] {
    go_to(tab, "Brook", number)
    expect tab.is_disabled("Undo")
  }

  expect place_of(tab, "C") == "Begins on Monday 1 July"
  for button in ["Unroll case D", "Start over", "Wipe them"] { tab.click(button) }
  expect tab.is_disabled("Undo")
}

test "choosing the same mystery again, or declining to start over, forgets nothing" {
  tab = open_tab("/")
  tab.click("Unroll case C")
  go_to(tab, "Brook", 1)
  for button in ["Start over", "Cancel", "Undo"] { tab.click(button) }
  expect is_rolled_up(tab, "C")
}

test "the shaded area follows the pins as they're undone" {
  tab = open_tab("/")
  pin_tag(tab, "Seed pearls", ["Market Bridge", "Tuesday 2 July"])
  left = tab.attribute(css(".wake"), "x")
  tab.click("Friday 5 July")
  expect tab.attribute(css(".wake"), "x") != left
  tab.click("Undo")
  expect tab.attribute(css(".wake"), "x") == left
  tab.click("Undo")
  expect tab.count(css(".wake")) == 0
}

test "a traced tag stays traced, and undo goes on to the move before its pins" {
  tab = open_tab("/")
  tab.click("Unroll case A")
  trace_pearls(tab)
  for button in ["Back to the river", "Undo"] { tab.click(button) }
  expect is_rolled_up(tab, "A") and tab.is_disabled("Undo")
  tab.reload()
  expect tab.texts(css(".traced h3")) == ["The seed-pearl necklace"]
}

test "hints and wrong answers stay in the tally, and a closed mystery stays closed" {
  tab = open_tab("/")
  take_hint(tab)
  check_tag(tab, "Crystals", ["Dr. Quill", "Market Bridge", "Friday 5 July"])
  for _ in 0..4 { tab.click("Undo") }
  expect is_rolled_up(tab, "A") and tab.is_disabled("Undo")
  trace_everything(tab)
  doubt(tab, "Dr. Quill")
  tab.click("Accuse Dr. Quill")
  expect tab.count(doubted) == 0
  tab.click("Undo")
  expect tab.texts(doubted) == ["Dr. Quill"]
  for button in ["Accuse Col. Brack", "Post it back"] { tab.click(button) }
  expect tab.texts(css(".tally")) == ["Closed with 1 hint and 2 wrong answers."]
  tab.click("Back to the river")
  expect tab.is_disabled("Undo")
}

test "undoing the rubbing out of a slip brings back its crossings-out, and not its hint" {
  tab = open_tab("/")
  cross_out(tab, "Seed pearls", ["Widow Ashby", "Col. Brack"])
  take_hint(tab)
  expect tab.count(crossed_out) == 0
  tab.click("Undo")
  expect tab.texts(crossed_out) == ["Widow Ashby", "Col. Brack"] and tab.count(hint) == 0
}

test "a move can be undone while the storage is full" {
  tab = open_tab("/")
  tab.click("Unroll case A")
  tab.set_storage_full(true)
  for button in ["Unroll case B", "Unroll case C", "Undo"] { tab.click(button) }
  expect is_rolled_up(tab, "C") and not is_rolled_up(tab, "B")
  tab.set_storage_full(false)
  tab.click("Undo")
  tab.reload()
  expect tab.count(css(".slider")) == 1 and not is_rolled_up(tab, "A")
}

test "Ctrl+Z or Cmd+Z undoes wherever the focus is, and no other key does" {
  keys = each("ctrl+z", "meta+z")
  tab = open_tab("/")
  tab.press(keys)
  expect tab.stored(:local, "desks") is none
  for button in ["Col. Brack", "Market Bridge", "Unroll case B"] { tab.click(button) }
  for other in ["z", "ctrl+shift+z", "meta+shift+z", "ctrl+alt+z", "ctrl+y"] { tab.press(other) }
  expect tab.is_focused("Case B")
  tab.press(keys)
  expect is_rolled_up(tab, "B") and tab.count(pinned) == 2
  tab.press(keys)
  expect tab.texts(pinned) == ["Col. Brack"]
  tab.click(css("h1"))
  tab.press(keys)
  expect tab.count(pinned) == 0
}

test "in a spate, Ctrl+Z waits for the field guide to close, and puts out a linked case" {
  tab = open_tab("/")
  go_to(tab, "Spate", 43)
  for _ in 0..2 { take_hint(tab) }
  tab.click("How to read a case")
  tab.press("ctrl+z")
  tab.click("Back to the river")
  expect tab.texts(lit) == ["A", "H"]
  expect tab.count(css(".key li:has(b)"), showing: "confetti") == 1
  tab.press("ctrl+z")
  expect is_rolled_up(tab, "A") and tab.count(lit) == 0
  expect place_of(tab, "H") == "Begins on Saturday 6 July"
  expect tab.count(css(".key li:has(b)"), showing: "confetti") == 0
}

test "Ctrl+Z does nothing under any dialog, wherever the focus is" {
  set_time_limit(2m)
  tab = open_tab("/")
  trace_everything(tab)
  tab.click("Unroll case B")
  for opener in [
    "How to read a case",
    "Other waters",
    "Start over",
    "See the exploded view",
    "Accuse Col. Brack",
  ] {
    tab.click(opener)
    tab.press("ctrl+z")

    // A paste into what can't take the focus leaves nothing focused.
    tab.paste(css("dialog footer, .confirm-buttons"), "")
    expect tab.count(css(":focus")) == 0
    for key in ["ctrl+z", "escape"] { tab.press(key) }
    expect tab.count(css("dialog")) == 0 and not is_rolled_up(tab, "B")
  }

  tab.press("ctrl+z")
  expect is_rolled_up(tab, "B")
}

test "Ctrl+Z calls off a drag of the case that it changes" {
  tab = open_tab("/")
  tab.click("Unroll case B")
  was_shifted = each(false, true)
  if was_shifted { tab.press("right") }
  tab.point_at("Case B", 10.0, 10.0)
  tab.pointer_down()
  tab.point_at("Case B", 200.0, 10.0)
  expect tab.count(css(".held")) == 1
  tab.press("ctrl+z")
  tab.pointer_up()
  expect if was_shifted {
    place_of(tab, "B") == "Begins on Monday 1 July"
  } else {
    is_rolled_up(tab, "B")
  }

  for _ in 0..2 { take_hint(tab) }
  expect tab.texts(lit) == ["A", "B"] and tab.count(css(".held")) == 0
}

test "a case that's been rolled up again doesn't take the focus when a hint places it" {
  tab = open_tab("/")
  for button in ["Unroll case A", "Undo"] { tab.click(button) }
  take_hint(tab)
  expect tab.is_focused("Give me a hint")
  for button in ["Undo", "Unroll case A"] { tab.click(button) }
  expect tab.is_focused("Case A")
}
