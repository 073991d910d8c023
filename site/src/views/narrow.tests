// From 320 px up, only the sheet scrolls sideways.
import test_tabs { BrowserTab, css, open_tab, wait }
import ../making/generator { mystery_at }
import ../making/waters { Site, Water }
import ../testing/screen { all_pinned, holds, open_touch_screen, window_frame }
import ../testing/steps { go_to, trace_pearls }
import ../testing/targets { tag }
import ../words/names { owner_name }

with test_tabs

const height = 568

test "a traced tag can be read whole, and Undo stays on screen" {
  set_time_limit(2m)
  width = each(320, 344)
  tab = open_touch_screen((width, height))
  trace_pearls(tab)
  tab.click("Back to the river")
  expect not tab.overflows_horizontally(css("html"))
  for part in [css(".traced p"), "See the exploded view"] {
    expect holds(tab.bounding_box(tag), tab.bounding_box(part))
  }

  for distance in [3000.0, -200.0, -3000.0] {
    tab.scroll_by(tag, 0.0, distance)
    wait(1s)
    expect holds(window_frame((width, height)), tab.bounding_box("Undo"))
  }
}

const frames: List<Text> = [
  "html",
  "header",
  "section",
  "[role=tablist]",
  "[role=tabpanel]",
  ".letter",
  "dialog",
  "dialog ul",
  "footer",
]

// The frames that hold something wider than themselves.
fn spilling(tab: BrowserTab) -> List<Text> {
  frames.filter(frame => tab.is_visible(css(frame)) and tab.overflows_horizontally(css(frame)))
}

test "in every water and at every stage, only the sheet scrolls sideways, and Undo is on screen" {
  set_time_limit(5m)
  (site, width) = (Site { water: each(Water.all) }, each(320, 360))
  mystery = mystery_at(site)
  finds = mystery.evidence.finds.size
  var steps: List<Text> = [
    "How to read a case",
    "Back to the river",
    "Other waters",
    "Cancel",
    "Start over",
    "Cancel",
    "Give me a hint",
    "Spell it out",
    "Mark it for me",
  ]

  for nth in 1..=finds {
    steps.extend([
      css(".letter:nth-of-type({nth}) summary"),
      css("[role=tab]:nth-of-type({nth})"),
      "Check this tag",
      "Back to the river",
    ])
  }

  thrower = owner_name(mystery.evidence, mystery.truth.answer(:liar))
  steps.extend(["Accuse {thrower}", "Post it back", "Back to the river"])
  tab = open_touch_screen((width, height), work: all_pinned(site, finds))
  for step in steps {
    tab.click(step)
    expect (step, spilling(tab)) == (step, [])
    expect holds(window_frame((width, height)), tab.bounding_box("Undo"))
  }
}

test "a river's row of traced tags doesn't scroll sideways in a wider window either" {
  set_time_limit(2m)
  tab = open_touch_screen((320, height), work: all_pinned(Site { water: :river, number: 4 }, 0))
  for width in 321..1300 by 30 {
    tab.resize(width, height)
    expect (width, spilling(tab)) == (width, [])
  }
}

test "the largest river fits a phone" {
  tab = open_tab("/")
  tab.resize(390, 800)
  go_to(tab, "River", 1)
  expect not tab.overflows_horizontally(css("html"))
}
