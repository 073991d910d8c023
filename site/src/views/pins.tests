import random
import test_tabs { BrowserTab, css, open_tab }
import ../drawing/sheet { sheet_width }
import ../making/generator { mystery_at }
import ../making/waters { Site, Water, last_number }
import ../testing/steps { go_to, pin_tag, switch_to_tag }
import ../words/names { bridge_name, capitalized, date_name }

with test_tabs

test "two finds on one bridge and evening are drawn apart, and as lone pins once they part" {
  tab = open_tab("/")
  go_to(tab, "River", 35)
  finds = ["Amber beads", "Copper wheels"]
  for find in finds { pin_tag(tab, find, ["Toll Bridge", "Thursday 25 July"]) }
  (amber, copper) = (css(".pin.amber"), css(".pin.copper"))
  for find in finds {
    switch_to_tag(tab, find)
    expect not tab.bounding_box(amber).overlaps(tab.bounding_box(copper))
  }

  tab.click("Friday 26 July")
  expect tab.attribute(amber, "transform") == "translate(943 377) scale(0.85)"
  expect tab.attribute(copper, "transform") == "translate(973 377) scale(0.85)"
}

data Fall { piece: Piece, bridge: Int, evening: Int }

test "however the finds are heaped, each pin marks its own bridge and evening, and can be seen" {
  set_time_limit(5m)
  (water, seed) = (each(Water.all), each(0..3))
  var rng = random.new(seed), falls = List<Fall>()
  site = Site { water, number: 1 + rng.below(last_number) }
  evidence = mystery_at(site).evidence
  tab = open_tab("/")
  go_to(tab, water.title, site.number)

  // The first run heaps them all on one spot, and the others put some on the spots next to it.
  (bridge, evening) = (rng.below(water.bridges - 1), rng.below(water.evenings - 1))
  for piece in evidence.finds {
    fall = Fall {
      piece,
      bridge: bridge + if seed > 1 { rng.below(2) } else { 0 },
      evening: evening + if seed > 0 { rng.below(2) } else { 0 },
    }

    answers = [bridge_name(evidence, fall.bridge), date_name(fall.evening)]
    pin_tag(tab, capitalized(piece.fragments), [answers[0], answers[1]])
    falls.push(fall)
    expect_each_drawn(tab, falls)
  }

  // What's drawn last is on top.
  for piece in evidence.finds {
    switch_to_tag(tab, capitalized(piece.fragments))
    expect tab.count(css(".sheet > .pin.{piece.name}:last-child")) == 1
  }
}

fn expect_each_drawn(tab: BrowserTab, falls: [Fall]) {
  levels = tab.bounding_boxes(css(".bridge .level"))
  night_width = tab.bounding_boxes(css(".dated-night"))[0].width
  days = tab.bounding_boxes(css(".sheet .day"))
  unit = tab.bounding_box(css(".sheet")).width / sheet_width
  pins = falls.map(fall => tab.bounding_box(css(".pin.{fall.piece.name}")))
  for at, fall in falls {
    pin = pins[at]
    day = days[fall.evening]
    across = pin.x + pin.width / 2.0 - (day.x + day.width / 2.0)
    down = pin.y + pin.height / 2.0 - levels[fall.bridge].y

    // It's inside its evening's column, on its bridge's line, and over half a lone pin's size.
    expect across.abs() + pin.width / 2.0 <= night_width / 2.0 + unit
    expect down.abs() <= pin.height / 2.0 + unit
    expect pin.width > 13.0 * unit

    // Up to four are kept apart, and more never lie exactly on each other.
    sharing = falls.count(it => (it.bridge, it.evening) == (fall.bridge, fall.evening))
    for other in pins[..at] {
      if sharing <= 4 { expect not pin.overlaps(other) }
      expect max((pin.x - other.x).abs(), (pin.y - other.y).abs()) >= pin.width / 2.0
    }
  }
}

test "a pin's wake covers three nights, from its bridge down to the mill" {
  tab = open_tab("/")
  pin_tag(tab, "Gold curls", ["Market Bridge", "Sunday 7 July"])
  wake = tab.bounding_box(css(".wake"))
  storm = tab.bounding_box(css(".dated-night.grit"))
  expect (wake.x - storm.x).abs() < 2.0 and (wake.width - 3.0 * storm.width).abs() < 3.0
  expect wake.y < tab.bounding_box("Unroll case A").y
  expect tab.bounding_box("Unroll case B").y
    < wake.y + wake.height
    < tab.bounding_box(css(".pond")).y
  pin = tab.bounding_box(css(".pin.gold"))
  expect storm.x < pin.x < storm.x + storm.width and pin.y < wake.y < pin.y + pin.height
}
