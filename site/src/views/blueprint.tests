import test_tabs { css, open_tab }
import ../making/generator { mystery_at }
import ../making/waters { Site }
import ../rules/evidence { Content }
import ../testing/screen { middle_across }
import ../testing/steps { go_to }
import ../words/names { case_name }

with test_tabs

test "the first brook's bridges, cases and mill are drawn in their order down the river" {
  tab = open_tab("/")
  expect tab.texts(css(".bridge .details"))
    == ["timber, lamplit", "timber, unlit", "stone, lamplit"]
  downstream: List<Text> = [
    css(".name", text: "Market"), "Unroll case A", css(".name", text: "Kissing"), "Unroll case B",
    css(".pond"), css(".name", text: "Tanners'"), "Unroll case C", "Unroll case D",
  ]
  for index in 1..downstream.size {
    expect tab.bounding_box(downstream[index - 1]).y < tab.bounding_box(downstream[index]).y
  }
}

test "a lamp is drawn on just the lamplit bridges" {
  expect open_tab("/").texts(css(".bridge:has(.lamp) .name")) == ["Market", "Tanners'"]
}

test "a dated case's rings are drawn under their days, and described for a screen reader" {
  tab = open_tab("/")
  tab.click("Unroll case C")
  for _ in 0..3 { tab.press("right") }
  tab.reload()
  expect tab.texts(css(".sheet .weekday"))[..8] == ["Mo", "Tu", "We", "Th", "Fr", "Sa", "Su", "Mo"]
  for (stuff, day) in [("brick", "5"), ("grit", "7"), ("lint", "8")] {
    ring = middle_across(tab, css("[data-case=C] .{stuff}"))
    expect (ring - middle_across(tab, css(".sheet .day", text: day))).abs() < 5.0
  }

  expect tab.attribute("Case C", "aria-description")
    == "From just below Tanners' Bridge, below the mill. It has 7 rings, with seed pearls in "
      + "ring 1, brick in ring 2, flood grit in ring 4, lint in ring 5, crystals in ring 6, "
      + "crystals in ring 7."
}

fn class_of(content: Content) -> Text {
  match content {
    :band(band) => band.name
    :lint => "lint"
    :fragment(piece) => piece.name
  }
}

test "every ring of a large river is drawn with what it holds" {
  evidence = mystery_at(Site { water: :river, number: 3 }).evidence
  tab = open_tab("/")
  go_to(tab, "River", 3)
  for case in 0..evidence.cases.size { tab.click("Unroll case {case_name(case)}") }
  expect tab.count(css(".ring .band, .ring .lint, .ring .fragment")) == evidence.deposits.size
  for deposit in evidence.deposits {
    ring = "[data-case={case_name(deposit.case)}] .slider > g:nth-child({deposit.ring + 1})"
    expect tab.count(css("{ring} .{class_of(deposit.content)}")) == 1
  }
}
