// What the page shows of a spate. Spate no. 43 has the sample spate's storms, on 10 and 17 July,
// and its bridges are Chapel and Swan above the mill, and Abbot's, Toll and Market below it.
import test_tabs { BrowserTab, css, open_tab }
import ../making/generator { mystery_at }
import ../making/waters { Site }
import ../testing/screen { dates_under }
import ../testing/steps { go_to, take_hint }
import ../testing/targets { advice, keepers_button, lit }

with test_tabs

fn open_spate() -> BrowserTab {
  tab = open_tab("/")
  go_to(tab, "Spate", 43)
  tab
}

fn dates_of(tab: BrowserTab, selector: Str) -> List<List<Int>> {
  tab.bounding_boxes(css(selector)).map(box => dates_under(tab, box))
}

test "both storms are dated from the start, and the pond shows the two nights after each" {
  tab = open_spate()
  expect tab.texts(css(".key li"))[0]
    == "flood grit, from the two storms Wednesday 10 July and Wednesday 17 July"
  expect tab.is_visible("← The first storm") and tab.is_visible("← The second storm")
  expect dates_of(tab, ".dated-night") == [[10], [17]]
  expect dates_of(tab, ".overflow") == [[11], [12], [18], [19]]
  expect tab.is_visible(
    "The mill pond. Jewelry gets past only when it overflows, on the two nights after each storm."
  )
}

test "even the latest storms are named within the sheet" {
  var number = 1
  while mystery_at(Site { water: :spate, number }).evidence.weather.storm != 18 { number += 1 }
  tab = open_tab("/")
  go_to(tab, "Spate", number)
  expect dates_under(tab, tab.bounding_box(css(".note", text: "The first storm →"))).last() == 18
  expect dates_under(tab, tab.bounding_box(css(".note", text: "The second storm →"))).last() == 25
}

test "a wake goes on below the pond on just the nights when it overflows" {
  set_time_limit(2m)
  wakes: List<(Text, List<List<Int>>)> = [
    ("Monday 8 July", [[8, 9, 10]]),
    ("Tuesday 9 July", [[9, 10, 11], [11]]),
    ("Wednesday 10 July", [[10, 11, 12], [11, 12]]),
    ("Friday 12 July", [[12, 13, 14], [12]]),
    ("Saturday 13 July", [[13, 14, 15]]),
    ("Thursday 18 July", [[18, 19, 20], [18, 19]]),
    ("Sunday 28 July", [[28]]),
  ]
  tab = open_spate()
  tab.click("Swan Bridge")
  for (evening, dates) in wakes {
    tab.click(evening)
    expect dates_of(tab, ".wake") == dates

    parts = tab.bounding_boxes(css(".wake"))
    (upper, pond) = (parts[0], tab.bounding_box(css(".pond")))
    expect (upper.y - tab.bounding_boxes(css(".level"))[1].y).abs() < 2.0
    expect pond.y - 10.0 < upper.y + upper.height < pond.y
    if parts.get(1) is some(lower) {
      last_case = tab.bounding_box("Unroll case H")
      expect (lower.y - upper.y - upper.height).abs() < 2.0
      expect lower.y + lower.height > last_case.y + last_case.height
    }
  }
}

test "below the mill, a wake covers all three nights whether or not the pond overflows" {
  tab = open_spate()
  for answer in ["Abbot's Bridge", "Wednesday 10 July"] { tab.click(answer) }
  expect dates_of(tab, ".wake") == [[10, 11, 12]]
}

// Case H has the first storm and case A the second, and they share confetti.
test "nothing is lit or dated until a case on each storm is linked to the other" {
  tab = open_spate()
  confetti = css(".key li", showing: "confetti")
  opening = tab.texts(advice)
  expect tab.has_text(advice, "Two storms came a week apart")
  take_hint(tab)
  expect tab.attribute("Case H", "aria-valuetext") == "Begins on Saturday 6 July"
  expect tab.count(lit) == 0 and tab.has_text(confetti, "not dated yet")
  expect tab.texts(advice) == opening
  take_hint(tab)
  expect tab.texts(lit) == ["A", "H"] and tab.has_text(confetti, "Sunday 14 July")
  expect tab.has_text(advice, "Linked cases light up when they have grit on both storms.")
  tab.press_in("Case A", "right")
  expect tab.count(lit) == 0 and tab.has_text(confetti, "not dated yet")
}

test "the page says the same of the case with only grit, at whichever storm it lies" {
  tab = open_spate()
  hints = each(2, 7)
  for _ in 0..hints { take_hint(tab) }
  tab.click("Unroll case D")
  var seen = List<List<Text>>()
  for date in ["Monday 8 July", "Monday 15 July"] {
    for _ in 0..7 { tab.press("right") }
    expect tab.attribute("Case D", "aria-valuetext") == "Begins on {date}"
    expect tab.count(lit) == hints
    seen.push(tab.texts(css(".advice, .blueprint")))
  }

  expect seen[0] == seen[1]
  expect tab.has_text(advice, "One case has only grit, and won't light up.") == (hints == 7)
}

test "the field guide gives a spate's rules there, in place of those that don't hold" {
  (water, is_spate) = each(("Spate", true), ("River", false))
  tab = open_tab("/")
  go_to(tab, water, 1)
  tab.click("How to read a case")
  for words in ["came down twice", "grit on both storms", "true of either", "pond overflows"] {
    expect tab.has_text(css(".field-guide"), words) == is_spate
  }

  for words in ["Each kind of band", "The same band", "A case with no band", "sink in the mill"] {
    expect tab.has_text(css(".field-guide"), words) != is_spate
  }
}

test "nothing in the first brook, or its hints, suggests a second storm or an overflow" {
  set_time_limit(2m)
  tab = open_tab("/")
  expect tab.count(css(".overflow, .spillway")) == 0
  tab.click("How to read a case")
  var said = tab.texts(css(".page"))
  tab.click("Back to the river")
  while not tab.has_text(advice, "You need no hint.") {
    tab.click(keepers_button)
    said.extend(tab.texts(advice))
  }

  for word in ["storms", "first storm", "second storm", "which storm", "overflow", "twice"] {
    expect not said.any(text => text.contains(word))
  }
}
