import test_tabs { css, open_tab }
import ./testing/screen { dates_under }
import ./testing/steps { accuse_the_doubted, go_to, trace_by_hints, trace_everything }
import ./testing/targets { hint, lit }

with test_tabs

test "the first brook has three bridges, and only the storm is dated" {
  tab = open_tab("/")
  expect tab.count(css(".bridge")) == 3
  expect tab.count(css(".dated-night")) == 1
}

test "the README's example runs as it's shown" {
  tab = open_tab("/")
  tab.click("Unroll case D")
  expect tab.texts(lit) == ["D"]
  tab.click("Unroll case C")
  for _ in 0..3 { tab.press("right") }
  expect tab.texts(lit) == ["C", "D"]
  for (rings, days) in [("[data-case=D] .pearls", [2, 4]), ("[data-case=C] .crystals", [9, 10])] {
    boxes = tab.bounding_boxes(css("{rings}.fragment"))
    expect boxes.flat_map(box => dates_under(tab, box)) == days
  }

  for button in ["Tuesday 2 July", "Tanners' Bridge", "Col. Brack", "Check this tag"] {
    tab.click(button)
  }

  expect tab.texts(css("dialog h2")) == ["The seed-pearl necklace"]
}

test "the field guide gives six rules, and closes again" {
  tab = open_tab("/")
  tab.click("How to read a case")
  expect tab.count(css(".field-guide li")) == 6
  tab.click("Back to the river")
  expect tab.count(css(".field-guide")) == 0
}

test "each site keeps its own work, and a hint doesn't follow to another" {
  tab = open_tab("/")
  tab.click("Unroll case B")
  tab.click("Give me a hint")
  expect tab.count(hint) == 1
  go_to(tab, "River", 12)
  expect tab.texts(css(".site")) == ["River no. 12"]
  expect tab.count(css(".rolled")) == 9 and tab.count(hint) == 0
  go_to(tab, "Brook", 1)
  expect tab.count(css(".rolled")) == 3
}

test "the chooser opens at the mystery that's being played, and gives its size" {
  tab = open_tab("/")
  go_to(tab, "River", 1)
  tab.click("Other waters")
  expect tab.texts(css(".waters [aria-pressed=true] b")) == ["River"]
  expect tab.value(css("dialog input")) == "1"
  expect tab.texts(css("[aria-label=River] span")) == ["6 finds", "9 cases", "28 evenings"]
}

test "there's no going to a number that doesn't exist" {
  tab = open_tab("/")
  tab.click("Other waters")
  tab.type(css("dialog input"), each("", "0", "201", "trout"))
  expect tab.is_disabled("Go there")
}

test "starting over asks first" {
  tab = open_tab("/")
  tab.click("Unroll case B")
  tab.click("Give me a hint")
  tab.click("Start over")
  tab.click("Cancel")
  expect tab.count(css(".rolled")) == 3
  tab.click("Start over")
  tab.click("Wipe them")
  expect tab.count(css(".rolled")) == 4 and tab.count(hint) == 0
}

test "starting over leaves the work at other sites alone" {
  tab = open_tab("/")
  tab.click("Unroll case B")
  (water, number) = each(("Brook", 2), ("Stream", 1))
  go_to(tab, water, number)
  for button in ["Unroll case A", "Start over", "Wipe them"] { tab.click(button) }
  expect tab.count(css(".slider")) == 0
  go_to(tab, "Brook", 1)
  expect tab.count(css("[data-case=B] .slider")) == 1
}

test "a closed brook is counted, and leads on to a stream" {
  tab = open_tab("/")
  trace_everything(tab)
  for button in ["Accuse Col. Brack", "Post it back", "On to Stream no. 1", "Other waters"] {
    tab.click(button)
  }

  expect tab.texts(css(".waters i")) == ["1 closed", "0 closed", "0 closed", "0 closed"]
  tab.click("Cancel")
  expect tab.count(css(".letter")) == 4
}

test "Enter goes to the last stream, which leads on to the last river and is counted" {
  set_time_limit(5m)
  tab = open_tab("/")
  for button in ["Other waters", "Stream"] { tab.click(button) }
  tab.type(css("dialog input"), "200")
  tab.press("enter")
  expect tab.texts(css(".site")) == ["Stream no. 200"]
  trace_by_hints(tab)
  accuse_the_doubted(tab)
  for button in ["Leave it to the river", "On to River no. 200"] { tab.click(button) }
  expect tab.texts(css(".site")) == ["River no. 200"]
  tab.click("Other waters")
  expect tab.texts(css(".waters i")) == ["0 closed", "1 closed", "0 closed", "0 closed"]
}

test "a river leads on to the spate of the same number" {
  set_time_limit(5m)
  tab = open_tab("/")
  go_to(tab, "River", 7)
  trace_by_hints(tab)
  accuse_the_doubted(tab)
  tab.click("Post it back")
  tab.click("On to Spate no. 7")
  expect tab.texts(css(".site")) == ["Spate no. 7"]
  expect tab.count(css(".rolled")) == 8 and tab.count(css(".letter")) == 5
}

test "the last spate is counted once it's closed, and leads on to the first" {
  set_time_limit(5m)
  tab = open_tab("/")
  go_to(tab, "Spate", 200)
  trace_by_hints(tab)
  accuse_the_doubted(tab)
  tab.click("Post it back")
  tab.click("On to Spate no. 1")
  for _ in 0..2 {
    tab.click("Other waters")
    expect tab.texts(css(".waters i")) == ["0 closed", "0 closed", "0 closed", "1 closed"]
    expect tab.texts(css("[aria-label=Spate] span")) == ["5 finds", "8 cases", "28 evenings"]
    tab.reload()
  }
}

test "nothing that a restless player does makes the page panic" {
  set_time_limit(5m)
  tab = open_tab("/")
  if each(false, true) { trace_everything(tab) }
  tab.run_random_steps(200)
  expect tab.count(css(".sheet")) == 1
}
