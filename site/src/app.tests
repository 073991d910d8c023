import test_tabs { css, open_tab }
import ./views/playing { go_to, trace_everything }

with test_tabs

test "the first brook has three bridges, and only the storm is dated" {
  tab = open_tab("/")
  expect tab.count(css(".crossing")) == 3
  expect tab.count(css(".dated-night")) == 1
}

test "the field guide gives six rules, and closes again" {
  tab = open_tab("/")
  tab.click("How to read a case")
  expect tab.count(css(".field-guide li")) == 6
  tab.click("Back to the river")
  expect tab.count(css(".field-guide")) == 0
}

test "each site keeps its own work, and a hint doesn't follow to another" {
  tab = open_tab("/")
  tab.click("Unroll case B")
  tab.click("Give me a hint")
  expect tab.count(css(".hint")) == 1
  go_to(tab, "River", 12)
  expect tab.texts(css(".site")) == ["River no. 12"]
  expect tab.count(css(".rolled")) == 9 and tab.count(css(".hint")) == 0
  go_to(tab, "Brook", 1)
  expect tab.count(css(".rolled")) == 3
}

test "there's no going to a number that doesn't exist" {
  tab = open_tab("/")
  tab.click("Other waters")
  tab.type(css("dialog input"), each("", "0", "201", "trout"))
  expect tab.is_disabled("Go there")
}

test "starting over asks first" {
  tab = open_tab("/")
  tab.click("Unroll case B")
  tab.click("Give me a hint")
  tab.click("Start over")
  tab.click("Cancel")
  expect tab.count(css(".rolled")) == 3
  tab.click("Start over")
  tab.click("Wipe them")
  expect tab.count(css(".rolled")) == 4 and tab.count(css(".hint")) == 0
}

test "starting over leaves the work at other sites alone" {
  tab = open_tab("/")
  tab.click("Unroll case B")
  (water, number) = each(("Brook", 2), ("Stream", 1))
  go_to(tab, water, number)
  for button in ["Unroll case A", "Start over", "Wipe them"] { tab.click(button) }
  expect tab.count(css(".slider")) == 0
  go_to(tab, "Brook", 1)
  expect tab.count(css("[data-case=B] .slider")) == 1
}

test "a closed brook is counted, and leads on to a stream" {
  tab = open_tab("/")
  trace_everything(tab)
  for button in ["Accuse Col. Brack", "Post it back", "On to Stream no. 1", "Other waters"] {
    tab.click(button)
  }

  expect tab.texts(css(".waters i")) == ["1 closed", "0 closed", "0 closed"]
  tab.click("Cancel")
  expect tab.count(css(".letter")) == 4
}

test "a damaged save gives a fresh desk" {
  tab = open_tab("/")
  tab.click("Unroll case B")
  saved = tab.stored(:local, "desks") else panic("the move was saved")
  tab.store(:local, "desks", each("silt", saved.replace(`{"start":1}`, `{"start":99}`)))
  tab.reload()
  expect tab.count(css(".rolled")) == 4
}

test "the largest river fits a phone" {
  tab = open_tab("/")
  tab.resize(390, 800)
  go_to(tab, "River", 1)
  expect not tab.overflows_horizontally(css("html"))
}

test "nothing that a restless player does makes the page panic" {
  set_time_limit(5m)
  tab = open_tab("/")
  if each(false, true) { trace_everything(tab) }
  tab.run_random_steps(200)
  expect tab.count(css(".sheet")) == 1
}
