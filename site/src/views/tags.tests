import test_tabs { css, open_tab }
import ../testing/steps {
  check_tag, confirm_start_over, go_to, pin_tag, switch_to_tag, trace_pearls,
}
import ../testing/targets { crossed_out, open_tag, pinned }

with test_tabs

const refusal = "That doesn't fit. At least one pin is wrong."

test "a right tag is traced, and stays so after a reload" {
  tab = open_tab("/")
  trace_pearls(tab)
  tab.reload()
  expect tab.texts(css(".traced p"))
    == ["It belongs to Col. Brack, and went into the river from Tanners' Bridge on Tuesday 2 July."]
}

test "a right tag is redrawn in exploded view, with as many pearls as its labels say" {
  tab = open_tab("/")
  trace_pearls(tab)
  expect tab.texts(css("dialog h2")) == ["The seed-pearl necklace"]
  expect tab.is_visible("Inner strand of 40 pearls") and tab.is_visible("Outer strand of 48 pearls")
  expect tab.count(css(".moving .found path")) == 88
  tab.click("Back to the river")
  expect tab.count(css(".exploded")) == 0
  tab.click("See the exploded view")
  expect tab.count(css(".exploded")) == 1
}

test "a tag can't be checked half filled, or twice with the same wrong pins" {
  tab = open_tab("/")
  pin_tag(tab, "Seed pearls", ["Widow Ashby", "Tanners' Bridge"])
  expect tab.is_disabled("Check this tag")
  tab.click("Tuesday 2 July")
  tab.click("Check this tag")
  expect tab.is_visible(refusal) and tab.is_disabled("Check this tag")
  expect tab.count(css(".exploded")) == 0
  tab.click("Col. Brack")
  expect not tab.is_visible(refusal) and not tab.is_disabled("Check this tag")
}

test "each find keeps its own pins and crossings-out" {
  tab = open_tab("/")
  pin_tag(tab, "Crystals", ["Widow Ashby"])
  tab.right_click("Dr. Quill")
  pin_tag(tab, "Gold curls", ["Market Bridge"])
  for button in ["Cross out", "Kissing Bridge"] { tab.click(button) }
  expect tab.texts(pinned) == ["Market Bridge"] and tab.texts(crossed_out) == ["Kissing Bridge"]
  switch_to_tag(tab, "Crystals")
  expect tab.texts(pinned) == ["Widow Ashby"] and tab.texts(crossed_out) == ["Dr. Quill"]
}

test "a refusal stays beside its tag, after a look at another and after a reload" {
  tab = open_tab("/")
  check_tag(tab, "Seed pearls", ["Widow Ashby", "Market Bridge", "Friday 5 July"])
  pin_tag(tab, "Crystals", ["Widow Ashby", "Market Bridge", "Friday 5 July"])
  expect not tab.is_visible(refusal)
  switch_to_tag(tab, "Seed pearls")
  expect tab.is_visible(refusal)
  tab.reload()
  expect tab.is_visible(refusal) and tab.is_disabled("Check this tag")
}

test "the open tag outlasts starting over, and the tool outlasts going to another mystery too" {
  in_hand = css(".segmented [aria-pressed=true]")
  tab = open_tab("/")
  switch_to_tag(tab, "Gold curls")
  tab.click("Cross out")
  confirm_start_over(tab)
  expect tab.texts(open_tag) == ["Gold curls"] and tab.texts(in_hand) == ["Cross out"]
  for number in [2, 1] { go_to(tab, "Brook", number) }
  expect tab.texts(open_tag) == ["Seed pearls"] and tab.texts(in_hand) == ["Cross out"]
  tab.reload()
  expect tab.texts(in_hand) == ["Pin"]
}
