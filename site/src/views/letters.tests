import test_tabs { css, open_tab }
import ../testing/targets { doubted }

with test_tabs

test "each letter gives a thing, a place and a day, and its gist says the same" {
  tab = open_tab("/")
  expect tab.texts(css(".letter summary b")) == ["Widow Ashby", "Col. Brack", "Dr. Quill"]
  expect tab.texts(css(".gist")) == [
    "something white · a lamplit bridge · on a Monday",
    "something white · a stone bridge · on the day of the storm",
    "something all of metal · a lamplit bridge · on a Monday or a Tuesday",
  ]
  expect tab.texts(css(".letter[open] mark"))
    == ["something white", "a lamplit bridge", "on a Monday"]
}

test "a doubt can be taken back" {
  tab = open_tab("/")
  tab.click("Doubt the day that Widow Ashby gives")
  expect tab.texts(doubted) == ["Widow Ashby"]
  tab.click("Doubt the day that Widow Ashby gives")
  expect tab.count(css(".doubted")) == 0
}

test "a find is attached to the letter of whoever it's pinned to" {
  tab = open_tab("/")
  tab.click("Widow Ashby")
  expect tab.texts(css(".letter:first-of-type .attached")) == ["Seed pearls"]
  tab.click("Dr. Quill")
  tab.click("Friday 5 July")
  expect tab.texts(css(".letter:last-of-type .attached")) == ["Seed pearls, Friday 5 July"]
  expect tab.count(css(".attached")) == 1
}

test "a letter that's been unfolded stays so while the player works" {
  tab = open_tab("/")
  tab.click(css(".letter:last-of-type summary"))
  tab.click("Dr. Quill")
  expect tab.is_visible("In haste, J. Quill, M.D.")
}
