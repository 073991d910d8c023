import test_tabs { css, open_tab }

with test_tabs

test "each letter gives a thing, a place and a day, and its gist says the same" {
  tab = open_tab("/")
  expect tab.texts(css(".letter summary b")) == ["Widow Ashby", "Col. Brack", "Dr. Quill"]
  expect tab.texts(css(".gist")) == [
    "something white · a lamplit bridge · on a Monday",
    "something white · a stone bridge · on the day of the storm",
    "something all of metal · a lamplit bridge · on a Monday or a Tuesday",
  ]
  expect tab.texts(css(".letter[open] mark"))
    == ["something white", "a lamplit bridge", "on a Monday"]
}

test "a doubt can be taken back" {
  tab = open_tab("/")
  tab.click("Doubt the day that Widow Ashby gives")
  expect tab.texts(css(".doubted b")) == ["Widow Ashby"]
  tab.click("Doubt the day that Widow Ashby gives")
  expect tab.count(css(".doubted")) == 0
}
