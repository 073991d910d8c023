import test_tabs { css, open_tab }
import ../testing/steps { check_tag, switch_to_tag, trace_everything }
import ../testing/targets { doubted }

with test_tabs

test "the last question waits for every tag, and a wrong name is refused" {
  tab = open_tab("/")
  expect not tab.is_visible("Accuse Dr. Quill")
  trace_everything(tab)
  tab.click("Accuse Dr. Quill")
  expect tab.is_visible("No, Dr. Quill has the day right.")
  expect tab.count(css("dialog")) == 0 and tab.count(css(".doubted")) == 0
  tab.click("Accuse Col. Brack")
  expect tab.is_visible("A second letter from Col. Brack")
  expect tab.has_text(css(".confession"), "seed-pearl necklace")
}

test "each decision has its own outcome, which is final, and the tally counts nothing twice" {
  (choice, outcome) =
    each(("Post it back", "the early train"), ("Leave it to the river", "buried with honors"))
  tab = open_tab("/")
  for _ in 0..2 {
    tab.click("Give me a hint")
    tab.reload()
  }

  trace_everything(tab)
  for name in ["Dr. Quill", "Dr. Quill", "Widow Ashby", "Col. Brack"] { tab.click("Accuse {name}") }
  tab.click("Let me think")
  tab.click("Read the last letter")
  tab.click(choice)
  tab.reload()
  tab.click("Read the last letter")
  expect tab.has_text(css(".outcome"), outcome) and not tab.is_visible(choice)
  expect tab.texts(css(".thanks b")) == ["Widow Ashby", "Dr. Quill"]
  expect tab.texts(css(".tally")) == ["Closed with 1 hint and 2 wrong answers."]
}

test "a wrong accusation leaves a doubt on someone else alone" {
  tab = open_tab("/")
  tab.click("Doubt the day that Widow Ashby gives")
  trace_everything(tab)
  tab.click("Accuse Dr. Quill")
  expect tab.texts(doubted) == ["Widow Ashby"]
  tab.click("Accuse Widow Ashby")
  expect tab.count(css(".doubted")) == 0
}

test "a wrong answer that's given again, after looking elsewhere, is counted once" {
  tab = open_tab("/")
  check_tag(tab, "Seed pearls", ["Widow Ashby", "Market Bridge", "Friday 5 July"])
  for find in ["Crystals", "Seed pearls"] { switch_to_tag(tab, find) }
  if tab.is_enabled("Check this tag") { tab.click("Check this tag") }
  trace_everything(tab)
  for name in ["Dr. Quill", "Widow Ashby", "Dr. Quill", "Col. Brack"] { tab.click("Accuse {name}") }
  tab.click("Post it back")
  expect tab.texts(css(".tally")) == ["Closed with 0 hints and 3 wrong answers."]
}
