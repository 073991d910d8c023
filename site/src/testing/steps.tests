// What a player does, for the page tests to share.
import test_tabs { BrowserTab, css }
import ./targets { doubted }

pub fn go_to(tab: BrowserTab, water: Str, number: Int) {
  tab.click("Other waters")
  tab.click(water)
  tab.type(css("dialog input"), "{number}")
  tab.click("Go there")
}

pub fn confirm_start_over(tab: BrowserTab) {
  for button in ["Start over", "Wipe them"] { tab.click(button) }
}

pub fn switch_to_tag(tab: BrowserTab, find: Str) { tab.click(css("[role=tab]", text: find)) }

pub fn pin_tag(tab: BrowserTab, find: Str, answers: [Str]) {
  switch_to_tag(tab, find)
  for answer in answers { tab.click(answer) }
}

pub fn cross_out(tab: BrowserTab, find: Str, answers: [Str]) {
  switch_to_tag(tab, find)
  for answer in answers { tab.right_click(answer) }
}

// If the answers are right, this leaves the find's drawing open.
pub fn check_tag(tab: BrowserTab, find: Str, answers: [Str]) {
  pin_tag(tab, find, answers)
  tab.click("Check this tag")
}

// These answers are the first brook's, worked out from its drawings.
pub fn trace_pearls(tab: BrowserTab) {
  check_tag(tab, "Seed pearls", ["Col. Brack", "Tanners' Bridge", "Tuesday 2 July"])
}

pub fn trace_crystals(tab: BrowserTab) {
  check_tag(tab, "Crystals", ["Widow Ashby", "Tanners' Bridge", "Monday 8 July"])
}

pub fn trace_gold(tab: BrowserTab) {
  check_tag(tab, "Gold curls", ["Dr. Quill", "Market Bridge", "Tuesday 9 July"])
}

pub fn trace_everything(tab: BrowserTab) {
  trace_pearls(tab)
  tab.click("Back to the river")
  trace_crystals(tab)
  tab.click("Back to the river")
  trace_gold(tab)
  tab.click("Back to the river")
}

pub fn take_hint(tab: BrowserTab) {
  for stage in ["Give me a hint", "Spell it out", "Mark it for me"] { tab.click(stage) }
}

pub fn pin_by_hints(tab: BrowserTab) {
  while not tab.is_visible("Everything has a pin. Check each tag.") { take_hint(tab) }
}

// Takes every hint and checks each tag, in any mystery.
pub fn trace_by_hints(tab: BrowserTab, closes_by_escape: Bool = false) {
  pin_by_hints(tab)
  for find in 1..=tab.count(css("[role=tab]")) {
    for button in [css("[role=tab]:nth-of-type({find})"), "Check this tag"] { tab.click(button) }
    if closes_by_escape { tab.press("escape") } else { tab.click("Back to the river") }
  }
}

// The hints leave a doubt on the thrower.
pub fn accuse_the_doubted(tab: BrowserTab) { tab.click("Accuse {tab.texts(doubted)[0]}") }
