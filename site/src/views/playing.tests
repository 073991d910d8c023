// Steps that the page tests share. The answers are the first brook's, worked out from its drawings.
import json
import test_tabs { BrowserTab, css, open_blank_tab }
import ../making/generator { mystery_at }
import ../making/waters { Site }
import ../rules/desk { Desk }
import ../rules/evidence { tag_questions }

pub fn pin_tag(tab: BrowserTab, find: Str, answers: [Str]) {
  tab.click(css("[role=tab]", text: find))
  for answer in answers { tab.click(answer) }
}

pub fn cross_out(tab: BrowserTab, find: Str, answers: [Str]) {
  tab.click(css("[role=tab]", text: find))
  for answer in answers { tab.right_click(answer) }
}

pub fn trace_pearls(tab: BrowserTab) {
  pin_tag(tab, "Seed pearls", ["Col. Brack", "Tanners' Bridge", "Tuesday 2 July"])
  tab.click("Check this tag")
}

pub fn take_hint(tab: BrowserTab) {
  for stage in ["Give me a hint", "Spell it out", "Mark it for me"] { tab.click(stage) }
}

pub fn trace_everything(tab: BrowserTab) {
  trace_pearls(tab)
  tab.click("Back to the river")
  pin_tag(tab, "Crystals", ["Widow Ashby", "Tanners' Bridge", "Monday 8 July"])
  tab.click("Check this tag")
  tab.click("Back to the river")
  pin_tag(tab, "Gold curls", ["Dr. Quill", "Market Bridge", "Tuesday 9 July"])
  tab.click("Check this tag")
  tab.click("Back to the river")
}

pub fn go_to(tab: BrowserTab, water: Str, number: Int) {
  tab.click("Other waters")
  tab.click(water)
  tab.type(css("dialog input"), "{number}")
  tab.click("Go there")
}

// Opens any mystery on a touch screen, with the right pins on every tag and the first few
// unchecked.
pub fn open_pinned(
  site: Site,
  window: (Int, Int),
  unchecked: Int,
  browser: Str = "tab",
) -> BrowserTab {
  mystery = mystery_at(site)
  var saved = Desk {}
  for index, piece in mystery.evidence.finds {
    for question in tag_questions(piece) { saved.pins[question] = mystery.truth.answer(question) }
    if index >= unchecked { saved.confirmed.extend(tag_questions(piece)) }
  }

  tab = open_blank_tab(browser: browser)
  tab.add_touch_screen()
  tab.resize(window.0, window.1)
  tab.store(:local, "site", json.encode(site))
  tab.store(:local, "desks", "[[{json.encode(site)},{json.encode(saved)}]]")
  tab.visit("/")
  tab
}
