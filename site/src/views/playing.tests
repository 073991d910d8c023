// Steps that the page tests share. The answers are the first brook's, worked out from its drawings.
import test_tabs { BrowserTab, css }

pub fn pin_tag(tab: BrowserTab, find: Str, answers: [Str]) {
  tab.click(css("[role=tab]", text: find))
  for answer in answers { tab.click(answer) }
}

pub fn trace_pearls(tab: BrowserTab) {
  pin_tag(tab, "Seed pearls", ["Col. Brack", "Tanners' Bridge", "Tuesday 2 July"])
  tab.click("Check this tag")
}

pub fn take_hint(tab: BrowserTab) {
  for stage in ["Give me a hint", "Spell it out", "Mark it for me"] { tab.click(stage) }
}
