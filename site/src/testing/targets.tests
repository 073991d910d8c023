// The parts of the page that several files of tests look at.
import test_tabs { BrowserTab, css }

// What the keeper says, which is a hint if one has been asked for.
pub const advice = css(".keeper p")
pub const hint = css(".keeper .hint")
pub const keepers_button = css(".keeper button")

// The frame that the sheet scrolls in, and the letters of the cases that are lit.
pub const scroller = css(".scroller")
pub const lit = css(".lane.dated .label")

// The tag that's showing, its name in the row of tabs, and its marks.
pub const tag = css("[role=tabpanel]")
pub const open_tag = css("[role=tab][aria-selected=true]")
pub const pinned = css(".choice[aria-pressed=true]")
pub const crossed_out = css(".crossed-out")

// The name on the letter that's doubted.
pub const doubted = css(".doubted b")

pub const last_question = css(".finale")

pub fn unrolled_cases(tab: BrowserTab) -> Text {
  tab.texts(css(".lane:has(.slider) .label")).join("")
}

pub fn site_shown(tab: BrowserTab) -> Text { tab.texts(css(".site")).join("") }
