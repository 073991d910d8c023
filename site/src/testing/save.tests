// Reads what the page has saved, and passes it from one tab to another.
import json
import test_tabs { BrowserTab }
import ../making/waters { Site }
import ../rules/desk { Desk }

pub fn saved_text(tab: BrowserTab) -> Text {
  tab.stored(:local, "desks") else panic("the moves were saved")
}

// This is empty until something has been saved.
pub fn desks_in_save(tab: BrowserTab) -> Map<Site, Desk> {
  text = tab.stored(:local, "desks") else return Map()
  json.try_decode<Map<Site, Desk>>(text) else panic("the save can be read")
}

pub fn saved_desk(tab: BrowserTab, site: Site) -> Desk {
  desks_in_save(tab).get(site) else panic("this site was played")
}

// A tab that's frozen, or in the back/forward cache, doesn't hear of what another one saves.
pub fn sleep_through(sleeper: BrowserTab, worker: BrowserTab) {
  sleeper.store(:local, "desks", worker.stored(:local, "desks"), is_heard: false)
}
