// Reads what the page has saved.
import json
import test_tabs { BrowserTab }
import ../making/waters { Site }
import ../rules/desk { Desk }

pub fn saved_text(tab: BrowserTab) -> Text {
  tab.stored(:local, "desks") else panic("the moves were saved")
}

// This is empty until something has been saved.
pub fn desks_in_save(tab: BrowserTab) -> Map<Site, Desk> {
  text = tab.stored(:local, "desks") else return Map()
  json.try_decode<Map<Site, Desk>>(text) else panic("the save can be read")
}

pub fn saved_desk(tab: BrowserTab, site: Site) -> Desk {
  desks_in_save(tab).get(site) else panic("this site was played")
}
