// Which mystery this tab is on. Each tab has its own.
import json
import storage
import ../making/waters { Site }

// The site that the player last went to, in any tab.
live last_site = storage.slot("site", Site {})

// This is a var, so that nothing that another tab saves can change it.
pub var site = kept_site() else @last_site.value

pub fn switch_to(place: Site) {
  @site = place
  keep_site()
  @last_site.set(place)
}

// A tab that never goes anywhere has to come back to its site after a reload, too.
task settle_in { keep_site() }

pub fn keep_site() {
  // Only this tab sees that area, and no work is saved there.
  claim before Storage.set(area, _, _) { area == :session }

  // If the browser refuses, a reload starts where a new tab would.
  _ = Storage.set(:session, "site", json.encode(@site))
}

fn kept_site() -> Site? { json.try_decode<Site>(try Storage.get(:session, "site")) }
