// The desks of all the sites, which the tabs share through the browser's storage.
import storage
import ../making/waters { Site, Water }
import ../rules/desk { Desk }
import ./moves
import ./salvage { read_desks }

const desks_key = "desks"

live saved_desks = storage.slot(
  desks_key,
  Map<Site, Desk>(),
  from_text: read_desks,
  on.outside_change: moves.catch_up(),
)

// After a failed save, the slot stops following other tabs, and won't `change` what they've saved.
// So until a save succeeds, this follows them instead, and their desks replace any unsaved moves.
live other_tabs = storage.watch(desks_key, on.outside_change: look_for_newer_desks())
var last_seen_text: Text? = none
var newer_desks: Map<Site, Desk>? = none

pub live desks = @newer_desks else @saved_desks.value

fn look_for_newer_desks() {
  if not @saved_desks.has_failed { return }
  text = Storage.get(:local, desks_key) else return
  if text == @last_seen_text { return }
  @last_seen_text = text
  @newer_desks = read_desks(text) else return
  moves.catch_up()
}

// Works on the newest saved desks, which a tab that has slept may not be showing yet.
pub fn change_desks<R: Owned>(work: pure fn(edit Map<Site, Desk>) -> R) -> R {
  outcome = if @saved_desks.has_failed {
    look_for_newer_desks()
    var newest = copy @desks
    done = work(edit newest)
    @saved_desks.set(newest)
    done
  } else {
    @saved_desks.change(work)
  }

  @newer_desks = none
  if @saved_desks.has_failed { @last_seen_text = Storage.get(:local, desks_key) }
  outcome
}

pub fn closed_count(water: Water) -> Int {
  @desks.count((place, saved) => place.water == water and saved.fate is not none)
}
