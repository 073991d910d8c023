// The desks of all the sites, which the tabs share through the browser's storage.
import storage
import ../making/waters { Site, Water }
import ../rules/desk { Desk }
import ./moves
import ./salvage { read_desks }

const desks_key = "desks"

live slot =
  storage.slot(desks_key, Map<Site, Desk>(), from_text: read_desks, on.outside_change: read_slot())

// The desks as this tab knows them, with any of its own moves that couldn't be saved. The slot only
// carries them to and from the storage.
pub var desks = @slot.value

fn read_slot() { take_from_other_tab(copy @slot.value) }

fn take_from_other_tab(take newer: Map<Site, Desk>) {
  @desks = newer
  moves.catch_up()
}

// Works on the newest desks, which a tab that has slept may not be showing yet, and saves them.
pub fn edit_and_save<R: Owned>(work: pure fn(edit Map<Site, Desk>) -> R) -> R {
  outcome = if @slot.has_failed { save_after_failure(work) } else { @slot.change(work) }
  @desks = @slot.value
  if @slot.has_failed { @known_text = Storage.get(:local, desks_key) }
  outcome
}

pub fn closed_count(water: Water) -> Int {
  @desks.count((place, saved) => place.water == water and saved.fate is not none)
}

// After a failed save, the slot stops following other tabs, and won't `change` what they've saved.
// So until a save succeeds, the rest of this file does both.
live other_tabs = storage.watch(desks_key, on.outside_change: follow_after_failure())

// What was in the storage when this tab last looked. It's older than any unsaved moves, so taking
// it for another tab's work would throw those away. Only a different text replaces them.
var known_text: Text? = none

fn follow_after_failure() {
  if not @slot.has_failed { return }
  text = Storage.get(:local, desks_key) else return
  if text == @known_text { return }
  @known_text = text
  if read_desks(text) is some(newer) { take_from_other_tab(newer) }
}

fn save_after_failure<R: Owned>(work: pure fn(edit Map<Site, Desk>) -> R) -> R {
  follow_after_failure()
  outcome = work(edit @desks)
  @slot.set(@desks)
  outcome
}
