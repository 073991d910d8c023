// The mystery that's being played, and what's saved of it.
import json
import storage
import ./drawing/sheet { Sheet }
import ./making/generator { mystery_at }
import ./making/waters { Site, Water }
import ./rules/crossdating { crossdate }
import ./rules/desk { Desk }
import ./rules/evidence { Question, tag_questions }
import ./rules/game { Game }
import ./rules/history { History }
import ./rules/pieces { Piece }

// The site that the player last went to, in any tab.
live last_site = storage.slot("site", Site {})

const desks_key = "desks"

live saved_desks =
  storage.slot(desks_key, Map<Site, Desk>(), from_text: read_desks, on.outside_change: catch_up())

// After a failed save, the slot stops following other tabs, and won't `change` what they've saved.
// So until a save succeeds, this follows them instead, and their desks replace any unsaved moves.
live other_tabs = storage.watch(desks_key, on.outside_change: look_for_newer_desks())
var last_seen_text: Text? = none
var newer_desks: Map<Site, Desk>? = none

live known_desks = @newer_desks else @saved_desks.value

fn look_for_newer_desks() {
  if not @saved_desks.has_failed { return }
  text = Storage.get(:local, desks_key) else return
  if text == @last_seen_text { return }
  @last_seen_text = text
  @newer_desks = read_desks(text) else return
  catch_up()
}

// Works on the newest saved desks, which a tab that has slept may not be showing yet.
fn change_desks<R: Owned>(work: pure fn(edit Map<Site, Desk>) -> R) -> R {
  outcome = if @saved_desks.has_failed {
    look_for_newer_desks()
    var newest = copy @known_desks
    done = work(edit newest)
    @saved_desks.set(newest)
    done
  } else {
    @saved_desks.change(work)
  }

  @newer_desks = none
  if @saved_desks.has_failed { @last_seen_text = Storage.get(:local, desks_key) }
  outcome
}

// A desk that can't be read is left out, so that it doesn't take the other sites' with it.
fn read_desks(text: Str) -> Map<Site, Desk>? {
  // `decode_saved` is what has Stet check changes to these types against saved/.
  json.decode_saved<Map<Site, Desk>>(text) catch _ {
    entries = try json.try_decode<List<json.RawJson>>(text)
    Map.of(entries.filter_map(read_entry), pair => pair)
  }
}

// A site is read strictly, or a damaged field would get its default, which is another site's.
fn read_entry(entry: json.RawJson) -> (Site, Desk)? {
  (name, saved) = try json.try_decode<(json.RawJson, Desk)>(entry.text())
  place = json.decode_strict<Site>(name.text()) catch _ { return none }
  (place, saved)
}

// This tab's site is a var, so that nothing that another tab saves can change it.
pub var site = kept_site() else @last_site.value

// A tab that never goes anywhere has to come back to its site after a reload, too.
task settle_in { keep_site() }

pub fn keep_site() {
  // Only this tab sees that area, and no work is saved there.
  claim before Storage.set(area, _, _) { area == :session }

  // If the browser refuses, a reload starts where a new tab would.
  _ = Storage.set(:session, "site", json.encode(@site))
}

fn kept_site() -> Site? { json.try_decode<Site>(try Storage.get(:session, "site")) }

live mystery = Frozen.of(mystery_at(@site))
pub live game = Game(@mystery, @known_desks.get(@site) else Desk {})

pub live evidence = @mystery.evidence
pub live sheet = Sheet(@evidence)
pub live desk = @game.desk
pub live dating = crossdate(@evidence, @desk)

var chosen: Piece? = none

// The find whose tag is showing.
pub live selected = @evidence.finds.first_where(piece => piece == @chosen) else @evidence.finds[0]

pub fn select(piece: Piece) { @chosen = piece }

pub fn is_traced(piece: Piece) -> Bool { @desk.has_confirmed(tag_questions(piece)) }

pub live is_all_traced = @evidence.finds.all(piece => is_traced(piece))
pub live is_liar_caught = @desk.has_confirmed([:liar])

var history = History()
pub live can_undo = @history.can_undo()

// A site's desk is missing once another tab has started it over.
fn catch_up() {
  if @known_desks.has(@site) { @history.catch_up(@game) } else { @history = History() }
}

pub fn play(move: pure fn(edit Game)) {
  change_newest((newest, moves) => {
    before = copy newest
    move(edit newest)
    moves.record(before, newest)
  })
}

// Returns the question whose marks it has put back.
pub fn undo() -> Question? { change_newest((newest, moves) => moves.undo(edit newest)) }

fn change_newest<R: Owned>(work: pure fn(edit Game, edit History) -> R) -> R {
  (place, played, so_far) = (@site, @mystery, @history)
  (outcome, kept) = change_desks(desks => {
    var moves = if desks.has(place) { so_far } else { History() }
    var newest = Game(played, desks.swap_remove(place) else Desk {})
    done = work(edit newest, edit moves)
    desks[place] = newest.desk
    (done, moves)
  })

  @history = kept
  outcome
}

pub fn visit(place: Site) {
  if place != @site { @history = History() }
  @site = place
  @chosen = none
  keep_site()
  @last_site.set(place)
}

pub var fresh_starts = 0

pub fn start_over(place: Site) {
  change_desks(desks => desks.retain((other, _) => other != place))
  @history = History()
  @fresh_starts += 1
}

pub fn closed_count(water: Water) -> Int {
  @known_desks.count((place, saved) => place.water == water and saved.fate is not none)
}
