// Saving from several tabs, when one has slept, and when the storage is full.
import json
import random
import test_tabs { BrowserTab, css, open_blank_tab, open_tab }
import ../testing/save { desks_in_save, sleep_through }
import ../testing/steps { confirm_start_over, go_to, trace_pearls }
import ../testing/targets { hint, pinned, unrolled_cases }

with test_tabs

test "two tabs work on one desk" {
  (first, second) = (open_tab("/"), open_tab("/"))
  first.click("Col. Brack")
  second.click("Market Bridge")
  first.reload()
  expect first.texts(pinned) == ["Col. Brack", "Market Bridge"]
}

test "a move in a tab that has slept keeps a find that another tab has traced" {
  (sleeper, worker) = (open_tab("/"), open_tab("/", browser: "awake"))
  trace_pearls(worker)
  sleep_through(sleeper, worker)
  sleeper.click("Unroll case B")
  sleeper.reload()
  expect sleeper.texts(css(".traced h3")) == ["The seed-pearl necklace"]
  expect sleeper.count(css(".slider")) == 1
}

test "a tab that has slept gives a hint about a slip that was made in another" {
  (sleeper, worker) = (open_tab("/"), open_tab("/", browser: "awake"))
  worker.right_click("Col. Brack")
  sleep_through(sleeper, worker)
  sleeper.click("Give me a hint")
  expect sleeper.has_text(hint, "crossed out too soon")
}

type Move = unroll | slide | pin | cross_out | doubt

// Makes the move, if the tab offers it.
fn attempt(tab: BrowserTab, move: Move) -> Bool {
  target = match move {
    :unroll => "Unroll case B"
    :slide => "Case B"
    :pin => "Col. Brack"
    :cross_out => "Market Bridge"
    :doubt => "Doubt the day that Widow Ashby gives"
  }

  if tab.count(target) == 0 { return false }
  match move {
    :slide => tab.press_in(target, "end")
    :cross_out => tab.right_click(target)
    :unroll | :pin | :doubt => tab.click(target)
  }

  true
}

// A turn is a move, and whether it's made in the first of two tabs.
fn compare_with_one_tab(turns: [(Move, Bool)]) {
  (first, second) = (open_tab("/", browser: "first"), open_tab("/", browser: "second"))
  alone = open_tab("/")
  for (move, is_first) in turns {
    (worker, sleeper) = if is_first { (first, second) } else { (second, first) }
    if attempt(worker, move) { _ = attempt(alone, move) }
    expect worker.stored(:local, "desks") == alone.stored(:local, "desks")
    sleep_through(sleeper, worker)
  }
}

test "two tabs that never hear of each other save just what one tab would" {
  set_time_limit(2m)
  var rng = random.new(each(0..8))
  compare_with_one_tab(
    List.filled_by(20, _ => (Move.all[rng.below(Move.all.size)], rng.chance(0.5)))
  )
}

test "unrolling a case leaves it where another tab has put it" {
  compare_with_one_tab([(:unroll, true), (:slide, true), (:unroll, false)])
}

test "moves that are made while the storage is full are saved once there's room" {
  tab = open_tab("/")
  tab.click("Unroll case A")
  tab.set_storage_full(true)
  for case in ["B", "C"] { tab.click("Unroll case {case}") }
  expect tab.has_text(css("[role=alert]"), "couldn't be saved")
  tab.set_storage_full(false)
  tab.click("Unroll case D")
  tab.reload()
  expect tab.count(css(".slider")) == 4
}

fn warns_of_failure(tab: BrowserTab) -> Bool {
  tab.count(css("[role=alert]"), showing: "couldn't be saved") > 0
}

test "a notice that's been dismissed only comes again once a save has succeeded" {
  tab = open_tab("/")
  tab.click("Unroll case A")
  tab.set_storage_full(true)
  tab.click("Unroll case B")
  expect warns_of_failure(tab)
  for button in ["Dismiss", "Unroll case C"] { tab.click(button) }
  expect not warns_of_failure(tab)
  tab.set_storage_full(false)
  tab.click("Unroll case D")
  tab.set_storage_full(true)
  tab.click("Col. Brack")
  expect warns_of_failure(tab)
  tab.reload()
  expect unrolled_cases(tab) == "ABCD" and tab.count(pinned) == 0
}

fn make_unsaved_moves(tab: BrowserTab, buttons: [Str]) {
  tab.set_storage_full(true)
  for button in buttons { tab.click(button) }
  tab.click("Dismiss")
  tab.set_storage_full(false)
}

test "after a failed save, new moves are saved, and so is what another tab has done since" {
  set_time_limit(2m)
  (other_brook, expected) = each((some(2), "AD"), (some(1), "ACD"), (none, "ABD"))
  tab = open_tab("/")
  tab.click("Unroll case A")
  make_unsaved_moves(tab, ["Unroll case B"])
  if other_brook is some(number) {
    other = open_tab("/")
    go_to(other, "Brook", number)
    other.click("Unroll case C")
    other.close()
  }

  tab.click("Unroll case D")
  trace_pearls(tab)
  before = unrolled_cases(tab)
  tab.reload()
  expect tab.texts(css(".traced h3")) == ["The seed-pearl necklace"]
  expect before == expected and unrolled_cases(tab) == expected
  go_to(tab, "Brook", 2)
  expect unrolled_cases(tab) == if other_brook == 2 { "C" } else { "" }
}

test "unsaved moves go as soon as another tab saves, so they aren't checked or undone" {
  (tab, other) = (open_tab("/"), open_tab("/"))
  tab.click("Unroll case A")
  make_unsaved_moves(tab, ["Col. Brack", "Tanners' Bridge", "Tuesday 2 July"])
  expect tab.is_enabled("Check this tag")
  other.click("Unroll case C")
  expect unrolled_cases(tab) == "AC" and tab.is_disabled("Check this tag")
  tab.click("Undo")
  expect unrolled_cases(other) == "C" and tab.is_disabled("Undo")
}

test "unsaved moves are saved when the room is made by clearing the storage" {
  tab = open_tab("/")
  tab.click("Unroll case A")
  make_unsaved_moves(tab, ["Unroll case B"])
  tab.store(:local, "desks", none)
  tab.click("Unroll case D")
  tab.reload()
  expect unrolled_cases(tab) == "ABD"
}

// A tab in a browser of its own, so that the test says when it hears of a save.
data Player { tab: BrowserTab, site: Site, is_overtaken: Bool = false }

fn open_player(browser: Str, place: Site) -> Player {
  tab = open_blank_tab(browser: browser)
  tab.store(:local, "site", json.encode(place))
  tab.visit("/")
  Player { tab, site: place }
}

fn crossed_evenings_shown(tab: BrowserTab) -> List<Int> {
  tab.texts(css(".calendar .crossed-out")).map(day => (day[3..].to_int() else panic("a date")) - 1)
}

fn crossed_evenings(desks: Map<Site, Desk>, place: Site) -> List<Int> {
  (desks.get(place) else Desk {}).crossed_out.map(choice => choice.answer).sorted()
}

test "whenever there's room, a move is saved, other tabs' work is kept, and the page shows the save" {
  set_time_limit(2m)
  var rng = random.new(each(0..24))
  var players = [
    open_player("first", Site {}),
    open_player("second", Site {}),
    open_player("third", Site { number: 2 }),
  ]

  // Each move crosses out a new evening, unless it starts over.
  for evening in 0..14 {
    turn = rng.below(players.size)
    Player { tab, site: place, is_overtaken } = copy players[turn]
    (has_room, starts_over) = (rng.chance(0.6), rng.chance(0.15))
    old_text = tab.stored(:local, "desks")
    (before, shown) = (desks_in_save(tab), crossed_evenings_shown(tab))
    tab.set_storage_full(not has_room)
    if starts_over {
      confirm_start_over(tab)
    } else {
      tab.right_click(css(".calendar .choice:nth-child({evening + 1})"))
    }

    tab.set_storage_full(false)
    (new_text, after) = (tab.stored(:local, "desks"), desks_in_save(tab))
    for other in players {
      if other.site == place { continue }
      expect crossed_evenings(after, other.site) == crossed_evenings(before, other.site)
    }

    if has_room {
      earlier = if is_overtaken { crossed_evenings(before, place) } else { shown }
      expect crossed_evenings(after, place) == if starts_over { [] } else { earlier + [evening] }
      expect crossed_evenings_shown(tab) == crossed_evenings(after, place)
      expect not warns_of_failure(tab)
    }

    players[turn].is_overtaken = false
    for index, edit other in players {
      if index == turn or new_text == old_text { continue }
      other.tab.store(:local, "desks", new_text, is_heard: rng.chance(0.5))
      other.is_overtaken = true
    }
  }
}
