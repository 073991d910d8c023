import random
import test_tabs { BrowserTab, css, open_blank_tab, open_tab }
import ./testing/save { desks_in_save, saved_text }
import ./testing/steps { confirm_start_over, go_to, take_hint, trace_everything, trace_pearls }
import ./testing/targets { crossed_out, hint, pinned }

with test_tabs

// A tab that's frozen, or in the back/forward cache, doesn't hear of what another one saves.
fn sleep_through(sleeper: BrowserTab, worker: BrowserTab) {
  sleeper.store(:local, "desks", worker.stored(:local, "desks"), is_heard: false)
}

test "two tabs work on one desk" {
  (first, second) = (open_tab("/"), open_tab("/"))
  first.click("Col. Brack")
  second.click("Market Bridge")
  first.reload()
  expect first.texts(pinned) == ["Col. Brack", "Market Bridge"]
}

test "a move in a tab that has slept keeps a find that another tab has traced" {
  (sleeper, worker) = (open_tab("/"), open_tab("/", browser: "awake"))
  trace_pearls(worker)
  sleep_through(sleeper, worker)
  sleeper.click("Unroll case B")
  sleeper.reload()
  expect sleeper.texts(css(".traced h3")) == ["The seed-pearl necklace"]
  expect sleeper.count(css(".slider")) == 1
}

test "a tab that has slept gives a hint about a slip that was made in another" {
  (sleeper, worker) = (open_tab("/"), open_tab("/", browser: "awake"))
  worker.right_click("Col. Brack")
  sleep_through(sleeper, worker)
  sleeper.click("Give me a hint")
  expect sleeper.has_text(hint, "crossed out too soon")
}

type Move = unroll | slide | pin | cross_out | doubt

// Makes the move, if the tab offers it.
fn attempt(tab: BrowserTab, move: Move) -> Bool {
  target = match move {
    :unroll => "Unroll case B"
    :slide => "Case B"
    :pin => "Col. Brack"
    :cross_out => "Market Bridge"
    :doubt => "Doubt the day that Widow Ashby gives"
  }

  if tab.count(target) == 0 { return false }
  match move {
    :slide => tab.press_in(target, "end")
    :cross_out => tab.right_click(target)
    :unroll | :pin | :doubt => tab.click(target)
  }

  true
}

// A turn is a move, and whether it's made in the first of two tabs.
fn compare_with_one_tab(turns: [(Move, Bool)]) {
  (first, second) = (open_tab("/", browser: "first"), open_tab("/", browser: "second"))
  alone = open_tab("/")
  for (move, is_first) in turns {
    (worker, sleeper) = if is_first { (first, second) } else { (second, first) }
    if attempt(worker, move) { _ = attempt(alone, move) }
    expect worker.stored(:local, "desks") == alone.stored(:local, "desks")
    sleep_through(sleeper, worker)
  }
}

test "two tabs that never hear of each other save just what one tab would" {
  set_time_limit(2m)
  var rng = random.new(each(0..8))
  compare_with_one_tab(
    List.filled_by(20, _ => (Move.all[rng.below(Move.all.size)], rng.chance(0.5)))
  )
}

test "unrolling a case leaves it where another tab has put it" {
  compare_with_one_tab([(:unroll, true), (:slide, true), (:unroll, false)])
}

test "undo keeps what another tab has done, even if this one slept through it" {
  tab = open_tab("/")
  is_asleep = each(false, true)
  other = if is_asleep { open_tab("/", browser: "awake") } else { open_tab("/") }
  for button in ["Unroll case A", "Unroll case B", "Widow Ashby"] { tab.click(button) }
  if is_asleep { other.store(:local, "desks", tab.stored(:local, "desks")) }
  expect other.is_disabled("Undo")
  other.press_in("Case B", "right")
  trace_pearls(other)
  if is_asleep { sleep_through(tab, other) }
  tab.click("Undo")
  expect tab.is_disabled("Undo")
  tab.reload()
  expect tab.count("Unroll case A") == 1 and tab.attribute("Case B", "aria-valuenow") == "1"
  expect tab.texts(css(".traced h3")) == ["The seed-pearl necklace"]
}

test "two tabs that take turns each undo their own moves" {
  (first, second) = (open_tab("/"), open_tab("/"))
  for (tab, case) in [(first, "A"), (second, "B"), (first, "C"), (second, "D")] {
    tab.click("Unroll case {case}")
  }

  for _ in 0..2 { first.click("Undo") }
  expect first.is_disabled("Undo") and second.texts(css(".lane:has(.slider) .label")) == ["B", "D"]
  second.click("Undo")
  expect first.texts(css(".lane:has(.slider) .label")) == ["B"]
}

test "undo is grayed out once another tab has overtaken its move, but not by work elsewhere" {
  (first, second) = (open_tab("/"), open_tab("/"))
  first.click("Widow Ashby")
  go_to(second, "Brook", 2)
  for button in ["Unroll case A", "Start over", "Wipe them"] { second.click(button) }
  expect first.is_enabled("Undo")
  go_to(second, "Brook", 1)
  for owner in ["Dr. Quill", "Widow Ashby"] {
    second.click(owner)
    expect first.is_disabled("Undo")
  }
}

test "undo brings nothing back after another tab has started over" {
  (tab, other) = (open_tab("/"), open_tab("/"))
  for _ in 0..2 { tab.click("Widow Ashby") }
  if each(false, true) {
    confirm_start_over(other)
  } else {
    tab.store(:local, "desks", "[]", is_heard: false)
    tab.click("Undo")
  }

  expect tab.is_disabled("Undo") and tab.count(pinned) == 0
}

test "moves that are made while the storage is full are saved once there's room" {
  tab = open_tab("/")
  tab.click("Unroll case A")
  tab.set_storage_full(true)
  for case in ["B", "C"] { tab.click("Unroll case {case}") }
  expect tab.has_text(css("[role=alert]"), "couldn't be saved")
  tab.set_storage_full(false)
  tab.click("Unroll case D")
  tab.reload()
  expect tab.count(css(".slider")) == 4
}

fn unrolled_cases(tab: BrowserTab) -> Text { tab.texts(css(".lane:has(.slider) .label")).join("") }

fn warns_of_failure(tab: BrowserTab) -> Bool {
  tab.count(css("[role=alert]"), showing: "couldn't be saved") > 0
}

test "a notice that's been dismissed only comes again once a save has succeeded" {
  tab = open_tab("/")
  tab.click("Unroll case A")
  tab.set_storage_full(true)
  tab.click("Unroll case B")
  expect warns_of_failure(tab)
  for button in ["Dismiss", "Unroll case C"] { tab.click(button) }
  expect not warns_of_failure(tab)
  tab.set_storage_full(false)
  tab.click("Unroll case D")
  tab.set_storage_full(true)
  tab.click("Col. Brack")
  expect warns_of_failure(tab)
  tab.reload()
  expect unrolled_cases(tab) == "ABCD" and tab.count(pinned) == 0
}

fn make_unsaved_moves(tab: BrowserTab, buttons: [Str]) {
  tab.set_storage_full(true)
  for button in buttons { tab.click(button) }
  tab.click("Dismiss")
  tab.set_storage_full(false)
}

test "after a failed save, new moves are saved, and so is what another tab has done since" {
  set_time_limit(2m)
  (other_brook, expected) = each((some(2), "AD"), (some(1), "ACD"), (none, "ABD"))
  tab = open_tab("/")
  tab.click("Unroll case A")
  make_unsaved_moves(tab, ["Unroll case B"])
  if other_brook is some(number) {
    other = open_tab("/")
    go_to(other, "Brook", number)
    other.click("Unroll case C")
    other.close()
  }

  tab.click("Unroll case D")
  trace_pearls(tab)
  before = unrolled_cases(tab)
  tab.reload()
  expect tab.texts(css(".traced h3")) == ["The seed-pearl necklace"]
  expect before == expected and unrolled_cases(tab) == expected
  go_to(tab, "Brook", 2)
  expect unrolled_cases(tab) == if other_brook == 2 { "C" } else { "" }
}

test "unsaved moves go as soon as another tab saves, so they aren't checked or undone" {
  (tab, other) = (open_tab("/"), open_tab("/"))
  tab.click("Unroll case A")
  make_unsaved_moves(tab, ["Col. Brack", "Tanners' Bridge", "Tuesday 2 July"])
  expect tab.is_enabled("Check this tag")
  other.click("Unroll case C")
  expect unrolled_cases(tab) == "AC" and tab.is_disabled("Check this tag")
  tab.click("Undo")
  expect unrolled_cases(other) == "C" and tab.is_disabled("Undo")
}

test "unsaved moves are saved when the room is made by clearing the storage" {
  tab = open_tab("/")
  tab.click("Unroll case A")
  make_unsaved_moves(tab, ["Unroll case B"])
  tab.store(:local, "desks", none)
  tab.click("Unroll case D")
  tab.reload()
  expect unrolled_cases(tab) == "ABD"
}

// A tab in a browser of its own, so that the test says when it hears of a save.
data Player { tab: BrowserTab, site: Site, is_overtaken: Bool = false }

fn open_player(browser: Str, place: Site) -> Player {
  tab = open_blank_tab(browser: browser)
  tab.store(:local, "site", json.encode(place))
  tab.visit("/")
  Player { tab, site: place }
}

fn crossed_evenings_shown(tab: BrowserTab) -> List<Int> {
  tab.texts(css(".calendar .crossed-out")).map(day => (day[3..].to_int() else panic("a date")) - 1)
}

fn crossed_evenings(desks: Map<Site, Desk>, place: Site) -> List<Int> {
  (desks.get(place) else Desk {}).crossed_out.map(choice => choice.answer).sorted()
}

test "whenever there's room, a move is saved, other tabs' work is kept, and the page shows the save" {
  set_time_limit(2m)
  var rng = random.new(each(0..24))
  var players = [
    open_player("first", Site {}),
    open_player("second", Site {}),
    open_player("third", Site { number: 2 }),
  ]

  // Each move crosses out a new evening, unless it starts over.
  for evening in 0..14 {
    turn = rng.below(players.size)
    Player { tab, site: place, is_overtaken } = copy players[turn]
    (has_room, starts_over) = (rng.chance(0.6), rng.chance(0.15))
    old_text = tab.stored(:local, "desks")
    (before, shown) = (desks_in_save(tab), crossed_evenings_shown(tab))
    tab.set_storage_full(not has_room)
    if starts_over {
      confirm_start_over(tab)
    } else {
      tab.right_click(css(".calendar .choice:nth-child({evening + 1})"))
    }

    tab.set_storage_full(false)
    (new_text, after) = (tab.stored(:local, "desks"), desks_in_save(tab))
    for other in players {
      if other.site == place { continue }
      expect crossed_evenings(after, other.site) == crossed_evenings(before, other.site)
    }

    if has_room {
      earlier = if is_overtaken { crossed_evenings(before, place) } else { shown }
      expect crossed_evenings(after, place) == if starts_over { [] } else { earlier + [evening] }
      expect crossed_evenings_shown(tab) == crossed_evenings(after, place)
      expect not warns_of_failure(tab)
    }

    players[turn].is_overtaken = false
    for index, edit other in players {
      if index == turn or new_text == old_text { continue }
      other.tab.store(:local, "desks", new_text, is_heard: rng.chance(0.5))
      other.is_overtaken = true
    }
  }
}

test "a damaged save gives a fresh desk" {
  tab = open_tab("/")
  tab.click("Unroll case B")
  saved = saved_text(tab)
  tab.store(:local, "desks", each("silt", saved.replace(`{"start":1}`, `{"start":99}`)))
  tab.reload()
  expect tab.count(css(".rolled")) == 4
}

test "a save that's cut short starts afresh with no notice, and its text is kept" {
  tab = open_tab("/")
  tab.click("Unroll case A")
  whole = saved_text(tab)
  cut_short = whole[..whole.size - 20]
  tab.store(:local, "desks", cut_short)
  tab.reload()
  expect tab.count(css(".rolled")) == 4 and tab.texts(css("[role=alert]")).join("") == ""
  tab.click("Unroll case B")
  tab.reload()
  expect unrolled_cases(tab) == "B" and tab.stored(:local, "desks.unread") == cut_short
}

test "a desk that can't be read doesn't cost the work at another site" {
  tab = open_tab("/")
  tab.click("Col. Brack")
  go_to(tab, "Brook", 2)
  tab.click("Unroll case B")
  go_to(tab, "Brook", 1)
  saved = saved_text(tab)
  tab.store(:local, "desks", saved.replace(`"number":2`, `"number":9999`))
  tab.reload()
  tab.click("Market Bridge")
  tab.reload()
  expect tab.texts(pinned) == ["Col. Brack", "Market Bridge"]
}

// The save is a list, so for one site this gives just that site and its desk.
fn unbracketed(list: Str) -> Text { list[1..list.size - 1] }

test "whichever name or number is damaged in one site's save, another site keeps its work" {
  set_time_limit(2m)
  (tab, other) = (open_tab("/"), open_tab("/", browser: "other"))
  tab.click("Col. Brack")

  // If its water or its number were read as the default, either would become the first brook.
  (water, number) = each(("Stream", 1), ("Brook", 2))
  go_to(other, water, number)
  take_hint(other)
  other.right_click("Friday 5 July")
  (sound, victim) = (unbracketed(saved_text(tab)), unbracketed(saved_text(other)))
  for at, byte in victim.bytes {
    if byte is not 'a'..='z' | '0'..='9' or victim[at - 1] is 'a'..='z' | '0'..='9' { continue }
    damaged = "{victim[..at]}{if byte.is_digit() { "-1" } else { "?" }}{victim[at + 1..]}"
    tab.store(:local, "desks", "[{damaged},{sound},{damaged}]")
    tab.reload()
    expect tab.texts(pinned) == ["Col. Brack"]
  }
}

test "work is saved under the names that earlier releases used" {
  tab = open_tab("/")
  for button in ["Unroll case A", "Col. Brack"] { tab.click(button) }
  tab.right_click("Market Bridge")
  tab.click("Give me a hint")
  expect saved_text(tab)
    == `[[{"water":"brook","number":1},{"pins":[[{"start":0},0],[{"owner":"pearls"},1]],`
      + `"struck":[{"question":{"bridge":"pearls"},"answer":0}],"confirmed":[],"refused":[],`
      + `"misses":0,"hinted":[1],"hinted_rows":[]}]]`
}

test "a save from the first release still opens" {
  tab = open_tab("/")
  saved = `{"pins":[[{"owner":"pearls"},1]],"struck":[],"confirmed":[],"misses":2,"hinted":[1]}`
  tab.store(:local, "desks", `[[{"water":"brook","number":1},` + "{saved}]]")
  tab.reload()
  expect tab.texts(pinned) == ["Col. Brack"]
}

fn site_shown(tab: BrowserTab) -> Text { tab.texts(css(".site")).join("") }

test "each tab keeps its own mystery, and a new one starts at the last that was gone to" {
  (first, second) = (open_tab("/"), open_tab("/"))
  go_to(second, "Stream", 5)
  expect site_shown(first) == "Brook no. 1"
  for tab in [second, first] { tab.reload() }
  expect site_shown(first) == "Brook no. 1" and site_shown(second) == "Stream no. 5"
  expect site_shown(open_tab("/")) == "Stream no. 5"
}

test "a tab goes to another mystery, and stays there, even while the storage is full" {
  (first, second) = (open_tab("/"), open_tab("/"))
  first.set_storage_full(true)
  go_to(first, "Brook", 2)
  first.set_storage_full(false)
  go_to(second, "Stream", 5)
  expect site_shown(first) == "Brook no. 2"
}

test "a save from before tabs had their own mysteries opens at its site, with its marks and tally" {
  tab = open_blank_tab()
  place = `{"water":"stream","number":5}`
  saved =
    `{"pins":[[{"start":1},0]],"struck":[],"confirmed":[],"refused":[],"misses":2,"hinted":[1]}`
  tab.store(:local, "site", place)
  tab.store(:local, "desks", "[[{place},{saved}]]")
  tab.visit("/")
  expect site_shown(tab) == "Stream no. 5" and tab.count(css("[data-case=B] .slider")) == 1
  tab.click("Unroll case A")
  [kept] = desks_in_save(tab).values() else panic("one was played")
  expect kept.pins.size == 2 and kept.hint_count() == 1 and kept.misses == 2
}

test "a save from before there were spates opens with its marks, its lit case and its tally" {
  tab = open_blank_tab()
  saved = `{"pins":[[{"start":0},6],[{"owner":"pearls"},1]],`
    + `"struck":[{"question":{"bridge":"pearls"},"answer":0}],"confirmed":[],`
    + `"refused":[[{"question":"liar","answer":0}]],"misses":1,"hinted":[1],`
    + `"hinted_rows":[{"owner":"pearls"}]}`
  tab.store(:local, "desks", `[[{"water":"brook","number":1},` + "{saved}]]")
  tab.visit("/")
  expect tab.attribute("Case A", "aria-valuetext") == "Begins on Sunday 7 July, matched"
  expect tab.texts(pinned) == ["Col. Brack"]
  expect tab.texts(crossed_out) == ["Market Bridge"]
  tab.click("Col. Brack")
  trace_everything(tab)
  for button in ["Accuse Col. Brack", "Post it back"] { tab.click(button) }
  expect tab.texts(css(".tally")) == ["Closed with 2 hints and 1 wrong answer."]
}

type Errand = open | go | reload | unroll | start_over

test "whatever is done in one tab, the others keep their mysteries and share that one's work" {
  set_time_limit(2m)
  var rng = random.new(each(0..6))
  places = [Site {}, Site { number: 2 }, Site { water: :stream }]
  var tabs: List<(BrowserTab, Site)> = [(open_tab("/"), Site {}), (open_tab("/"), Site {})]
  var last_gone_to = Site {}, unrolled = Map.of(places, place => (place, 0))
  for _ in 0..25 {
    which = rng.below(tabs.size)
    (tab, place) = copy tabs[which]
    match Errand.all[rng.below(Errand.all.size)] {
      :open => {
        if tabs.size == 3 { tabs.remove(which).0.close() }
        tabs.push((open_tab("/"), last_gone_to))
      }
      :go => {
        last_gone_to = places[rng.below(places.size)]
        go_to(tab, last_gone_to.water.title, last_gone_to.number)
        tabs[which].1 = last_gone_to
      }
      :reload => tab.reload()
      :unroll => if attempt(tab, :unroll) { unrolled[place] = 1 }
      :start_over => {
        confirm_start_over(tab)
        unrolled[place] = 0
      }
    }

    for (other, its_place) in tabs {
      expect site_shown(other) == its_place.title()
      expect other.count(css(".slider")) == unrolled.get(its_place)
    }
  }
}
