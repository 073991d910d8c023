// What the keeper does about a right answer that's been crossed out.
import json
import random { Rng }
import test_tabs { css, open_tab }
import ../making/generator { mystery_at }
import ../making/waters { Site, Water, last_number }
import ../rules/desk { Desk }
import ../rules/evidence { Question, tag_questions }
import ../rules/game { Game }
import ../rules/hints { mark_step, next_hint }
import ../testing/save { saved_desk }
import ../testing/steps {
  cross_out, go_to, pin_by_hints, switch_to_tag, take_hint, trace_everything,
}
import ../testing/targets { crossed_out, hint, open_tag, pinned }
import ../words/advice { nudge }
import ../words/names { capitalized }

with test_tabs

const about_case_a = "Case A has a band whose night you already know."

test "a hint opens the tag with the slip, then names its row, then rubs it out" {
  tab = open_tab("/")
  cross_out(tab, "Seed pearls", ["Col. Brack"])
  switch_to_tag(tab, "Gold curls")
  tab.click("Give me a hint")
  expect tab.texts(open_tag) == ["Seed pearls"]
  expect tab.texts(hint) == ["Something on the seed pearls' tag was crossed out too soon."]
  tab.click("Spell it out")
  expect tab.texts(hint)
    == ["Something in the Owner row of the seed pearls' tag was crossed out too soon."]
  expect tab.texts(crossed_out) == ["Col. Brack"]
  tab.click("Mark it for me")
  expect tab.count(crossed_out) == 0 and tab.count(hint) == 0
  tab.click("Give me a hint")
  expect tab.texts(hint) == [about_case_a]
}

test "rubbing out a slip spares the crossings-out that are justified, and every pin" {
  tab = open_tab("/")
  for _ in 0..7 { take_hint(tab) }
  cross_out(tab, "Seed pearls", ["Widow Ashby", "Col. Brack"])
  take_hint(tab)
  expect tab.texts(open_tag) == ["Seed pearls"] and tab.texts(crossed_out) == ["Dr. Quill"]
  expect tab.count(pinned) == 2
  for answer in ["Tanners' Bridge", "Tuesday 2 July"] {
    expect tab.attribute(answer, "aria-pressed") == "true"
  }

  tab.click("Give me a hint")
  expect tab.texts(hint) == ["On which nights were the crystals first and last used?"]
}

test "slips are taken in the order of the tags, and then of the rows" {
  tab = open_tab("/")
  cross_out(tab, "Gold curls", ["Market Bridge"])
  cross_out(tab, "Crystals", ["Monday 8 July", "Friday 12 July", "Tanners' Bridge"])
  for (find, row, still_crossed) in [
    ("Crystals", "Bridge", 2),
    ("Crystals", "Evening", 0),
    ("Gold curls", "Bridge", 0),
  ] {
    for button in ["Give me a hint", "Spell it out"] { tab.click(button) }
    expect tab.texts(open_tag) == [find] and tab.has_text(hint, "the {row} row")
    tab.click("Mark it for me")
    expect tab.count(crossed_out) == still_crossed
  }

  tab.click("Give me a hint")
  expect tab.texts(hint) == [about_case_a]
}

test "crossing out a wrong answer is no slip, however early" {
  tab = open_tab("/")
  cross_out(tab, "Seed pearls", ["Widow Ashby"])
  tab.click("Give me a hint")
  expect tab.texts(hint) == [about_case_a]
  for button in ["Spell it out", "Mark it for me"] { tab.click(button) }
  expect tab.texts(crossed_out) == ["Widow Ashby"]
}

test "a hint that's showing goes on as it would have, slip or no slip" {
  tab = open_tab("/")
  tab.click("Give me a hint")
  cross_out(tab, "Seed pearls", [each("Col. Brack", "Widow Ashby")])
  expect tab.texts(css(".keeper")) == ["{about_case_a} Spell it out"]
  tab.click("Spell it out")
  expect tab.texts(css(".keeper")) == [
    "Flood grit came down only on Sunday 7 July, and it's in ring 1 of case A. "
      + "So that case begins on Sunday 7 July. Mark it for me",
  ]
}

test "a slip that's made twice in one row counts as one hint" {
  tab = open_tab("/")
  for _ in 0..2 {
    cross_out(tab, "Seed pearls", ["Col. Brack"])
    take_hint(tab)
  }

  trace_everything(tab)
  for button in ["Accuse Col. Brack", "Post it back"] { tab.click(button) }
  expect tab.texts(css(".tally")) == ["Closed with 1 hint and 0 wrong answers."]
}

test "each row with a slip counts as a hint, beside the steps and across a reload" {
  tab = open_tab("/")
  take_hint(tab)
  cross_out(tab, "Seed pearls", ["Col. Brack", "Tanners' Bridge"])
  cross_out(tab, "Crystals", ["Widow Ashby"])
  for _ in 0..3 {
    tab.click("Give me a hint")
    tab.reload()
    take_hint(tab)
  }

  trace_everything(tab)
  for button in ["Accuse Col. Brack", "Post it back"] { tab.click(button) }
  expect tab.texts(css(".tally")) == ["Closed with 4 hints and 0 wrong answers."]
}

test "a hint keeps to its own slip, goes once that's mended, and doesn't come back unasked" {
  tab = open_tab("/")
  cross_out(tab, "Gold curls", ["Market Bridge"])
  tab.click("Give me a hint")
  cross_out(tab, "Seed pearls", [each("Col. Brack", "Widow Ashby")])
  expect tab.texts(hint) == ["Something on the gold curls' tag was crossed out too soon."]
  tab.click("Spell it out")
  expect tab.texts(open_tag) == ["Gold curls"] and tab.has_text(hint, "the Bridge row")
  if each(true, false) { tab.click("Mark it for me") } else { tab.right_click("Market Bridge") }
  expect tab.count(hint) == 0
  tab.right_click("Market Bridge")
  expect tab.texts(crossed_out) == ["Market Bridge"] and tab.count(hint) == 0
}

test "hints solve a river in which every answer on every tag is crossed out" {
  set_time_limit(5m)
  site = Site { water: :river, number: 35 }
  var game = Game(Frozen.of(mystery_at(site)), Desk {})
  evidence = copy game.mystery.evidence
  for row in evidence.finds.flat_map(tag_questions) {
    for answer in evidence.answers(row) { game.toggle_crossed_out(row, answer) }
  }

  tab = open_tab("/")
  go_to(tab, "River", 35)
  tab.store(:local, "desks", json.encode([(site, game.desk)]))
  for _ in 0..18 { take_hint(tab) }
  mended = saved_desk(tab, site)
  expect mended.crossed_out.is_empty() and mended.pins.is_empty() and mended.hint_count() == 18
  pin_by_hints(tab)
  for question, answer in saved_desk(tab, site).pins {
    expect answer == game.mystery.truth.answer(question)
  }
}

test "from any muddle, hints deal with each slip in turn, and then go on as they would have" {
  set_time_limit(2m)
  var rng = random.new(each(0..30))
  site = Site { water: Water.all[rng.below(Water.all.size)], number: 1 + rng.below(last_number) }
  game = muddled(site, edit rng)
  steps = game.mystery.steps
  next = next_hint(game) else panic("a muddle isn't solved")
  tab = open_tab("/")
  go_to(tab, site.water.title, site.number)
  tab.store(:local, "desks", json.encode([(site, game.desk)]))

  var expected = game.desk
  for piece in game.mystery.evidence.finds {
    rows: List<(Text, Question)> = [
      ("Owner", :owner(piece)),
      ("Bridge", :bridge(piece)),
      ("Evening", :evening(piece)),
    ]
    for (name, row) in rows {
      if not expected.is_crossed_out(row, game.mystery.truth.answer(row)) { continue }
      expect tab.count(hint) == 0
      for button in ["Give me a hint", "Spell it out"] { tab.click(button) }
      expect tab.texts(open_tag) == [capitalized(piece.fragments)]
      expect tab.has_text(hint, "the {name} row")
      tab.click("Mark it for me")

      // What the earlier steps rule out is what the next one no longer has open.
      still_open = steps[next].before.answers(row)
      expected.crossed_out.retain(it => it.question != row or not still_open.has(it.answer))
      saved = saved_desk(tab, site)
      expect saved.crossed_out == expected.crossed_out and saved.pins == expected.pins
    }
  }

  tab.click("Give me a hint")
  expect tab.texts(hint) == [nudge(game.mystery.evidence.weather, steps[next].reason)]
}

// Follows some of the hints, and then marks at random. That includes the cases and the doubt,
// which aren't on a tag.
fn muddled(site: Site, edit rng: Rng) -> Game {
  var game = Game(Frozen.of(mystery_at(site)), Desk {})
  for position in 0..rng.below(game.mystery.steps.size) { mark_step(edit game, position) }
  evidence = copy game.mystery.evidence
  for question in evidence.questions() {
    if not rng.chance(if question is :start(_) { 0.05 } else { 0.3 }) { continue }
    for answer in evidence.answers(question) {
      if rng.chance(0.1) { game.pin(question, answer) }
      if rng.chance(0.6) and not game.desk.is_crossed_out(question, answer) {
        game.toggle_crossed_out(question, answer)
      }
    }
  }

  game
}
