import test_tabs { BrowserTab, css, open_tab }
import ../making/generator { mystery_at }
import ../making/waters { Site }
import ../rules/evidence { tag_questions }
import ../testing/steps {
  cross_out, go_to, switch_to_tag, take_hint, trace_by_hints, trace_everything,
}
import ../testing/targets { advice, doubted, hint, keepers_button, lit, open_tag }
import ../words/names { answer_name, capitalized }

with test_tabs

test "a hint points, then explains, then slides the case" {
  tab = open_tab("/")
  tab.click("Give me a hint")
  expect tab.texts(hint) == ["Case A has a band whose night you already know."]
  tab.click("Spell it out")
  expect tab.texts(hint) == [
    "Flood grit came down only on Sunday 7 July, and it's in ring 1 of case A. "
      + "So that case begins on Sunday 7 July.",
  ]
  tab.click("Mark it for me")
  expect tab.attribute("Case A", "aria-valuetext") == "Begins on Sunday 7 July, matched"
  expect tab.count(hint) == 0 and tab.is_focused("Give me a hint")
}

test "a hint goes away when the player acts on it" {
  tab = open_tab("/")
  tab.click("Give me a hint")
  tab.click("Unroll case A")
  expect tab.count(hint) == 1
  tab.press("end")
  expect tab.count(hint) == 0
}

test "a hint goes away when a case that it rests on is moved" {
  tab = open_tab("/")
  take_hint(tab)
  tab.click("Give me a hint")
  expect tab.count(hint) == 1
  tab.press_in("Case A", "home")
  expect tab.count(hint) == 0
}

test "a hint opens the tag that it's about, and corrects a wrong pin" {
  tab = open_tab("/")
  tab.click("Friday 12 July")
  switch_to_tag(tab, "Gold curls")
  for _ in 0..5 { take_hint(tab) }
  expect tab.texts(open_tag) == ["Seed pearls"]
  expect tab.attribute("Tuesday 2 July", "aria-pressed") == "true"
  expect tab.attribute("Friday 12 July", "aria-pressed") == "false"
}

test "the keeper gives every step but the bands' nights, in order, and then has no more" {
  mystery = mystery_at(Site {})
  tab = open_tab("/")
  for step in mystery.steps {
    if step.reason.question() is :night(_) { continue }
    tab.click("Give me a hint")
    expect tab.texts(hint) == [nudge(mystery.evidence.weather, step.reason)]
    tab.click("Spell it out")
    expect tab.texts(hint) == [explanation(mystery.evidence, step)]
    tab.click("Mark it for me")
  }

  expect tab.is_visible("Everything has a pin. Check each tag.")
  tab.click("Give me a hint")
  expect tab.texts(hint) == ["You need no hint. Every case and pin is where it belongs."]
  expect not tab.is_visible("Spell it out")
}

test "there's still a hint for a misplaced case once the thrower has been named" {
  tab = open_tab("/")
  trace_everything(tab)
  for button in ["Accuse Col. Brack", "Let me think", "Give me a hint"] { tab.click(button) }
  expect tab.texts(hint) == ["Case A has a band whose night you already know."]
}

test "at every stage of a mystery, a hint puts back whichever case has been moved" {
  set_time_limit(2m)
  tab = open_tab("/")
  for _ in 0..4 { take_hint(tab) }
  expect_each_case_put_back(tab)
  trace_everything(tab)
  expect_each_case_put_back(tab)
  for button in ["Accuse Col. Brack", "Let me think"] { tab.click(button) }
  expect_each_case_put_back(tab)
  for button in ["Read the last letter", "Post it back", "Back to the river"] { tab.click(button) }
  expect_each_case_put_back(tab)
}

fn expect_each_case_put_back(tab: BrowserTab) {
  for case in ["Case A", "Case B", "Case C", "Case D"] {
    place = tab.attribute(case, "aria-valuenow")
    tab.press_in(case, if place == "0" { "end" } else { "home" })
    expect tab.attribute(case, "aria-valuenow") != place
    take_hint(tab)
    expect tab.attribute(case, "aria-valuenow") == place
  }
}

test "the keeper doesn't let on that a doubt has fallen on the thrower" {
  tab = open_tab("/")
  for _ in 0..4 { take_hint(tab) }
  trace_everything(tab)
  tab.click("Doubt the day that Widow Ashby gives")
  when_wrong = tab.texts(css(".keeper"))
  tab.click(css("summary", showing: "Col. Brack"))
  tab.click("Doubt the day that Col. Brack gives")
  expect tab.texts(css(".keeper")) == when_wrong
}

test "until it's asked, the page says the same of a right pin as of any wrong one" {
  set_time_limit(2m)
  mystery = mystery_at(Site {})
  tab = open_tab("/")
  for step in mystery.steps {
    if step.reason.question() is not :night(_) { take_hint(tab) }
  }

  remarks = css(".advice, .blueprint, [role=tablist], .tag footer")
  for find in 1..=mystery.evidence.finds.size {
    tab.click(css("[role=tab]:nth-of-type({find})"))
    when_right = tab.texts(remarks)
    for row in ["Owner", "Bridge", "Evening"] {
      choices = "[aria-label={row}] .choice"
      right = tab.name_of(css("{choices}[aria-pressed=true]"))
      for wrong in tab.texts(css("{choices}[aria-pressed=false]")) {
        tab.click(css(choices, text: wrong))
        expect tab.texts(remarks) == when_right
      }

      tab.click(right)
    }
  }
}

test "a hint stays when an answer in another row is crossed out, be it right or wrong" {
  tab = open_tab("/")
  for _ in 0..4 { take_hint(tab) }
  for button in ["Tuesday 2 July", "Give me a hint"] { tab.click(button) }
  tab.right_click(each("Friday 5 July", "Tuesday 2 July"))
  expect tab.texts(hint) == ["How far upstream do the seed pearls turn up?"]
}

test "a hint that's been carried out doesn't come back when its answer is crossed out" {
  tab = open_tab("/")
  for _ in 0..4 { take_hint(tab) }
  for button in ["Give me a hint", "Spell it out"] { tab.click(button) }
  tab.click(each("Mark it for me", "Tuesday 2 July"))
  tab.right_click("Tuesday 2 July")
  expect tab.count(hint) == 0 and tab.is_visible("Give me a hint")
}

test "the keeper stops saying that no hint is needed once anything is crossed out" {
  tab = open_tab("/")
  for _ in 0..18 { take_hint(tab) }
  tab.click("Give me a hint")
  expect tab.has_text(hint, "You need no hint.")
  cross_out(tab, "Seed pearls", [each("Col. Brack", "Kissing Bridge")])
  expect tab.count(hint) == 0
}

test "whichever hint is showing, crossing out a right answer looks like crossing out a wrong one" {
  set_time_limit(5m)
  mystery = mystery_at(Site {})
  evidence = mystery.evidence
  steps = mystery.steps.filter(step => step.reason.question() is not :night(_))
  piece = each(evidence.finds)
  tab = open_tab("/")
  for taken in 1..=steps.size {
    saved = tab.stored(:local, "desks")
    for row, question in tag_questions(piece) {
      // To cross out what the hint rules out would be to carry it out.
      right = mystery.truth.answer(question)
      called_for = if steps.get(taken) is some(step) and step.reason.question() == question {
        if step.left.size > 1 { step.ruled_out() } else { [] }
      } else {
        []
      }

      wrong = evidence.answers(question).first_where(it => it != right and not called_for.has(it))
        else panic("a hint that crosses answers out leaves a wrong one")

      // Each row meets a hint that's just been taken, one that's begun and one that's spelled out.
      var seen = List<List<Text>>()
      for answer in [right, wrong] {
        tab.store(:local, "desks", saved)
        take_hint(tab)
        for _ in 0..(taken + row) % 3 { tab.click(keepers_button) }
        cross_out(tab, capitalized(piece.fragments), [answer_name(evidence, question, answer)])
        seen.push(remarks_until_asked(tab))
      }

      expect seen[0] == seen[1]
    }

    tab.store(:local, "desks", saved)
    take_hint(tab)
  }
}

// What the keeper says now, and at each stage that's left of the hint that's showing. The guidance
// is left out: it isn't given the solution, and rightly notices when a crossing-out lifts a pin.
fn remarks_until_asked(tab: BrowserTab) -> List<Text> {
  var said = List<Text>()
  loop {
    said.extend(tab.texts(css(".hint, .keeper button, [role=tab][aria-selected=true]")))
    if tab.is_visible("Give me a hint") { return said }
    tab.click(keepers_button)
  }
}

test "hints alone get every tag of a large river right" {
  set_time_limit(5m)
  tab = open_tab("/")
  go_to(tab, "River", 3)
  trace_by_hints(tab)
  expect tab.count(css("[role=tab]")) == 6
  expect tab.is_visible("Whose letter gets the day wrong?")
}

fn advises(tab: BrowserTab, opening: Str) -> Bool { tab.texts(advice)[0].starts_with(opening) }

test "the keeper's advice follows the first brook from its start to the naming of the thrower" {
  set_time_limit(2m)
  tab = open_tab("/")
  expect advises(tab, "Caddis larvae have built")
  take_hint(tab)
  expect advises(tab, "A matched case lights up.")
  for _ in 0..3 { take_hint(tab) }
  expect advises(tab, "Now trace each find.")
  trace_everything(tab)
  expect advises(tab, "Every find has an owner. Compare")
  expect tab.count(css(".letter button:enabled")) == 3
  for button in ["Accuse Col. Brack", "Let me think"] { tab.click(button) }
  expect tab.texts(advice) == ["Every find has an owner, and you know which one was thrown."]
  expect tab.texts(doubted) == ["Col. Brack"]
  expect tab.count(css(".letter button:disabled")) == 3
}

test "in a river, the keeper turns to the case with no band once the other eight are lit" {
  set_time_limit(2m)
  tab = open_tab("/")
  go_to(tab, "River", 1)
  for _ in 0..8 { take_hint(tab) }
  expect tab.count(lit) == 8 and tab.texts(css(".lane:has(.rolled) .label")) == ["G"]
  expect advises(tab, "One case has no band")
}
