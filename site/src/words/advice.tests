import ../making/generator { mystery_at }
import ../making/waters { Site, Water, last_number }
import ../rules/hints { next_hint }
import ../rules/options { Options }
import ../rules/sample { sample_evidence }
import ../rules/sample_spate { july, laid_on, spate_evidence, spate_game }

fn explained(reason: Reason) -> Text {
  mystery = mystery_at(Site {})
  step = mystery.steps.first_where(step => step.reason == reason) else panic("no such step")
  explanation(mystery.evidence, step)
}

test "the seed pearls fell before the storm, below the mill, and can't be the widow's" {
  expect explained(:fragment_nights(:pearls))
    == "The dated cases use the seed pearls first on Tuesday 2 July and last on Thursday 4 July. "
      + "A fragment is used on the night that it falls, or one of the next two. "
      + "So they fell on Tuesday 2 July."
  expect explained(:fragment_reaches(:pearls))
    == "Case C has the seed pearls, and is from just below Tanners' Bridge. "
      + "Fragments only travel downstream, and none gets past the mill pond. "
      + "So they fell from Tanners' Bridge."
  expect explained(:days(:pearls))
    == "Only Col. Brack has the day wrong. The seed pearls fell on Tuesday 2 July. "
      + "But Widow Ashby says it was on a Monday. So the seed pearls belong to Col. Brack."
}

test "the liar is caught by every find that could be theirs" {
  expect explained(:caught_out(1))
    == "Col. Brack says it was on the day of the storm (which was on Sunday 7 July), "
      + "and can only own the seed pearls or the crystals. The seed pearls fell on Tuesday 2 July. "
      + "The crystals fell on Monday 8 July or Tuesday 9 July. "
      + "So Col. Brack has the day wrong, and every other letter can be trusted."
}

test "every step at every site rules something out, and is explained in a short paragraph" {
  set_time_limit(5m)
  water = each(Water.all)
  for number in 1..=last_number {
    mystery = mystery_at(Site { water, number })
    for step in mystery.steps {
      expect not step.ruled_out().is_empty()
      expect explanation(mystery.evidence, step).size < 700
    }
  }
}

// The nudge and the explanation for a step in the sample, when only these things are known.
fn hint(
  reason: Reason,
  facts: List<(Question, List<Int>)> = [],
  evidence: Evidence = sample_evidence(),
) -> Text {
  var before = Options.at_first(evidence)
  for (question, answers) in facts { before.left[question] = answers }

  left = reason.leaves(evidence, before)
  "{nudge(evidence.weather, reason)} | {explanation(evidence, Step { reason, before, left })}"
}

test "the hints that date a band or a case" {
  expect hint(:almanac)
    == "Read the nights of the bands off the calendar. | "
      + "The storm is marked on the calendar. So the storm was on Friday 5 July."
  expect hint(:dated_case(1, :weed), facts: [(:start(1), [1])])
    == "Read the nights of the bands off the calendar. | "
      + "Case B is dated, and has a band of cut weed. So the weed-cutting was on Sunday 7 July."
  expect hint(:shared_band(2, :weed), facts: [(:night(:weed), [6])])
    == "Case C has a band whose night you already know. | "
      + "Cut weed came down only on Sunday 7 July, and it's in ring 2 of case C. "
      + "So that case begins on Saturday 6 July."
  expect hint(:wash_day(2, :coral), facts: [(:evening(:coral), [6, 7])])
    == "Case C can be dated by its lint and its fragments. | "
      + "The coral beads fell on Sunday 7 July or Monday 8 July. Case C has some, and also lint, "
      + "which comes on Mondays. Only one Monday lets the larva use them while they lay loose. "
      + "So that case begins on Saturday 6 July."
}

test "the hints that find an evening" {
  expect hint(:fragment_nights(:coral), facts: [(:start(2), [5])])
    == "On which nights were the coral beads first and last used? | "
      + "The dated cases use the coral beads only on Tuesday 9 July. "
      + "A fragment is used on the night that it falls, or one of the next two. "
      + "So they fell on Sunday 7 July, Monday 8 July or Tuesday 9 July."
  expect hint(:letter_day(:coral), facts: [
    (:liar, [1]),
    (:owner(:coral), [0]),
    (:evening(:coral), [6, 7]),
    (:night(:weed), [6]),
  ])
    == "What does the owner of the coral beads say about the day? | "
      + "Only Rev. Pym has the day wrong. The coral beads fell on Sunday 7 July or Monday 8 July. "
      + "Their owner, Widow Ashby, says it was on the day of the weed-cutting "
      + "(which was on Sunday 7 July). So they fell on Sunday 7 July."
}

test "the hints that find a bridge" {
  expect hint(:fragment_reaches(:garnets))
    == "How far upstream do the garnets turn up? | "
      + "Case A has the garnets, and is from just below High Bridge. "
      + "Fragments only travel downstream. So they fell from High Bridge."
  expect hint(:letter_place(:coral), facts: [(:owner(:coral), [0]), (:bridge(:coral), [1, 2])])
    == "What does the owner of the coral beads say about the bridge? | "
      + "The coral beads fell from Mill Bridge or Low Bridge. "
      + "Their owner, Widow Ashby, was on a lamplit bridge. So they fell from Mill Bridge."
}

test "the hints that find an owner" {
  expect hint(:looks(:garnets))
    == "Whose letters could be describing the garnets? | "
      + "The garnets are red stones. But Widow Ashby lost something with beads and "
      + "Nan Tuckett lost something with beads. So the garnets belong to Rev. Pym."
  expect hint(:places(:coral), facts: [(:bridge(:coral), [1, 2])])
    == "Compare where the coral beads fell with the bridges in the letters. | "
      + "The coral beads fell from Mill Bridge or Low Bridge. But Rev. Pym was on a stone bridge. "
      + "So the coral beads belong to Widow Ashby or Nan Tuckett."
  expect hint(:days(:coral), facts: [(:liar, [1]), (:evening(:coral), [6]), (:night(:grit), [4])])
    == "Compare when the coral beads fell with the days in the honest letters. | "
      + "Only Rev. Pym has the day wrong. The coral beads fell on Sunday 7 July. "
      + "But Nan Tuckett says it was on some day before the storm (which was on Friday 5 July). "
      + "So the coral beads belong to Widow Ashby or Rev. Pym."
  expect hint(:others_claimed(:coral), facts: [(:owner(:pearls), [2]), (:owner(:garnets), [1])])
    == "Someone who might own the coral beads is accounted for. | "
      + "Nobody lost two things. Rev. Pym owns the garnets and Nan Tuckett owns the seed pearls. "
      + "So the coral beads belong to Widow Ashby."
  expect hint(:only_find(:pearls, 2), facts: [(:owner(:coral), [0, 1]), (:owner(:garnets), [0, 1])])
    == "One of the writers has only one find left that could be theirs. | "
      + "Everybody lost one thing, and no other find can belong to Nan Tuckett. "
      + "So the seed pearls belong to Nan Tuckett."
}

test "the hint that finds the liar" {
  expect hint(:caught_out(1), facts: [
    (:evening(:garnets), [3]),
    (:owner(:pearls), [0, 2]),
    (:owner(:coral), [0, 2]),
  ])
    == "You know enough to tell which letter has the day wrong. | "
      + "Rev. Pym says it was on a Sunday, and can only own the garnets. "
      + "The garnets fell on Thursday 4 July. "
      + "So Rev. Pym has the day wrong, and every other letter can be trusted."
}

// The hint that's due in the sample spate, when its first few cases begin on these dates.
fn spate_hint(dates: [Int]) -> Text {
  game = spate_game(laid_on(dates))
  step = game.mystery.steps[next_hint(game) else panic("there's always a hint")]
  "{nudge(spate_evidence().weather, step.reason)} | {explanation(spate_evidence(), step)}"
}

test "a spate's first two hints place a case on each storm, and don't date the band between" {
  expect spate_hint([])
    == "Which storm does case A have? Compare it with case B, which has grit too, and shares "
      + "another band. | Brick came down only once. It's after the grit in case A, but before the "
      + "grit in case B, which puts it between the storms. That gives case A the first storm, "
      + "Wednesday 10 July, in ring 3. So that case begins on Monday 8 July."
  expect spate_hint([8])
    == "Which storm does case B have? Compare it with case A, which has grit too, and shares "
      + "another band. | Brick came down only once. It's before the grit in case B, but after the "
      + "grit in case A, which puts it between the storms. That gives case B the second storm, "
      + "Wednesday 17 July, in ring 6. So that case begins on Friday 12 July."
}

test "the hint for a case with only grit goes by a fragment in a dated case" {
  expect spate_hint([8, 12, 14, 11])
    == "Case C has no band but grit. Its fragments tell which storm it has. | "
      + "Case A uses the garnets on Thursday 11 July. Case C uses them on Friday 12 July if it has "
      + "the first storm, or on Friday 19 July if it has the second storm. They lay loose for only "
      + "three nights, which leaves it the first storm. So that case begins on Sunday 7 July."
}

test "a case that's dated by another band is told which storm it has" {
  expect hint(
    :shared_band(1, :brick),
    facts: [(:night(:brick), [july(13)])],
    evidence: spate_evidence(),
  )
    == "Case B has a band whose night you already know. | "
      + "Brick came down only on Saturday 13 July, and it's in ring 2 of case B. "
      + "That puts its grit on the second storm. So that case begins on Friday 12 July."
}

test "the hints that say why a find could or couldn't have passed the pond" {
  (start, ending) = each(
    (
      7,
      "these are used only on Thursday 11 July and Friday 12 July, when it overflowed, so they "
        + "could have passed it. So they fell from Abbot's Bridge, Swan Bridge or Toll Bridge.",
    ),
    (
      4,
      "case C uses these on Tuesday 9 July, when it didn't overflow, so they can't have passed "
        + "it. So they fell from Toll Bridge.",
    ),
  )
  facts: List<(Question, List<Int>)> = [(:start(0), [july(8)]), (:start(2), [july(start)])]
  expect hint(:fragment_reaches(:garnets), facts: facts, evidence: spate_evidence())
    == "How far upstream do the garnets turn up, and could they have passed the pond? | "
      + "Case A has the garnets, and is from just below Toll Bridge. Fragments only travel "
      + "downstream, and pass the mill pond only on the two nights after a storm. "
      + "Below it, {ending}"
}

test "a hint gives both dates for one of the storms" {
  facts: List<(Question, List<Int>)> = [
    (:night(:grit), [july(10)]),
    (:evening(:pearls), [july(12)]),
    (:owner(:garnets), [0]),
  ]
  expect hint(:caught_out(1), facts: facts, evidence: spate_evidence())
    == "You know enough to tell which letter has the day wrong. | "
      + "Rev. Pym says it was a day or two before one of the storms (which were on Wednesday 10 "
      + "July and Wednesday 17 July), and can only own the seed pearls. The seed pearls fell on "
      + "Friday 12 July. So Rev. Pym has the day wrong, and every other letter can be trusted."
}
