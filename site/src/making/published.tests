// A save holds only a site and the player's marks, so changing a mystery would spoil saved work.
// If a fingerprint here changes, undo what changed it, and give the new mysteries new sites.
import codec
import json
import sha256
import ../rules/evidence { Content, Evidence }
import ../rules/memories { Letter }
import ../rules/mystery { Mystery }
import ./generator { mystery_at }
import ./waters { Site, Water }

// This isn't `last_number`, since that may grow but mustn't shrink.
const published = 200

test "no published mystery has changed its evidence, its answers or the order of its hints" {
  set_time_limit(5m)
  (water, evidence, answers, steps) = each(
    (Water.brook, "eead0043d5b38961", "fde52c5beba5a75b", "54ebfcceca2bd2fc"),
    (Water.stream, "fa942c8ddf460ec3", "05a306931b9ae78f", "fdf5805599e3da8e"),
    (Water.river, "76e1f97664eca283", "14e7b5cdab497671", "578bbfdcc225b1f5"),
    (Water.spate, "95c865aa7fd11865", "1b3a84b9314e5bb4", "a3813ffd6d43948c"),
  )
  mysteries = List.filled_by(published, index => mystery_at(Site { water, number: index + 1 }))
  expect fingerprint(mysteries.map(mystery => evidence_text(mystery.evidence))) == evidence
  expect fingerprint(mysteries.map(answers_text)) == answers
  expect fingerprint(mysteries.map(steps_text)) == steps
}

fn fingerprint(texts: [Text]) -> Text { codec.hex(sha256.sha256(texts.join("\n\n"))[..8]) }

// These texts don't use the page's wording, which is free to change.
fn evidence_text(take evidence: Evidence) -> Text {
  // A field that's added to Evidence has to be added here too.
  Evidence { evenings, river, weather, bands, cases, deposits, finds, letters } = take evidence
  lines: List<Text> = [
    "{evenings} {river.mill} {weather.storms().map(storm => "{storm}").join(" ")}",
    river.bridges.map(bridge => "{bridge.name} {bridge.build.name} {bridge.has_lamp}").join(", "),
    bands.map(band => band.name).join(", "),
    cases.map(case => "{case.reach} {case.rings}").join(", "),
    deposits
      .map(deposit => "{deposit.case} {deposit.ring} {content_text(deposit.content)}")
      .join(", "),
    finds.map(piece => "{piece.name} {piece.color.name} {piece.form.name}").join(", "),
    letters.map(letter_text).join(", "),
  ]
  lines.join("\n")
}

fn content_text(content: Content) -> Text {
  match content {
    :band(band) => band.name
    :lint => "lint"
    :fragment(piece) => piece.name
  }
}

fn letter_text(letter: Letter) -> Text {
  look = match letter.look {
    :color(color) => color.name
    :form(form) => form.name
  }

  place = match letter.place {
    :built_of(build) => "built of {build.name}"
    :lamp(has_lamp) => "lamp {has_lamp}"
    :above_mill(is_above) => "above {is_above}"
  }

  day = match letter.day {
    :by_calendar(:weekday(weekday)) => "on {weekday.name}"
    :by_calendar(:either(weekday)) => "either {weekday.name}"
    :by_calendar(:week(week)) => "week {week}"
    :by_event(timing, band) => "{timing.name} {band.name}"
  }

  "{letter.writer.name} {look} {place} {day}"
}

fn answers_text(mystery: Mystery) -> Text {
  mystery.evidence.questions()
    .map(question => "{json.encode(question)} {mystery.truth.answer(question)}")
    .join(", ")
}

// A save counts its hints by their positions among the steps.
fn steps_text(mystery: Mystery) -> Text {
  mystery.steps
    .map(step => "{json.encode(step.reason.question())} {json.encode(step.left)}")
    .join(", ")
}
