// Puts a hint into words.
import ../rules/evidence { Content, Evidence, Question }
import ../rules/inference { Reason, could_own }
import ../rules/memories { Band }
import ../rules/mystery { Step }
import ../rules/pieces { Piece }
import ../rules/weather { Weather }
import ./names {
  answer_name, bridge_name, capitalized, case_name, date_name, dates_name, listed, owner_name,
  row_name, storm_name,
}
import ./phrases { day_phrase, look_phrase, place_phrase }

// These two aren't given the mystery, so they can't name the answer.
pub fn slip_nudge(row: Question) -> Text {
  "Something on {tag_name(row)} was crossed out too soon."
}

pub fn slip_explanation(row: Question) -> Text {
  "Something in the {row_name(row)} row of {tag_name(row)} was crossed out too soon."
}

fn tag_name(row: Question) -> Text {
  piece = row.find() else panic("a slip is on a tag")
  "the {piece.fragments}' tag"
}

// Says where to look, without saying what's there.
pub fn nudge(weather: Weather, reason: Reason) -> Text {
  match reason {
    :almanac | :dated_case(_, _) => "Read the nights of the bands off the calendar."
    :shared_band(case, _) => "Case {case_name(case)} has a band whose night you already know."
    :wash_day(case, _) => "Case {case_name(case)} can be dated by its lint and its fragments."
    :between_storms(case, other, _) => "Which storm does case {case_name(case)} have? "
      + "Compare it with case {case_name(other)}, which has grit too, and shares another band."
    :which_storm(case, _, _) =>
      "Case {case_name(case)} has no band but grit. Its fragments tell which storm it has."
    :fragment_nights(piece) => "On which nights were the {piece.fragments} first and last used?"
    :fragment_reaches(piece) if weather.is_spate =>
      "How far upstream do the {piece.fragments} turn up, and could they have passed the pond?"
    :fragment_reaches(piece) => "How far upstream do the {piece.fragments} turn up?"
    :looks(piece) => "Whose letters could be describing the {piece.fragments}?"
    :places(piece) => "Compare where the {piece.fragments} fell with the bridges in the letters."
    :days(piece) => "Compare when the {piece.fragments} fell with the days in the honest letters."
    :others_claimed(piece) => "Someone who might own the {piece.fragments} is accounted for."
    :only_find(_, _) => "One of the writers has only one find left that could be theirs."
    :letter_place(piece) => "What does the owner of the {piece.fragments} say about the bridge?"
    :letter_day(piece) => "What does the owner of the {piece.fragments} say about the day?"
    :caught_out(_) => "You know enough to tell which letter has the day wrong."
  }
}

pub fn explanation(evidence: Evidence, step: Step) -> Text {
  "{grounds(evidence, step)} {conclusion(evidence, step)}"
}

fn conclusion(evidence: Evidence, step: Step) -> Text {
  question = step.reason.question()
  left = listed(step.left.map(answer => answer_name(evidence, question, answer)), "or")
  match question {
    :start(_) => "So that case begins on {left}."
    :night(:grit) => "So {storm_name(evidence.weather, evidence.weather.storm)} was on {left}."
    :night(band) => "So {band.event} was on {left}."
    :owner(piece) => "So the {piece.fragments} belong to {left}."
    :bridge(_) => "So they fell from {left}."
    :evening(_) => "So they fell on {left}."
    :liar => "So {left} has the day wrong, and every other letter can be trusted."
  }
}

fn grounds(evidence: Evidence, step: Step) -> Text {
  match step.reason {
    :almanac if evidence.weather.is_spate => "Both storms are marked on the calendar."
    :almanac => "The storm is marked on the calendar."
    :dated_case(case, band) => "Case {case_name(case)} is dated, and has a band of {band.stuff}."
    :shared_band(case, band) => band_grounds(evidence, step, case, band)
    :wash_day(case, piece) => "{fell_on(evidence, step, piece)} Case {case_name(case)} has some, "
      + "and also lint, which comes on Mondays. "
      + "Only one Monday lets the larva use them while they lay loose."
    :between_storms(case, other, band) => pair_grounds(evidence, step, case, other, band)
    :which_storm(case, other, piece) => lone_grounds(evidence, step, case, other, piece)
    :fragment_nights(piece) => night_grounds(evidence, step, piece)
    :fragment_reaches(piece) => reach_grounds(evidence, step, piece)
    :looks(piece) => "The {piece.fragments} are {piece.color.name} {piece.form.name}. But "
      + excuses(evidence, step, owner => "lost {look_phrase(evidence.letters[owner].look)}")
    :places(piece) =>
      "The {piece.fragments} fell from {known(evidence, step, :bridge(piece))}. But "
        + excuses(evidence, step, owner => "was on {place_phrase(evidence.letters[owner].place)}")
    :days(piece) => "{only_liar(evidence, step)} {fell_on(evidence, step, piece)} But "
      + excuses(evidence, step, owner => gives_day(evidence, step, owner))
    :others_claimed(_) => "Nobody lost two things. "
      + excuses(evidence, step, owner => "owns the {find_of(evidence, step, owner).fragments}")
    :only_find(_, owner) =>
      "Everybody lost one thing, and no other find can belong to {owner_name(evidence, owner)}."
    :letter_place(piece) => {
      owner = owner_of(step, piece)
      "The {piece.fragments} fell from {known(evidence, step, :bridge(piece))}. "
        + "Their owner, {owner_name(evidence, owner)}, "
        + "was on {place_phrase(evidence.letters[owner].place)}."
    }
    :letter_day(piece) => {
      owner = owner_of(step, piece)
      "{only_liar(evidence, step)} {fell_on(evidence, step, piece)} "
        + "Their owner, {owner_name(evidence, owner)}, {gives_day(evidence, step, owner)}."
    }
    :caught_out(owner) => lie_grounds(evidence, step, owner)
  }
}

fn band_grounds(evidence: Evidence, step: Step, case: Int, band: Band) -> Text {
  ring = ring_of(evidence, case, :band(band))
  night = known(evidence, step, :night(band))
  said = "{capitalized(band.stuff)} came down only on {night}, "
    + "and it's in ring {ring + 1} of case {case_name(case)}."
  if not evidence.weather.is_spate or not evidence.bands_in(case).has(:grit) { return said }
  "{said} That puts its grit on {storm_name(evidence.weather, storm_of(evidence, step, case))}."
}

fn pair_grounds(evidence: Evidence, step: Step, case: Int, other: Int, band: Band) -> Text {
  storm = storm_of(evidence, step, case)
  (here, there) = if storm == evidence.weather.storm {
    ("after", "before")
  } else {
    ("before", "after")
  }

  "{capitalized(band.stuff)} came down only once. It's {here} the grit in case {case_name(case)}, "
    + "but {there} the grit in case {case_name(other)}, which puts it between the storms. "
    + "That gives case {case_name(case)} {storm_name(evidence.weather, storm)}, "
    + "{date_name(storm)}, in ring {ring_of(evidence, case, :band(:grit)) + 1}."
}

fn lone_grounds(evidence: Evidence, step: Step, case: Int, other: Int, piece: Piece) -> Text {
  dated = start_of(step, other) + ring_of(evidence, other, :fragment(piece))
  from_grit = ring_of(evidence, case, :fragment(piece)) - ring_of(evidence, case, :band(:grit))
  choices = evidence.weather.storms().map(
    storm => "on {date_name(storm + from_grit)} if it has {storm_name(evidence.weather, storm)}"
  )
  storm = storm_name(evidence.weather, storm_of(evidence, step, case))
  "Case {case_name(other)} uses the {piece.fragments} on {date_name(dated)}. "
    + "Case {case_name(case)} uses them {choices.join(", or ")}. "
    + "They lay loose for only three nights, which leaves it {storm}."
}

fn night_grounds(evidence: Evidence, step: Step, piece: Piece) -> Text {
  nights = evidence.deposits
    .filter(deposit => deposit.content == :fragment(piece))
    .filter_map(
      deposit => step.before.settled(:start(deposit.case)).map(start => start + deposit.ring)
    )
    .sorted()
  (first, last) = (date_name(nights[0]), date_name(nights[nights.size - 1]))
  used = if first == last { "only on {first}" } else { "first on {first} and last on {last}" }
  "The dated cases use the {piece.fragments} {used}. "
    + "A fragment is used on the night that it falls, or one of the next two."
}

fn reach_grounds(evidence: Evidence, step: Step, piece: Piece) -> Text {
  deposit = evidence.deposits
      .filter(deposit => deposit.content == :fragment(piece))
      .min_by(deposit => evidence.cases[deposit.case].reach)
    else panic("every find has a fragment")
  reach = evidence.cases[deposit.case].reach
  mill = if evidence.weather.is_spate {
    overflow_grounds(evidence, step, piece)
  } else if evidence.river.is_above_mill(reach) {
    ""
  } else {
    ", and none gets past the mill pond"
  }

  "Case {case_name(deposit.case)} has the {piece.fragments}, and is from just below "
    + "{bridge_name(evidence, reach)}. Fragments only travel downstream{mill}."
}

// Says why a find could or couldn't have passed the pond, if it turns up below the mill at all.
fn overflow_grounds(evidence: Evidence, step: Step, piece: Piece) -> Text {
  rule = ", and pass the mill pond only on the two nights after a storm."
  var nights = List<Int>()
  for deposit in evidence.deposits {
    if deposit.content != :fragment(piece) { continue }
    if evidence.river.is_above_mill(evidence.cases[deposit.case].reach) { continue }
    night = start_of(step, deposit.case) + deposit.ring
    if not evidence.weather.overflows_on(night) {
      return "{rule} Below it, case {case_name(deposit.case)} uses these on {date_name(night)}, "
        + "when it didn't overflow, so they can't have passed it"
    }

    if not nights.has(night) { nights.push(night) }
  }

  if nights.is_empty() { return "" }
  "{rule} Below it, these are used only on {dates_name(nights.sorted())}, "
    + "when it overflowed, so they could have passed it"
}

fn lie_grounds(evidence: Evidence, step: Step, owner: Int) -> Text {
  finds = evidence.finds.filter(piece => could_own(step.before, piece, owner))
  names = listed(finds.map(piece => "the {piece.fragments}"), "or")
  falls = finds.map(piece => fell_on(evidence, step, piece)).join(" ")
  "{owner_name(evidence, owner)} {gives_day(evidence, step, owner)}, and can only own {names}. {falls}"
}

// Says why each of the owners that the step rules out can't be the one.
fn excuses(evidence: Evidence, step: Step, excuse: fn(Int) -> Text) -> Text {
  listed(step.ruled_out().map(owner => "{owner_name(evidence, owner)} {excuse(owner)}"), "and")
    + "."
}

fn gives_day(evidence: Evidence, step: Step, owner: Int) -> Text {
  day = evidence.letters[owner].day
  said = "says it was {day_phrase(evidence.weather, day)}"
  :by_event(_, band) = day else return said
  if evidence.weather.repeats(band) {
    return "{said} (which were on {dates_name(evidence.weather.storms())})"
  }

  "{said} (which was on {known(evidence, step, :night(band))})"
}

fn only_liar(evidence: Evidence, step: Step) -> Text {
  "Only {known(evidence, step, :liar)} has the day wrong."
}

fn fell_on(evidence: Evidence, step: Step, piece: Piece) -> Text {
  "The {piece.fragments} fell on {known(evidence, step, :evening(piece))}."
}

// The answers that were still open before the step.
fn known(evidence: Evidence, step: Step, question: Question) -> Text {
  listed(step.before.answers(question).map(answer => answer_name(evidence, question, answer)), "or")
}

fn ring_of(evidence: Evidence, case: Int, content: Content) -> Int {
  evidence.ring_with(case, content) else panic("the step is about this ring")
}

// The night of the grit in the case that the step dates.
fn storm_of(evidence: Evidence, step: Step, case: Int) -> Int {
  step.left[0] + ring_of(evidence, case, :band(:grit))
}

fn start_of(step: Step, case: Int) -> Int {
  step.before.settled(:start(case)) else panic("the step rests on a dated case")
}

fn owner_of(step: Step, piece: Piece) -> Int {
  step.before.settled(:owner(piece)) else panic("the step rests on a known owner")
}

fn find_of(evidence: Evidence, step: Step, owner: Int) -> Piece {
  evidence.finds.first_where(piece => step.before.settled(:owner(piece)) == owner)
    else panic("the step rests on a known owner")
}
