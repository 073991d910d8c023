// The kinds of reasoning that a player needs. Each rules out some answers to one question, and none
// involves trying an answer to see where it leads.
import ./calendar { weekday_of }
import ./evidence { Evidence, Question }
import ./memories { Band, Day }
import ./options { Options }
import ./pieces { Piece }
import ./river { lies_loose }
import ./weather { Weather }

pub type Reason =
  | almanac
  | dated_case(case: Int, band: Band)
  | shared_band(case: Int, band: Band)
  | wash_day(case: Int, piece: Piece)
  | between_storms(case: Int, other: Int, band: Band)
  | which_storm(case: Int, other: Int, piece: Piece)
  | fragment_nights(Piece)
  | fragment_reaches(Piece)
  | looks(Piece)
  | places(Piece)
  | days(Piece)
  | others_claimed(Piece)
  | only_find(piece: Piece, owner: Int)
  | letter_place(Piece)
  | letter_day(Piece)
  | caught_out(owner: Int)

pub fn Reason.question(self) -> Question {
  match self {
    :almanac => :night(:grit)
    :dated_case(_, band) => :night(band)
    :shared_band(case, _) | :wash_day(case, _) => :start(case)
    :between_storms(case, _, _) | :which_storm(case, _, _) => :start(case)
    :fragment_nights(piece) | :letter_day(piece) => :evening(piece)
    :fragment_reaches(piece) | :letter_place(piece) => :bridge(piece)
    :looks(piece) | :places(piece) | :days(piece) => :owner(piece)
    :others_claimed(piece) | :only_find(piece, _) => :owner(piece)
    :caught_out(_) => :liar
  }
}

// The answers to the reason's question that are still possible after it.
pub fn Reason.leaves(self, evidence: Evidence, known: Options) -> List<Int> {
  known.answers(@question()).filter(answer => @allows(evidence, known, answer))
}

// Whether this answer to the reason's question survives it.
pub fn Reason.allows(self, evidence: Evidence, known: Options, answer: Int) -> Bool {
  match self {
    :almanac => answer == evidence.weather.storm
    :dated_case(case, band) => band_could_come(evidence, known, case, band, answer)
    :shared_band(case, band) => band_lines_up(evidence, known, case, band, answer)
    :wash_day(case, piece) => lint_lines_up(evidence, known, case, piece, answer)
    :between_storms(case, other, band) => both_have_storms(evidence, case, other, band, answer)
    :which_storm(case, other, piece) =>
      storm_suits_fragment(evidence, known, case, other, piece, answer)
    :fragment_nights(piece) => falls_in_time(evidence, known, piece, answer)
    :fragment_reaches(piece) => falls_upstream(evidence, known, piece, answer)
    :looks(piece) => evidence.letters.get(answer) is some(letter) and letter.look.describes(piece)
    :places(piece) => place_could_be_right(evidence, known, piece, answer)
    :days(piece) =>
      not is_honest(known, answer) or day_could_be_right(evidence, known, piece, answer)
    :others_claimed(piece) => is_unclaimed(evidence, known, piece, answer)
    :only_find(piece, owner) => answer == owner or could_own_another(evidence, known, piece, owner)
    :letter_place(piece) => owner_names_bridge(evidence, known, piece, answer)
    :letter_day(piece) => owner_names_evening(evidence, known, piece, answer)
    :caught_out(owner) => answer == owner or could_be_honest(evidence, known, owner)
  }
}

fn band_could_come(evidence: Evidence, known: Options, case: Int, band: Band, night: Int) -> Bool {
  evidence.deposits.all(
    deposit => deposit.case != case
      or deposit.content != :band(band)
      or known.could(
        :start(case),
        start => evidence.weather.brings(band, night, start + deposit.ring),
      )
  )
}

fn band_lines_up(evidence: Evidence, known: Options, case: Int, band: Band, start: Int) -> Bool {
  evidence.deposits.all(
    deposit => deposit.case != case
      or deposit.content != :band(band)
      or known.could(
        :night(band),
        night => evidence.weather.brings(band, night, start + deposit.ring),
      )
  )
}

// Lint gives a case's weekday, and a fragment that's already been dated gives its week.
fn lint_lines_up(evidence: Evidence, known: Options, case: Int, piece: Piece, start: Int) -> Bool {
  evidence.deposits.all(deposit => {
    night = start + deposit.ring
    if deposit.case != case { return true }
    if deposit.content == :lint { return weekday_of(night) == :monday }
    deposit.content != :fragment(piece)
      or known.could(:evening(piece), fell => lies_loose(fell, night))
  })
}

// With the band that two cases share lined up, the grit in each has to lie on a storm.
fn both_have_storms(evidence: Evidence, case: Int, other: Int, band: Band, start: Int) -> Bool {
  if evidence.weather.repeats(band) { return true }
  ring = evidence.ring_with(case, :band(band)) else return true
  other_ring = evidence.ring_with(other, :band(band)) else return true
  grit_lines_up(evidence, case, start) and grit_lines_up(evidence, other, start + ring - other_ring)
}

// Grit leaves a case two places, a week apart. A fragment that's in a dated case too decides.
fn storm_suits_fragment(
  evidence: Evidence,
  known: Options,
  case: Int,
  other: Int,
  piece: Piece,
  start: Int,
) -> Bool {
  ring = evidence.ring_with(case, :fragment(piece)) else return true
  other_ring = evidence.ring_with(other, :fragment(piece)) else return true
  other_start = known.settled(:start(other)) else return true
  (here, there) = (start + ring, other_start + other_ring)
  grit_lines_up(evidence, case, start) and lies_loose(min(here, there), max(here, there))
}

fn grit_lines_up(evidence: Evidence, case: Int, start: Int) -> Bool {
  ring = evidence.ring_with(case, :band(:grit)) else return true
  evidence.weather.is_storm(start + ring)
}

fn falls_in_time(evidence: Evidence, known: Options, piece: Piece, evening: Int) -> Bool {
  evidence.deposits.all(deposit => {
    if deposit.content != :fragment(piece) { return true }
    start = known.settled(:start(deposit.case)) else return true
    lies_loose(evening, start + deposit.ring)
  })
}

fn falls_upstream(evidence: Evidence, known: Options, piece: Piece, bridge: Int) -> Bool {
  evidence.deposits.all(
    deposit => deposit.content != :fragment(piece)
      or known.could(
        :start(deposit.case),
        start => evidence.can_reach(bridge, deposit.case, start + deposit.ring),
      )
  )
}

fn place_could_be_right(evidence: Evidence, known: Options, piece: Piece, owner: Int) -> Bool {
  letter = evidence.letters.get(owner) else return false
  known.could(:bridge(piece), bridge => letter.place.describes(evidence.river, bridge))
}

pub fn day_could_be_right(evidence: Evidence, known: Options, piece: Piece, owner: Int) -> Bool {
  letter = evidence.letters.get(owner) else return false
  known.could(
    :evening(piece),
    evening => could_describe(evidence.weather, known, letter.day, evening),
  )
}

fn could_describe(weather: Weather, known: Options, day: Day, evening: Int) -> Bool {
  match day {
    :by_calendar(date) => date.describes(evening)
    :by_event(timing, band) =>
      known.could(:night(band), night => weather.bears_out(timing, band, night, evening))
  }
}

// No letter's day can be trusted until the liar has been caught.
fn is_honest(known: Options, owner: Int) -> Bool {
  known.settled(:liar) is some(liar) and liar != owner
}

fn is_unclaimed(evidence: Evidence, known: Options, piece: Piece, owner: Int) -> Bool {
  evidence.finds.all(other => other == piece or known.settled(:owner(other)) != owner)
}

pub fn could_own(known: Options, piece: Piece, owner: Int) -> Bool {
  known.could(:owner(piece), answer => answer == owner)
}

fn could_own_another(evidence: Evidence, known: Options, piece: Piece, owner: Int) -> Bool {
  if evidence.letters.get(owner) is none { return true }
  evidence.finds.any(other => other != piece and could_own(known, other, owner))
}

fn owner_names_bridge(evidence: Evidence, known: Options, piece: Piece, bridge: Int) -> Bool {
  owner = known.settled(:owner(piece)) else return true
  letter = evidence.letters.get(owner) else return false
  letter.place.describes(evidence.river, bridge)
}

fn owner_names_evening(evidence: Evidence, known: Options, piece: Piece, evening: Int) -> Bool {
  owner = known.settled(:owner(piece)) else return true
  letter = evidence.letters.get(owner) else return false
  not is_honest(known, owner) or could_describe(evidence.weather, known, letter.day, evening)
}

fn could_be_honest(evidence: Evidence, known: Options, owner: Int) -> Bool {
  if evidence.letters.get(owner) is none { return true }
  evidence.finds.any(
    piece => could_own(known, piece, owner) and day_could_be_right(evidence, known, piece, owner)
  )
}
