// Chooses which inference to make next. It needs no proof, since mystery.stet checks its work.
import ./evidence { Evidence, numbers_below }
import ./inference { Reason, could_own }
import ./memories { Band }
import ./options { Options }
import ./pieces { Piece }

pub data Attempt { reasons: List<Reason>, known: Options }

// Reasons until nothing more follows. The order is that of the hints, so it stays with one find for
// as long as it can.
pub fn solve(evidence: Evidence) -> Attempt {
  var known = Options.at_first(evidence), reasons = List<Reason>()
  var untried = reasons_to_try(evidence)
  while untried.first_where(reason => is_useful(reason, evidence, known)) is some(found) {
    reason = copy found
    known.left[reason.question()] = reason.leaves(evidence, known)
    reasons.push(reason)
    untried.retain(other => known.settled(other.question()) is none)
  }

  Attempt { reasons, known }
}

fn is_useful(reason: Reason, evidence: Evidence, known: Options) -> Bool {
  if not is_ready(reason, evidence, known) { return false }
  left = reason.leaves(evidence, known).size

  // A player can slide a case to one place, but has no way to note down several.
  if reason.question() is :start(_) {
    left == 1
  } else {
    left < known.answers(reason.question()).size
  }
}

// Holds back a step that would be sound, but hard to follow.
fn is_ready(reason: Reason, evidence: Evidence, known: Options) -> Bool {
  match reason {
    :dated_case(case, _) => known.settled(:start(case)) is not none
    :shared_band(_, band) => known.settled(:night(band)) is not none
    :caught_out(owner) => evidence.finds.all(
      piece => evidence.letters[owner].look.describes(piece) or not could_own(known, piece, owner)
    )
    else => true
  }
}

fn reasons_to_try(evidence: Evidence) -> List<Reason> {
  owners = evidence.answers(:liar)
  dating_reasons(evidence)
    + owners.map(owner => Reason.caught_out(owner))
    + evidence.finds.flat_map(piece => find_reasons(piece, owners))
}

fn dating_reasons(evidence: Evidence) -> List<Reason> {
  var nights = List<Reason>(), by_band = List<Reason>(), by_fragment = List<Reason>()
  for deposit in evidence.deposits {
    match deposit.content {
      :band(band) => if not evidence.weather.repeats(band) {
        nights.push(:dated_case(deposit.case, band))
        by_band.push(:shared_band(deposit.case, band))
      }
      :fragment(piece) => if evidence.weather.is_spate
          and evidence.bands_in(deposit.case) == [:grit] {
        for other in 0..evidence.cases.size {
          by_fragment.push(:which_storm(deposit.case, other, piece))
        }
      } else if evidence.ring_with(deposit.case, :lint) is not none {
        by_fragment.push(:wash_day(deposit.case, piece))
      }
      :lint => {}
    }
  }

  opening = if evidence.weather.is_spate { opening_pair(evidence) } else { [] }
  [Reason.almanac] + opening + nights + by_band + by_fragment
}

// In a spate, the key dates no band until two cases are in place, one with each storm. So they come
// before anything else. One has its grit before a band that they share, and the other after it.
fn opening_pair(evidence: Evidence) -> List<Reason> {
  bands = numbers_below(evidence.cases.size).map(case => evidence.bands_in(case))
  for band in evidence.bands {
    early = bands.find_where(held => is_in_order(held, :grit, band)) else continue
    late = bands.find_where(held => is_in_order(held, band, :grit)) else continue
    return [:between_storms(early, late, band), :between_storms(late, early, band)]
  }

  []
}

fn is_in_order(bands: [Band], first: Band, second: Band) -> Bool {
  bands.find(first) is some(at) and bands[at + 1..].has(second)
}

fn find_reasons(piece: Piece, owners: [Int]) -> List<Reason> {
  plain: List<Reason> = [
    :fragment_nights(piece), :fragment_reaches(piece), :looks(piece), :others_claimed(piece),
    :places(piece), :days(piece), :letter_place(piece), :letter_day(piece),
  ]
  plain + owners.map(owner => Reason.only_find(piece, owner))
}
