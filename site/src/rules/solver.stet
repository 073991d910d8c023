// Chooses which inference to make next. It needs no proof, since mystery.stet checks its work.
import ./evidence { Evidence }
import ./inference { Reason, could_own }
import ./options { Options }
import ./pieces { Piece }

pub data Attempt { reasons: List<Reason>, known: Options }

// Reasons until nothing more follows. The order is that of the hints, so it stays with one find for
// as long as it can.
pub fn solve(evidence: Evidence) -> Attempt {
  var known = Options.at_first(evidence), reasons = List<Reason>()
  var untried = reasons_to_try(evidence)
  while untried.first_where(reason => is_useful(reason, evidence, known)) is some(found) {
    reason = copy found
    known.left[reason.question()] = reason.leaves(evidence, known)
    reasons.push(reason)
    untried.retain(other => known.settled(other.question()) is none)
  }

  Attempt { reasons, known }
}

fn is_useful(reason: Reason, evidence: Evidence, known: Options) -> Bool {
  if not is_ready(reason, evidence, known) { return false }
  left = reason.leaves(evidence, known).size

  // A player can slide a case to one place, but has no way to note down several.
  if reason.question() is :start(_) {
    left == 1
  } else {
    left < known.answers(reason.question()).size
  }
}

// Holds back a step that would be sound, but hard to follow.
fn is_ready(reason: Reason, evidence: Evidence, known: Options) -> Bool {
  match reason {
    :dated_case(case, _) => known.settled(:start(case)) is not none
    :shared_band(_, band) => known.settled(:night(band)) is not none
    :caught_out(owner) => evidence.finds.all(
      piece => evidence.letters[owner].look.describes(piece) or not could_own(known, piece, owner)
    )
    else => true
  }
}

fn reasons_to_try(evidence: Evidence) -> List<Reason> {
  owners = evidence.answers(:liar)
  dating_reasons(evidence)
    + owners.map(owner => Reason.caught_out(owner))
    + evidence.finds.flat_map(piece => find_reasons(piece, owners))
}

fn dating_reasons(evidence: Evidence) -> List<Reason> {
  var nights: List<Reason> = [:almanac], by_band = List<Reason>(), by_lint = List<Reason>()
  for mark in evidence.marks {
    match mark.content {
      :band(band) => {
        nights.push(:dated_case(mark.case, band))
        by_band.push(:shared_band(mark.case, band))
      }
      :fragment(piece) => if evidence.ring_with(mark.case, :lint) is not none {
        by_lint.push(:wash_day(mark.case, piece))
      }
      :lint => {}
    }
  }

  nights + by_band + by_lint
}

fn find_reasons(piece: Piece, owners: [Int]) -> List<Reason> {
  plain: List<Reason> = [
    :fragment_nights(piece), :fragment_reaches(piece), :looks(piece), :others_claimed(piece),
    :places(piece), :days(piece), :letter_place(piece), :letter_day(piece),
  ]
  plain + owners.map(owner => Reason.only_find(piece, owner))
}
