// What the owner asked of every spate. Each is read off the evidence and the solution.
import ../rules/evidence { numbers_below }
import ../rules/memories { Band }
import ../rules/mystery { Mystery }
import ./generator { mystery_at }
import ./plain_reader { is_overflow, storm_nights }
import ./waters { Site, last_number }

fn every_spate() -> List<Mystery> {
  List.filled_by(last_number, index => mystery_at(Site { water: :spate, number: index + 1 }))
}

fn night_of(mystery: Mystery, deposit: Deposit) -> Int {
  mystery.truth.answer(:start(deposit.case)) + deposit.ring
}

fn other_bands(mystery: Mystery, case: Int) -> List<Band> {
  Band.all.filter(
    band => band != :grit and mystery.evidence.ring_with(case, :band(band)) is not none
  )
}

test "no case has both storms, two with one each share a band, and just one has only grit" {
  set_time_limit(5m)
  for mystery in every_spate() {
    evidence = mystery.evidence
    expect evidence.evenings == 28 and evidence.river.bridges.size == 5
    expect evidence.cases.size == 8 and evidence.finds.size == 5
    expect numbers_below(28).count(night => is_overflow(evidence, night)) == 4

    grit = evidence.deposits.filter(deposit => deposit.content == :band(:grit))
    expect Set.of(grit.map(deposit => deposit.case)).size == grit.size
    beside = storm_nights(evidence).map(
      storm => grit
        .filter(deposit => night_of(mystery, deposit) == storm)
        .flat_map(deposit => other_bands(mystery, deposit.case))
    )
    expect beside[0].any(band => beside[1].has(band))

    [lone] = grit.filter(deposit => other_bands(mystery, deposit.case).is_empty())
      else panic("just one case should have only grit")
    for storm in storm_nights(evidence) {
      expect 0 <= storm - lone.ring <= 28 - evidence.cases[lone.case].rings
    }
  }
}

data Fall { bridge: Int, highest: Int, is_only_on_overflows: Bool }

fn falls(mystery: Mystery) -> List<Fall> {
  evidence = mystery.evidence
  evidence.finds.map(piece => {
    deposits = evidence.deposits.filter(deposit => deposit.content == :fragment(piece))
    Fall {
      bridge: mystery.truth.answer(:bridge(piece)),
      highest: deposits.map(deposit => evidence.cases[deposit.case].reach).min()
        else panic("no fragments"),
      is_only_on_overflows: deposits.all(
        deposit => is_overflow(evidence, night_of(mystery, deposit))
      ),
    }
  })
}

test "a find is washed over the pond, two fell above their highest fragment's bridge, and some are decoys" {
  set_time_limit(5m)
  var with_decoys = 0
  for mystery in every_spate() {
    mill = mystery.evidence.river.mill
    expect falls(mystery).any(fall => fall.bridge < mill <= fall.highest)
    expect falls(mystery).count(fall => fall.bridge != fall.highest) >= 2
    if falls(mystery).any(fall => fall.bridge >= mill and fall.is_only_on_overflows) {
      with_decoys += 1
    }
  }

  expect with_decoys >= 40
}

test "hints place the stray by a fragment, and say where each find could have come from" {
  set_time_limit(5m)
  for mystery in every_spate() {
    reasons = mystery.steps.map(step => step.reason)
    expect reasons.count(reason => reason is :which_storm(_, _, _)) == 1
    expect not reasons.any(reason => reason is :wash_day(_, _))
    expect mystery.evidence.finds.all(piece => reasons.has(:fragment_reaches(piece)))
  }
}
