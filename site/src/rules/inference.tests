import ./sample { sample_evidence }
import ./sample_spate { july, spate_evidence }

// The answers that a reason leaves in the sample, when only these things are known.
fn left_by(
  reason: Reason,
  facts: List<(Question, List<Int>)> = [],
  evidence: Evidence = sample_evidence(),
) -> List<Int> {
  var known = Options.at_first(evidence)
  for (question, answers) in facts { known.left[question] = answers }

  evidence.answers(reason.question()).filter(answer => reason.allows(evidence, known, answer))
}

test "bands date cases, and cases date bands" {
  expect left_by(:almanac) == [4]
  expect left_by(:shared_band(1, :grit), facts: [(:night(:grit), [4])]) == [1]
  expect left_by(:dated_case(1, :weed), facts: [(:start(1), [1])]) == [6]
}

test "lint dates a case only where its fragment agrees" {
  expect left_by(:wash_day(2, :coral)) == [5]
  expect left_by(:wash_day(2, :coral), facts: [(:evening(:coral), [9])]) == []
}

test "fragments date a fall only once their case is dated" {
  expect left_by(:fragment_nights(:coral)).size == 10
  expect left_by(:fragment_nights(:coral), facts: [(:start(2), [5])]) == [6, 7, 8]
  expect left_by(:fragment_nights(:pearls), facts: [(:start(1), [1])]) == [1]
}

test "a fragment fell upstream, on its own side of the mill" {
  expect left_by(:fragment_reaches(:coral)) == [1, 2]
  expect left_by(:fragment_reaches(:pearls)) == [1]
}

test "a day rules nobody out until the liar is known, and never rules the liar out" {
  dates: List<(Question, List<Int>)> = [(:evening(:pearls), [1]), (:night(:weed), [6])]
  expect left_by(:days(:pearls), facts: dates) == [0, 1, 2]
  expect left_by(:days(:pearls), facts: dates + [(:liar, [1])]) == [1, 2]
}

test "a writer is caught out only when no find of theirs could fit their day" {
  expect left_by(:caught_out(1), facts: [(:evening(:garnets), [3])]) == [0, 1, 2]
  expect left_by(:caught_out(1), facts: [
    (:evening(:garnets), [3]),
    (:owner(:pearls), [0, 2]),
    (:owner(:coral), [0, 2]),
  ]) == [1]
}

// The bridges and dates that are left if cases below Toll and Market Bridges use the garnets then.
fn garnets_fall(below_toll: Int, below_market: Int) -> (List<Text>, List<Int>) {
  evidence = spate_evidence()
  facts: List<(Question, List<Int>)> = [
    (:start(0), [july(below_toll) - 3]),
    (:start(2), [july(below_market) - 5]),
  ]
  bridges = left_by(:fragment_reaches(:garnets), facts: facts, evidence: evidence)
  evenings = left_by(:fragment_nights(:garnets), facts: facts, evidence: evidence)
  (bridges.map(bridge => evidence.river.bridges[bridge].name), evenings.map(evening => evening + 1))
}

test "a find could have passed the pond only if every use below it was on an overflow night" {
  expect garnets_fall(11, 12) == (["Abbot's", "Swan", "Toll"], [10, 11])
  expect garnets_fall(18, 19) == (["Abbot's", "Swan", "Toll"], [17, 18])
  expect garnets_fall(9, 11) == (["Toll"], [9])
  expect garnets_fall(11, 9) == (["Toll"], [9])
  expect garnets_fall(10, 11) == (["Toll"], [9, 10])
  expect garnets_fall(19, 20) == (["Toll"], [18, 19])
}
