import random
import ../making/generator { mystery_at }
import ../making/waters { Site, last_number }
import ./sample { sample_evidence }
import ./sample_spate { july, laid_on, spate_evidence }

test "two cases that match each other are dated only once one of them matches the storm" {
  var desk = Desk {}
  desk.pins[:start(1)] = 0
  desk.pins[:start(2)] = 4
  adrift = crossdate(sample_evidence(), desk)
  expect adrift.cases.size == 0 and adrift.nights.get(:weed) is none

  desk.pins[:start(1)] = 1
  expect crossdate(sample_evidence(), desk).cases == Set.of([1])

  desk.pins[:start(2)] = 5
  tied = crossdate(sample_evidence(), desk)
  expect tied.cases == Set.of([1, 2]) and tied.nights.get(:weed) == 6
}

test "in a spate, grit under one storm lights nothing, and nor do two cases that aren't linked" {
  layouts: List<List<Int>> = [[8], [15], [8, 5], [15, 19], [15, 5], [8, 13]]
  dating = crossdate(spate_evidence(), laid_on(each(layouts)))
  expect dating.cases.size == 0 and dating.nights.get(:brick) is none
}

test "linked cases with grit on both storms light up, and the one with only grit never does" {
  dating = crossdate(spate_evidence(), laid_on([8, 12, each(7, 14)]))
  expect dating.cases == Set.of([0, 1])
  expect dating.nights.get(:brick) == july(13) and dating.nights.get(:grit) == july(10)
  expect crossdate(spate_evidence(), laid_on([8, 12, 7, 11])).cases == Set.of([0, 1, 3])
}

test "the link between the storms may go through a case that has no grit" {
  // Case B has weed on 16 July in place of its brick, and so has case D.
  var evidence = spate_evidence()
  evidence.deposits.retain(deposit => deposit.case != 1 or deposit.content != :band(:brick))
  evidence.deposits.push(Deposit { case: 1, ring: 4, content: :band(:weed) })
  evidence.deposits.push(Deposit { case: 3, ring: 5, content: :band(:weed) })
  expect crossdate(evidence, laid_on([8, 12, 7, 10])).cases.size == 0
  expect crossdate(evidence, laid_on([8, 12, 7, 11])).cases == Set.of([0, 1, 3])
}

test "in every spate, with cases a week early or late, only those that belong there light up" {
  set_time_limit(5m)
  var rng = random.new(1), lit = 0
  for number in 1..=last_number {
    mystery = mystery_at(Site { water: :spate, number })
    (evidence, truth) = (mystery.evidence, mystery.truth)
    for _ in 0..20 {
      var desk = Desk {}
      for case in 0..evidence.cases.size {
        start = truth.answer(:start(case)) + 7 * rng.between(-1, 1)
        if evidence.offers(:start(case), start) { desk.pins[:start(case)] = start }
      }

      for case in crossdate(evidence, desk).cases {
        expect desk.pin_on(:start(case)) == truth.answer(:start(case))
        expect evidence.bands_in(case) != [:grit]
        lit += 1
      }
    }
  }

  expect lit > 0
}
