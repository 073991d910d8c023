import ./sample { sample_evidence }

test "two cases that match each other are dated only once one of them matches the storm" {
  var desk = Desk {}
  desk.pins[:start(1)] = 0
  desk.pins[:start(2)] = 4
  adrift = crossdate(sample_evidence(), desk)
  expect adrift.cases.size == 0 and adrift.nights.get(:weed) is none

  desk.pins[:start(1)] = 1
  expect crossdate(sample_evidence(), desk).cases == Set.of([1])

  desk.pins[:start(2)] = 5
  tied = crossdate(sample_evidence(), desk)
  expect tied.cases == Set.of([1, 2]) and tied.nights.get(:weed) == 6
}
