import ./evidence { numbers_below }

test "each timing covers the evenings that its words do" {
  covered =
    Timing.all.map(timing => numbers_below(9).filter(evening => timing.describes(evening, 4)))
  expect covered == [[0, 1, 2, 3], [2, 3], [4], [5, 6], [5, 6, 7, 8]]
}

test "dates go by weeks that begin on Monday" {
  fortnight = numbers_below(14)
  expect fortnight.filter(evening => Date.weekday(:tuesday).describes(evening)) == [1, 8]
  expect fortnight.filter(evening => Date.either(:sunday).describes(evening)) == [0, 6, 7, 13]
  expect fortnight.filter(evening => Date.week(1).describes(evening)) == [7, 8, 9, 10, 11, 12, 13]
}
