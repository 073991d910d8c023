import ./waters { last_number }

test "every site has a mystery of its size, with one thing to a ring" {
  set_time_limit(5m)
  water = each(Water.all)
  for number in 1..=last_number {
    evidence = mystery_at(Site { water, number }).evidence
    expect evidence.finds.size == water.finds and evidence.letters.size == water.finds
    expect evidence.cases.size == water.cases
    expect Set.of(evidence.deposits.map(deposit => (deposit.case, deposit.ring))).size
      == evidence.deposits.size
    expect evidence.deposits.all(deposit => deposit.ring < evidence.cases[deposit.case].rings)
  }
}

test "a site always has the same mystery, and its neighbor has another" {
  first = mystery_at(Site { number: 7 }).evidence
  expect first == mystery_at(Site { number: 7 }).evidence
  expect first != mystery_at(Site { number: 8 }).evidence
}
