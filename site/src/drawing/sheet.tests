import ../making/generator { mystery_at }
import ../making/waters { Site, Water, last_number }

// A player reads a case's reach, and a bridge's side of the mill, from where they're drawn.
test "at every site, each case is drawn below its own bridge, and on its own side of the mill" {
  set_time_limit(5m)
  water = each(Water.all)
  for number in 1..=last_number {
    evidence = mystery_at(Site { water, number }).evidence
    sheet = Sheet(evidence)
    expect sheet.bridges == sheet.bridges.sorted()
    expect sheet.bridges.count(down => down < sheet.mill) == evidence.river.mill
    for index, case in evidence.cases {
      expect sheet.bridges.count(down => down < sheet.cases[index]) == case.reach + 1
      expect (sheet.cases[index] < sheet.mill) == (case.reach < evidence.river.mill)
    }
  }
}
