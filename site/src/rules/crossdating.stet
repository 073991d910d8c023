// What the cases show as they lie on the desk. This never looks at the solution.
import ./desk { Desk }
import ./evidence { Evidence }
import ./memories { Band }

// The cases that a chain of matched bands ties to the storm, and the nights of their bands.
pub data Dating { cases: Set<Int>, nights: Map<Band, Int> }

pub fn crossdate(evidence: Evidence, desk: Desk) -> Dating {
  var dating = Dating { cases: Set(), nights: Map() }
  dating.nights[:grit] = evidence.storm

  // Each pass either dates another case, or changes nothing.
  for _ in evidence.cases {
    for mark in evidence.marks {
      :band(band) = mark.content else continue
      start = desk.pin_on(:start(mark.case)) else continue
      if dating.nights.get(band) == start + mark.ring { dating.add(evidence, mark.case, start) }
    }
  }

  dating
}

fn Dating.add(edit self, evidence: Evidence, case: Int, start: Int) {
  if @cases.has(case) { return }
  @cases.add(case)
  for mark in evidence.marks {
    if mark.case == case and mark.content is :band(band) { @nights[band] = start + mark.ring }
  }
}
