// What the cases show as they lie on the desk. This never looks at the solution.
import ./desk { Desk }
import ./evidence { Evidence, Mark }
import ./memories { Band }
import ./story { Story }

// The cases that a chain of matched bands ties to the storm, and the nights of their bands.
pub data Dating { cases: Set<Int>, nights: Map<Band, Int> }

pub fn crossdate(evidence: Evidence, desk: Desk) -> Dating {
  // A player can take a lit case, and a date in the key, as certain.
  claim every story: Story {
    if story.fits(evidence) { result.is_true_of(desk, story) }
  }

  // The key dates the storm and the bands of the lit cases, and gives nothing else away.
  claim result.dates_just_lit_bands(evidence.marks)

  // A case does light up once one of its bands lies on that band's date. Every Game's desk is
  // playable.
  spec is_playable = every question, answer in desk.pins { evidence.offers(question, answer) }
  claim if is_playable { result.lights_every_match(desk, evidence.marks) }

  var dating = Dating { cases: Set(), nights: Map() }
  dating.nights[:grit] = evidence.weather.storm

  // Each pass either dates another case, or changes nothing.
  for pass in 0..evidence.cases.size {
    invariant dating.cases.size >= pass or dating.lights_every_match(desk, evidence.marks)

    spec before = dating
    for at, mark in evidence.marks {
      invariant every case in dating.cases { desk.pins.has(:start(case)) }

      // Nothing changes until the pass comes to a match that isn't lit yet.
      invariant if before.lights_every_match(desk, evidence.marks[..at]) {
        identical(dating, before)
      } else {
        dating.cases.size > before.cases.size
      }

      :band(band) = mark.content else continue
      start = desk.pin_on(:start(mark.case)) else continue
      if dating.nights.get(band) == start + mark.ring { dating.add(evidence, mark.case, start) }
    }
  }

  proof if is_playable { none_is_left(evidence, desk, dating) }
  dating
}

fn Dating.add(edit self, evidence: Evidence, case: Int, start: Int) {
  claim if (old self).dates_just_lit_bands(evidence.marks) { @dates_just_lit_bands(evidence.marks) }

  if @cases.has(case) { return }
  @cases.add(case)
  for at, mark in evidence.marks {
    invariant every band: Band {
      @nights.has(band)
        == ((old @nights).has(band)
          or any done in evidence.marks[..at] { done.case == case and done.content == :band(band) })
    }

    if mark.case == case and mark.content is :band(band) { @nights[band] = start + mark.ring }
  }
}

// Whether each lit case lies where this story has it, and each band has this story's night.
pub spec fn Dating.is_true_of(self, desk: Desk, story: Story) -> Bool {
  (every case in @cases { desk.pin_on(:start(case)) == story.answer(:start(case)) })
    and every band, night in @nights { night == story.answer(:night(band)) }
}

spec fn Dating.dates_just_lit_bands(self, marks: [Mark]) -> Bool {
  every band: Band {
    @nights.has(band)
      == (band == :grit
        or any mark in marks { mark.content == :band(band) and @cases.has(mark.case) })
  }
}

spec fn Dating.lights_every_match(self, desk: Desk, marks: [Mark]) -> Bool {
  every mark in marks {
    if @matches(desk, mark) { @cases.has(mark.case) }
  }
}

// Whether this mark is a dated band, and lies on its night.
spec fn Dating.matches(self, desk: Desk, mark: Mark) -> Bool {
  mark.content is :band(band)
    and desk.pin_on(:start(mark.case)) is some(start)
    and @nights.get(band) is some(night)
    and night == start + mark.ring
}

// If every pass dated a case, then each case on the desk is lit.
proof fn none_is_left(evidence: Evidence, desk: Desk, dating: Dating) {
  require every question, answer in desk.pins { evidence.offers(question, answer) }
  require every case in dating.cases { desk.pins.has(:start(case)) }
  claim if dating.cases.size >= evidence.cases.size {
    dating.lights_every_match(desk, evidence.marks)
  }

  pigeonhole_in_range(dating.cases.keys(), case => case, 0, evidence.cases.size)
  if dating.cases.size >= evidence.cases.size {
    prove every case in 0..evidence.cases.size { dating.cases.has(case) }
  }
}
