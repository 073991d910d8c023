// What the cases show as they lie on the desk. This never looks at the solution.
import ./desk { Desk }
import ./evidence { Evidence, Mark }
import ./memories { Band }
import ./story { Story }
import ./weather { Weather }

// The cases that a chain of matched bands ties to every storm, and the nights on which their bands
// first came down.
pub data Dating { cases: Set<Int> = Set(), nights: Map<Band, Int> = Map() }

pub fn crossdate(evidence: Evidence, desk: Desk) -> Dating {
  // A player can take a lit case, and a date in the key, as certain.
  claim every story: Story {
    if story.fits(evidence) { result.is_off_by(0, desk, story) }
  }

  // The key dates the storm and the bands of the lit cases, and gives nothing else away.
  claim result.nights.has(:grit) and result.dates_just_lit_bands(evidence.marks)

  // A case does light up once one of its bands lies on that band's only date.
  claim if is_playable(evidence, desk) {
    result.lights_every_match(evidence.weather, desk, evidence.marks)
  }

  var dating = Dating {}
  dating.nights[:grit] = evidence.weather.storm
  if evidence.weather.is_spate {
    for case in 0..evidence.cases.size {
      start = desk.pin_on(:start(case)) else continue
      if is_linked_to_both_storms(evidence, desk, case, start) { dating.add(evidence, case, start) }
    }
  }

  spread(edit dating, evidence, desk)
  dating
}

fn is_linked_to_both_storms(evidence: Evidence, desk: Desk, case: Int, start: Int) -> Bool {
  proved require desk.pin_on(:start(case)) == start

  // Grit on the first storm can't be lying too late, and grit on the second can't be too early.
  claim every story: Story {
    if result and story.fits(evidence) { start == story.answer(:start(case)) }
  }

  var group = Dating {}
  group.add(evidence, case, start)
  prove every story: Story {
    if story.fits(evidence) { group.is_off_by(lateness(desk, story, case), desk, story) }
  }

  spread(edit group, evidence, desk)
  prove every story: Story {
    if story.fits(evidence) { group.is_off_by(lateness(desk, story, case), desk, story) }
  }

  evidence.weather.storms().all(
    storm => evidence.marks.any(
      mark => group.cases.has(mark.case) and is_grit_on(desk, mark, storm)
    )
  )
}

fn is_grit_on(desk: Desk, mark: Mark, night: Int) -> Bool {
  mark.content == :band(:grit) and desk.pin_on(:start(mark.case)) == night - mark.ring
}

// Adds each case that a chain of matched bands ties to what's dated already.
fn spread(edit dating: Dating, evidence: Evidence, desk: Desk) {
  proved require every case in dating.cases { desk.pins.has(:start(case)) }

  claim every case in (old dating).cases { dating.cases.has(case) }

  claim keeps_in_step(evidence, desk, old dating, dating)
  claim if is_playable(evidence, desk) {
    dating.lights_every_match(evidence.weather, desk, evidence.marks)
  }

  // Each pass either dates another case, or changes nothing.
  for pass in 0..evidence.cases.size {
    invariant dating.cases.size >= pass
      or dating.lights_every_match(evidence.weather, desk, evidence.marks)

    invariant keeps_in_step(evidence, desk, old dating, dating)

    spec before = dating
    for at, mark in evidence.marks {
      invariant keeps_in_step(evidence, desk, old dating, dating)
      invariant every case in dating.cases { desk.pins.has(:start(case)) }

      // Nothing changes until the pass comes to a match that isn't lit yet.
      invariant if before.lights_every_match(evidence.weather, desk, evidence.marks[..at]) {
        identical(dating, before)
      } else {
        dating.cases.size > before.cases.size
      }

      :band(band) = mark.content else continue
      if evidence.weather.repeats(band) { continue }
      start = desk.pin_on(:start(mark.case)) else continue
      if dating.nights.get(band) == start + mark.ring { dating.add(evidence, mark.case, start) }
    }
  }

  proof if is_playable(evidence, desk) { none_is_left(evidence, desk, dating) }
}

fn Dating.add(edit self, evidence: Evidence, case: Int, start: Int) {
  claim if (old self).dates_just_lit_bands(evidence.marks) { @dates_just_lit_bands(evidence.marks) }

  claim every other: Int {
    @cases.has(other) == (other == case or (old @cases).has(other))
  }

  claim every band, night in @nights {
    (old @nights).get(band) == night
      or (not evidence.weather.repeats(band) and any mark in evidence.marks {
        mark.case == case and mark.content == :band(band) and night == start + mark.ring
      })
  }

  if @cases.has(case) { return }
  @cases.add(case)
  for at, mark in evidence.marks {
    invariant every band: Band {
      band == :grit
        or @nights.has(band)
          == ((old @nights).has(band) or any done in evidence.marks[..at] {
            done.case == case and done.content == :band(band)
          })
    }

    if mark.case == case and mark.content is :band(band) and not evidence.weather.repeats(band) {
      @nights[band] = start + mark.ring
    }
  }
}

// Every Game's desk is playable.
spec fn is_playable(evidence: Evidence, desk: Desk) -> Bool {
  every question, answer in desk.pins { evidence.offers(question, answer) }
}

// Cases that match are all too early or too late by the same number of nights.
spec fn keeps_in_step(evidence: Evidence, desk: Desk, before: Dating, after: Dating) -> Bool {
  every story: Story {
    every case in before.cases {
      nights = lateness(desk, story, case)
      if story.fits(evidence) and before.is_off_by(nights, desk, story) {
        after.is_off_by(nights, desk, story)
      }
    }
  }
}

spec fn lateness(desk: Desk, story: Story, case: Int) -> Int {
  if desk.pin_on(:start(case)) is some(start) { start - story.answer(:start(case)) } else { 0 }
}

// Whether each case and each band lies this many nights later than the story has it.
spec fn Dating.is_off_by(self, nights: Int, desk: Desk, story: Story) -> Bool {
  opaque

  (every case in @cases {
    desk.pin_on(:start(case)) == story.answer(:start(case)) + nights
  }) and every band, night in @nights { night == story.answer(:night(band)) + nights }
}

spec fn Dating.dates_just_lit_bands(self, marks: [Mark]) -> Bool {
  every band: Band {
    band == :grit
      or @nights.has(band)
        == any mark in marks { mark.content == :band(band) and @cases.has(mark.case) }
  }
}

spec fn Dating.lights_every_match(self, weather: Weather, desk: Desk, marks: [Mark]) -> Bool {
  every mark in marks {
    if @matches(weather, desk, mark) { @cases.has(mark.case) }
  }
}

// Whether this mark is a dated band, and lies on its only night.
spec fn Dating.matches(self, weather: Weather, desk: Desk, mark: Mark) -> Bool {
  mark.content is :band(band)
    and not weather.repeats(band)
    and desk.pin_on(:start(mark.case)) is some(start)
    and @nights.get(band) is some(night)
    and night == start + mark.ring
}

// If every pass dated a case, then each case on the desk is lit.
proof fn none_is_left(evidence: Evidence, desk: Desk, dating: Dating) {
  require is_playable(evidence, desk)
  require every case in dating.cases { desk.pins.has(:start(case)) }
  claim if dating.cases.size >= evidence.cases.size {
    dating.lights_every_match(evidence.weather, desk, evidence.marks)
  }

  pigeonhole_in_range(dating.cases.keys(), case => case, 0, evidence.cases.size)
  if dating.cases.size >= evidence.cases.size {
    prove every case in 0..evidence.cases.size { dating.cases.has(case) }
  }
}
