// What the cases show as they lie on the desk. This never looks at the solution.
import ./desk { Desk }
import ./evidence { Deposit, Evidence }
import ./memories { Band }
import ./story { Story }
import ./weather { Weather, week }

// The cases that a chain of matched bands ties to every storm, and the nights on which their bands
// first came down.
pub data Dating { cases: Set<Int> = Set(), nights: Map<Band, Int> = Map() }

pub fn crossdate(evidence: Evidence, desk: Desk) -> Dating {
  // A player can take a lit case, and a date in the key, as certain.
  claim every story: Story {
    if story.fits(evidence) { result.is_off_by(0, desk, story) }
  }

  // The key dates the storm and the bands of the lit cases, and gives nothing else away.
  claim result.nights.has(:grit) and result.dates_just_lit_bands(evidence.deposits)

  // A case does light up once one of its bands lies on that band's only date.
  claim if is_playable(evidence, desk) {
    result.lights_every_match(evidence.weather, desk, evidence.deposits)
  }

  // In a spate, a case is lit just when its linked group has grit on both storms.
  claim if evidence.weather.is_spate {
    every case in result.cases { group_has_both_storms(evidence, desk, case) }
  }

  claim if evidence.weather.is_spate {
    result.lights_every_group(evidence, desk, evidence.cases.size)
  }

  var dating = Dating {}
  dating.nights[:grit] = evidence.weather.storm
  if evidence.weather.is_spate {
    for case in 0..evidence.cases.size {
      invariant dating.nights.has(:grit) and dating.dates_just_lit_bands(evidence.deposits)
      invariant dating.is_read_off_cases(evidence, desk)
      invariant every lit in dating.cases { group_has_both_storms(evidence, desk, lit) }
      invariant every story: Story {
        if story.fits(evidence) { dating.is_off_by(0, desk, story) }
      }

      invariant dating.lights_every_group(evidence, desk, case)

      start = desk.pin_on(:start(case)) else continue
      if is_linked_to_both_storms(evidence, desk, case, start) { dating.add(evidence, case, start) }
    }
  }

  spread(edit dating, evidence, desk)
  dating
}

fn is_linked_to_both_storms(evidence: Evidence, desk: Desk, case: Int, start: Int) -> Bool {
  proved require evidence.weather.is_spate and desk.pin_on(:start(case)) == start

  // Grit on the first storm can't be lying too late, and grit on the second can't be too early.
  claim every story: Story {
    if result and story.fits(evidence) { start == story.answer(:start(case)) }
  }

  claim if result { group_has_both_storms(evidence, desk, case) }
  claim every story: Story {
    if story.fits(evidence)
        and is_playable(evidence, desk)
        and group_has_both_storms(evidence, desk, case) {
      result
    }
  }

  group = linked_group(evidence, desk, case, start)
  has_grit_on(evidence, desk, group, evidence.weather.storm)
    and has_grit_on(evidence, desk, group, evidence.weather.storm + week)
}

fn linked_group(evidence: Evidence, desk: Desk, case: Int, start: Int) -> Set<Int> {
  proved require evidence.weather.is_spate and desk.pin_on(:start(case)) == start

  claim result.has(case)
  claim every cases: Set<Int> {
    if cases.has(case) and is_closed(evidence, desk, cases) {
      every other in result { cases.has(other) }
    }
  }

  claim every story: Story {
    if story.fits(evidence) and is_playable(evidence, desk) { is_closed(evidence, desk, result) }
  }

  claim every story: Story {
    if story.fits(evidence) {
      every other in result { lateness(desk, story, other) == lateness(desk, story, case) }
    }
  }

  var group = Dating {}
  group.add(evidence, case, start)
  prove group.is_read_off_cases(evidence, desk)
  prove every story: Story {
    if story.fits(evidence) { group.is_off_by(lateness(desk, story, case), desk, story) }
  }

  spread(edit group, evidence, desk)
  prove every story: Story {
    if story.fits(evidence) { group.is_off_by(lateness(desk, story, case), desk, story) }
  }

  prove every story: Story {
    if story.fits(evidence) and is_playable(evidence, desk) {
      is_closed(evidence, desk, group.cases)
    }
  } by {
    leaves_no_link(evidence, desk, group, story, case)
  }

  group.cases
}

fn has_grit_on(evidence: Evidence, desk: Desk, cases: Set<Int>, night: Int) -> Bool {
  claim result == has_band_on(evidence, desk, cases, :grit, night)

  evidence.deposits.any(
    deposit => deposit.content == :band(:grit)
      and cases.has(deposit.case)
      and desk.pin_on(:start(deposit.case)) == night - deposit.ring
  )
}

// Adds each case that a chain of matched bands ties to what's dated already.
fn spread(edit dating: Dating, evidence: Evidence, desk: Desk) {
  proved require every case in dating.cases { desk.pins.has(:start(case)) }

  claim every case in (old dating).cases { dating.cases.has(case) }
  claim if (old dating).nights.has(:grit) { dating.nights.has(:grit) }
  claim if (old dating).dates_just_lit_bands(evidence.deposits) {
    dating.dates_just_lit_bands(evidence.deposits)
  }

  claim every story: Story {
    if story.fits(evidence) and (old dating).is_off_by(0, desk, story) {
      dating.is_off_by(0, desk, story)
    }
  }

  claim keeps_in_step(evidence, desk, old dating, dating)
  claim follows_links(evidence, desk, old dating, dating)
  claim if is_playable(evidence, desk) {
    dating.lights_every_match(evidence.weather, desk, evidence.deposits)
  }

  // Each pass either dates another case, or changes nothing.
  for pass in 0..evidence.cases.size {
    invariant dating.cases.size >= pass
      or dating.lights_every_match(evidence.weather, desk, evidence.deposits)

    invariant keeps_in_step(evidence, desk, old dating, dating)
    invariant follows_links(evidence, desk, old dating, dating)

    spec before = dating
    for at, deposit in evidence.deposits {
      invariant keeps_in_step(evidence, desk, old dating, dating)
      invariant follows_links(evidence, desk, old dating, dating)
      invariant every case in dating.cases { desk.pins.has(:start(case)) }

      // Nothing changes until the pass comes to a match that isn't lit yet.
      invariant if before.lights_every_match(evidence.weather, desk, evidence.deposits[..at]) {
        identical(dating, before)
      } else {
        dating.cases.size > before.cases.size
      }

      :band(band) = deposit.content else continue
      if evidence.weather.repeats(band) { continue }
      start = desk.pin_on(:start(deposit.case)) else continue
      if dating.nights.get(band) == start + deposit.ring {
        dating.add(evidence, deposit.case, start)
      }
    }
  }

  proof if is_playable(evidence, desk) { none_is_left(evidence, desk, dating) }
}

fn Dating.add(edit self, evidence: Evidence, case: Int, start: Int) {
  claim if (old self).dates_just_lit_bands(evidence.deposits) {
    @dates_just_lit_bands(evidence.deposits)
  }

  claim if (old @nights).has(:grit) { @nights.has(:grit) }
  claim every other: Int {
    @cases.has(other) == (other == case or (old @cases).has(other))
  }

  claim every band, night in @nights {
    (old @nights).get(band) == night
      or (not evidence.weather.repeats(band) and any deposit in evidence.deposits {
        deposit.case == case and deposit.content == :band(band) and night == start + deposit.ring
      })
  }

  if @cases.has(case) { return }
  @cases.add(case)
  for at, deposit in evidence.deposits {
    invariant every band: Band {
      band == :grit
        or @nights.has(band)
          == ((old @nights).has(band) or any done in evidence.deposits[..at] {
            done.case == case and done.content == :band(band)
          })
    }

    if deposit.case == case
        and deposit.content is :band(band)
        and not evidence.weather.repeats(band) {
      @nights[band] = start + deposit.ring
    }
  }
}

// Every Game's desk is playable.
spec fn is_playable(evidence: Evidence, desk: Desk) -> Bool {
  every question, answer in desk.pins { evidence.offers(question, answer) }
}

// A case's linked group is the least closed set that has it.
spec fn group_has_both_storms(evidence: Evidence, desk: Desk, case: Int) -> Bool {
  opaque

  first = evidence.weather.storm
  every group: Set<Int> {
    if group.has(case) and is_closed(evidence, desk, group) {
      has_band_on(evidence, desk, group, :grit, first)
        and has_band_on(evidence, desk, group, :grit, first + 7)
    }
  }
}

// Whether no band but grit lines up between a case in the set and one outside it.
spec fn is_closed(evidence: Evidence, desk: Desk, cases: Set<Int>) -> Bool {
  opaque

  every deposit in evidence.deposits {
    if deposit.content is :band(band)
        and band != :grit
        and desk.pin_on(:start(deposit.case)) is some(start) {
      cases.has(deposit.case) or not has_band_on(evidence, desk, cases, band, start + deposit.ring)
    }
  }
}

spec fn has_band_on(
  evidence: Evidence,
  desk: Desk,
  cases: Set<Int>,
  band: Band,
  night: Int,
) -> Bool {
  any deposit in evidence.deposits {
    cases.has(deposit.case)
      and deposit.content == :band(band)
      and desk.pin_on(:start(deposit.case)) == night - deposit.ring
  }
}

// Whether each case that's been added is linked to one that was there before.
spec fn follows_links(evidence: Evidence, desk: Desk, before: Dating, after: Dating) -> Bool {
  opaque

  if evidence.weather.is_spate and before.is_read_off_cases(evidence, desk) {
    after.is_read_off_cases(evidence, desk) and every group: Set<Int> {
      if is_closed(evidence, desk, group) {
        every case in after.cases {
          any known in before.cases { group.has(known) == group.has(case) }
        }
      }
    }
  }
}

// Whether each band's date, apart from grit's, is where one of these cases has it.
spec fn Dating.is_read_off_cases(self, evidence: Evidence, desk: Desk) -> Bool {
  every band, night in @nights {
    band == :grit or has_band_on(evidence, desk, @cases, band, night)
  }
}

// Whether each of the first `count` cases is lit if its linked group has both storms.
spec fn Dating.lights_every_group(self, evidence: Evidence, desk: Desk, count: Int) -> Bool {
  every story: Story {
    if story.fits(evidence) and is_playable(evidence, desk) {
      every case in 0..count {
        if desk.pins.has(:start(case)) and group_has_both_storms(evidence, desk, case) {
          @cases.has(case)
        }
      }
    }
  }
}

// Cases that match are all too early or too late by the same number of nights.
spec fn keeps_in_step(evidence: Evidence, desk: Desk, before: Dating, after: Dating) -> Bool {
  opaque

  every story: Story {
    every case in before.cases {
      nights = lateness(desk, story, case)
      if story.fits(evidence) and before.is_off_by(nights, desk, story) {
        after.is_off_by(nights, desk, story)
      }
    }
  }
}

spec fn lateness(desk: Desk, story: Story, case: Int) -> Int {
  if desk.pin_on(:start(case)) is some(start) { start - story.answer(:start(case)) } else { 0 }
}

// Whether each case and each band lies this many nights later than the story has it.
spec fn Dating.is_off_by(self, nights: Int, desk: Desk, story: Story) -> Bool {
  opaque

  (every case in @cases {
    desk.pin_on(:start(case)) == story.answer(:start(case)) + nights
  }) and every band, night in @nights { night == story.answer(:night(band)) + nights }
}

spec fn Dating.dates_just_lit_bands(self, deposits: [Deposit]) -> Bool {
  every band: Band {
    band == :grit
      or @nights.has(band)
        == any deposit in deposits { deposit.content == :band(band) and @cases.has(deposit.case) }
  }
}

spec fn Dating.lights_every_match(self, weather: Weather, desk: Desk, deposits: [Deposit]) -> Bool {
  every deposit in deposits {
    if @matches(weather, desk, deposit) { @cases.has(deposit.case) }
  }
}

// Whether this deposit is a dated band, and lies on its only night.
spec fn Dating.matches(self, weather: Weather, desk: Desk, deposit: Deposit) -> Bool {
  deposit.content is :band(band)
    and not weather.repeats(band)
    and desk.pin_on(:start(deposit.case)) is some(start)
    and @nights.get(band) is some(night)
    and night == start + deposit.ring
}

// If every pass dated a case, then each case on the desk is lit.
proof fn none_is_left(evidence: Evidence, desk: Desk, dating: Dating) {
  require is_playable(evidence, desk)
  require every case in dating.cases { desk.pins.has(:start(case)) }
  claim if dating.cases.size >= evidence.cases.size {
    dating.lights_every_match(evidence.weather, desk, evidence.deposits)
  }

  pigeonhole_in_range(dating.cases.keys(), case => case, 0, evidence.cases.size)
  if dating.cases.size >= evidence.cases.size {
    prove every case in 0..evidence.cases.size { dating.cases.has(case) }
  }
}

proof fn leaves_no_link(evidence: Evidence, desk: Desk, group: Dating, story: Story, case: Int) {
  require story.fits(evidence) and group.is_off_by(lateness(desk, story, case), desk, story)
  require group.dates_just_lit_bands(evidence.deposits)
  require group.lights_every_match(evidence.weather, desk, evidence.deposits)
  claim is_closed(evidence, desk, group.cases)
}
