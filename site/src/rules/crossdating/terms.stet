// The terms that `crossdate`'s claims are stated in. They're a second opinion on the code, so the
// code mustn't share them.
part of crossdating

// Every Game's desk is playable.
spec fn is_playable(evidence: Evidence, desk: Desk) -> Bool {
  every question, answer in desk.pins { evidence.offers(question, answer) }
}

// Whether each case and each band lies this many nights later than the story has it.
spec fn Group.is_off_by(self, nights: Int, desk: Desk, story: Story) -> Bool {
  opaque

  (every case in @cases {
    desk.pin_on(:start(case)) == story.answer(:start(case)) + nights
  }) and every band, night in @nights { night == story.answer(:night(band)) + nights }
}

spec fn Group.dates_just_lit_bands(self, deposits: [Deposit]) -> Bool {
  every band: Band {
    band == :grit
      or @nights.has(band)
        == any deposit in deposits { deposit.content == :band(band) and @cases.has(deposit.case) }
  }
}

spec fn Group.lights_every_match(self, weather: Weather, desk: Desk, deposits: [Deposit]) -> Bool {
  every deposit in deposits {
    if @matches(weather, desk, deposit) { @cases.has(deposit.case) }
  }
}

// Whether this deposit is a dated band, and lies on its only night.
spec fn Group.matches(self, weather: Weather, desk: Desk, deposit: Deposit) -> Bool {
  deposit.content is :band(band)
    and not weather.repeats(band)
    and desk.pin_on(:start(deposit.case)) is some(start)
    and @nights.get(band) is some(night)
    and night == start + deposit.ring
}

// A case's linked group is the least closed set that has it.
spec fn group_has_both_storms(evidence: Evidence, desk: Desk, case: Int) -> Bool {
  opaque

  first = evidence.weather.storm
  every group: Set<Int> {
    if group.has(case) and is_closed(evidence, desk, group) {
      has_band_on(evidence, desk, group, :grit, first)
        and has_band_on(evidence, desk, group, :grit, first + 7)
    }
  }
}

// Whether no band but grit lines up between a case in the set and one outside it.
spec fn is_closed(evidence: Evidence, desk: Desk, cases: Set<Int>) -> Bool {
  opaque

  every deposit in evidence.deposits {
    if deposit.content is :band(band)
        and band != :grit
        and desk.pin_on(:start(deposit.case)) is some(start) {
      cases.has(deposit.case) or not has_band_on(evidence, desk, cases, band, start + deposit.ring)
    }
  }
}

spec fn has_band_on(
  evidence: Evidence,
  desk: Desk,
  cases: Set<Int>,
  band: Band,
  night: Int,
) -> Bool {
  any deposit in evidence.deposits {
    cases.has(deposit.case)
      and deposit.content == :band(band)
      and desk.pin_on(:start(deposit.case)) == night - deposit.ring
  }
}

// Whether each of the first `count` cases is lit if its linked group has both storms.
spec fn Group.lights_every_group(self, evidence: Evidence, desk: Desk, count: Int) -> Bool {
  every story: Story {
    if story.fits(evidence) and is_playable(evidence, desk) {
      every case in 0..count {
        if desk.pins.has(:start(case)) and group_has_both_storms(evidence, desk, case) {
          @cases.has(case)
        }
      }
    }
  }
}
