// What the prover has to be told about each step of `crossdate`. A player relies on none of this.
part of crossdating

// Whether, of the first `count` cases in a spate, just those that are linked to both storms are
// lit, and they lie where they belong.
spec fn Group.has_spate_right(self, evidence: Evidence, desk: Desk, count: Int) -> Bool {
  @nights.has(:grit)
    and @dates_just_lit_bands(evidence.deposits)
    and @is_read_off_cases(evidence, desk)
    and (every case in @cases { group_has_both_storms(evidence, desk, case) })
    and (every story: Story {
      if story.fits(evidence) { @is_off_by(0, desk, story) }
    })
    and @lights_every_group(evidence, desk, count)
}

// Whether this is the right answer to whether the case is linked to both storms.
spec fn judges_links(evidence: Evidence, desk: Desk, case: Int, has_both: Bool) -> Bool {
  (if has_both { group_has_both_storms(evidence, desk, case) }) and every story: Story {
    if story.fits(evidence) {
      (if has_both { desk.pin_on(:start(case)) == story.answer(:start(case)) })
        and if is_playable(evidence, desk) and group_has_both_storms(evidence, desk, case) {
          has_both
        }
    }
  }
}

// Whether these are the least closed set that has the case, and are all as late as it is.
spec fn is_linked_group(evidence: Evidence, desk: Desk, case: Int, group: Set<Int>) -> Bool {
  group.has(case)
    and (every cases: Set<Int> {
      if cases.has(case) and is_closed(evidence, desk, cases) {
        every other in group { cases.has(other) }
      }
    })
    and (every story: Story {
      if story.fits(evidence) and is_playable(evidence, desk) { is_closed(evidence, desk, group) }
    })
    and every story: Story {
      if story.fits(evidence) {
        every other in group { lateness(desk, story, other) == lateness(desk, story, case) }
      }
    }
}

// Whether the group has only gained cases that match it, so that what was true of it still is.
spec fn grows_by_matches(evidence: Evidence, desk: Desk, before: Group, after: Group) -> Bool {
  (every case in before.cases { after.cases.has(case) })
    and (every case in after.cases { desk.pins.has(:start(case)) })
    and (if before.nights.has(:grit) { after.nights.has(:grit) })
    and (if before.dates_just_lit_bands(evidence.deposits) {
      after.dates_just_lit_bands(evidence.deposits)
    })
    and (every story: Story {
      if story.fits(evidence) and before.is_off_by(0, desk, story) {
        after.is_off_by(0, desk, story)
      }
    })
    and keeps_in_step(evidence, desk, before, after)
    and follows_links(evidence, desk, before, after)
}

// Whether the group has gained just this case, and the nights of its bands.
spec fn gains_case(evidence: Evidence, case: Int, start: Int, before: Group, after: Group) -> Bool {
  (if before.dates_just_lit_bands(evidence.deposits) {
    after.dates_just_lit_bands(evidence.deposits)
  })
    and (if before.cases.has(case) {
      identical(after, before)
    } else {
      after.cases.size == before.cases.size + 1
    })
    and (if before.nights.has(:grit) { after.nights.has(:grit) })
    and (every other: Int {
      after.cases.has(other) == (other == case or before.cases.has(other))
    })
    and every band, night in after.nights {
      before.nights.get(band) == night
        or (not evidence.weather.repeats(band) and any deposit in evidence.deposits {
          deposit.case == case and deposit.content == :band(band) and night == start + deposit.ring
        })
    }
}

// Whether the group has gained a night for just the bands that this case has among these deposits.
spec fn gains_bands(deposits: [Deposit], case: Int, before: Group, after: Group) -> Bool {
  every band: Band {
    band == :grit
      or after.nights.has(band)
        == (before.nights.has(band)
          or any deposit in deposits { deposit.case == case and deposit.content == :band(band) })
  }
}

// Whether each case that's been added is linked to one that was there before.
spec fn follows_links(evidence: Evidence, desk: Desk, before: Group, after: Group) -> Bool {
  opaque

  if evidence.weather.is_spate and before.is_read_off_cases(evidence, desk) {
    after.is_read_off_cases(evidence, desk) and every group: Set<Int> {
      if is_closed(evidence, desk, group) {
        every case in after.cases {
          any known in before.cases { group.has(known) == group.has(case) }
        }
      }
    }
  }
}

// Whether each band's date, apart from grit's, is where one of these cases has it.
spec fn Group.is_read_off_cases(self, evidence: Evidence, desk: Desk) -> Bool {
  every band, night in @nights {
    band == :grit or has_band_on(evidence, desk, @cases, band, night)
  }
}

// Cases that match are all too early or too late by the same number of nights.
spec fn keeps_in_step(evidence: Evidence, desk: Desk, before: Group, after: Group) -> Bool {
  opaque

  every story: Story {
    every case in before.cases {
      nights = lateness(desk, story, case)
      if story.fits(evidence) and before.is_off_by(nights, desk, story) {
        after.is_off_by(nights, desk, story)
      }
    }
  }
}

spec fn lateness(desk: Desk, story: Story, case: Int) -> Int {
  if desk.pin_on(:start(case)) is some(start) { start - story.answer(:start(case)) } else { 0 }
}

// If every pass dated a case, then each case on the desk is lit.
proof fn none_is_left(evidence: Evidence, desk: Desk, group: Group) {
  require is_playable(evidence, desk)
  require every case in group.cases { desk.pins.has(:start(case)) }
  claim if group.cases.size >= evidence.cases.size {
    group.lights_every_match(evidence.weather, desk, evidence.deposits)
  }

  pigeonhole_in_range(group.cases.keys(), case => case, 0, evidence.cases.size)
  if group.cases.size >= evidence.cases.size {
    prove every case in 0..evidence.cases.size { group.cases.has(case) }
  }
}

proof fn leaves_no_link(evidence: Evidence, desk: Desk, group: Group, story: Story, case: Int) {
  require story.fits(evidence) and group.is_off_by(lateness(desk, story, case), desk, story)
  require group.dates_just_lit_bands(evidence.deposits)
  require group.lights_every_match(evidence.weather, desk, evidence.deposits)
  claim is_closed(evidence, desk, group.cases)
}

// Whether a pass has changed nothing until it came to a match that wasn't in the group yet.
spec fn waits_for_match(
  weather: Weather,
  desk: Desk,
  passed: [Deposit],
  before: Group,
  after: Group,
) -> Bool {
  if before.lights_every_match(weather, desk, passed) {
    identical(after, before)
  } else {
    after.cases.size > before.cases.size
  }
}

// Whether the whole group is as early or as late as this case is, in any story that fits.
spec fn Group.is_in_step_with(self, evidence: Evidence, desk: Desk, case: Int) -> Bool {
  every story: Story {
    if story.fits(evidence) { @is_off_by(lateness(desk, story, case), desk, story) }
  }
}

// A case is in step with its own bands. That's what `keeps_in_step` needs to start from.
proof fn starts_in_step(evidence: Evidence, desk: Desk, case: Int, start: Int, alone: Group) {
  require evidence.weather.is_spate and desk.pin_on(:start(case)) == start
  require gains_case(evidence, case, start, Group {}, alone)
  claim alone.is_read_off_cases(evidence, desk) and alone.is_in_step_with(evidence, desk, case)
}

proof fn spreads_to_linked_group(
  evidence: Evidence,
  desk: Desk,
  case: Int,
  alone: Group,
  group: Group,
) {
  require evidence.weather.is_spate
    and every other: Int { alone.cases.has(other) == (other == case) }
  require alone.dates_just_lit_bands(evidence.deposits)
  require alone.is_read_off_cases(evidence, desk) and alone.is_in_step_with(evidence, desk, case)
  require grows_by_matches(evidence, desk, alone, group)
  require if is_playable(evidence, desk) {
    group.lights_every_match(evidence.weather, desk, evidence.deposits)
  }

  claim is_linked_group(evidence, desk, case, group.cases)

  // Each case that joins is in step too, so two cases in the group never disagree about a band.
  prove group.is_in_step_with(evidence, desk, case)
  prove every story: Story {
    if story.fits(evidence) and is_playable(evidence, desk) {
      is_closed(evidence, desk, group.cases)
    }
  } by {
    leaves_no_link(evidence, desk, group, story, case)
  }
}
