// Which cases are lit, and which bands the key dates. This never looks at the solution.
//
// Grit is dated from the start. A case lights up when one of its bands lies on that band's date,
// and that dates its other bands. A spate's grit has two dates, so there the first cases to light
// up are a linked group that has grit on both storms.
//
// A player relies on the claims on `crossdate`. All the other claims, invariants and steps here
// only help to prove those.
import ./desk { Desk }
import ./evidence { Deposit, Evidence }
import ./memories { Band }
import ./story { Story }
import ./weather { Weather, week }

part crossdating/terms, crossdating/proof

// Cases whose bands line up, and the nights on which those bands lie. The nights are only known to
// be true in the group that `crossdate` returns, since any other may be slid along as a whole.
pub data Group { cases: Set<Int> = Set(), nights: Map<Band, Int> = Map() }

// Returns the lit cases, and the dates in the key.
pub fn crossdate(evidence: Evidence, desk: Desk) -> Group {
  // A player can take a lit case, and a date in the key, as certain.
  claim every story: Story {
    if story.fits(evidence) { result.is_off_by(0, desk, story) }
  }

  // The key dates the storm and the bands of the lit cases, and gives nothing else away.
  claim result.nights.has(:grit) and result.dates_just_lit_bands(evidence.deposits)

  // A case does light up once one of its bands lies on that band's only date.
  claim if is_playable(evidence, desk) {
    result.lights_every_match(evidence.weather, desk, evidence.deposits)
  }

  // In a spate, a case is lit just when its linked group has grit on both storms.
  claim if evidence.weather.is_spate {
    every case in result.cases { group_has_both_storms(evidence, desk, case) }
  }

  claim if evidence.weather.is_spate {
    result.lights_every_group(evidence, desk, evidence.cases.size)
  }

  weather = evidence.weather
  var lit = if weather.is_spate {
    linked_to_both_storms(evidence, desk)
  } else {
    grit_alone(weather)
  }

  lit.spread(evidence, desk)
  lit
}

fn grit_alone(weather: Weather) -> Group {
  var group = Group {}
  group.nights[:grit] = weather.storm
  group
}

// Grit on the first storm can't be lying too late, and grit on the second can't be too early.
fn linked_to_both_storms(evidence: Evidence, desk: Desk) -> Group {
  proved require evidence.weather.is_spate
  claim result.has_spate_right(evidence, desk, evidence.cases.size)

  var lit = grit_alone(evidence.weather)
  for case in 0..evidence.cases.size {
    invariant lit.has_spate_right(evidence, desk, case)

    start = desk.pin_on(:start(case)) else continue
    if reaches_both_storms(evidence, desk, case, start) { lit.add(evidence, case, start) }
  }

  lit
}

fn reaches_both_storms(evidence: Evidence, desk: Desk, case: Int, start: Int) -> Bool {
  proved require evidence.weather.is_spate and desk.pin_on(:start(case)) == start
  claim judges_links(evidence, desk, case, result)

  group = linked_group(evidence, desk, case, start)
  has_grit_on(evidence, desk, group, evidence.weather.storm)
    and has_grit_on(evidence, desk, group, evidence.weather.storm + week)
}

fn has_grit_on(evidence: Evidence, desk: Desk, cases: Set<Int>, night: Int) -> Bool {
  claim result == has_band_on(evidence, desk, cases, :grit, night)

  evidence.deposits.any(
    deposit => deposit.content == :band(:grit)
      and cases.has(deposit.case)
      and desk.pin_on(:start(deposit.case)) == night - deposit.ring
  )
}

// The cases that a chain of matched bands ties to this one, wherever it lies.
fn linked_group(evidence: Evidence, desk: Desk, case: Int, start: Int) -> Set<Int> {
  proved require evidence.weather.is_spate and desk.pin_on(:start(case)) == start
  claim is_linked_group(evidence, desk, case, result)

  var group = Group {}
  group.add(evidence, case, start)
  spec alone = group
  proof starts_in_step(evidence, desk, case, start, alone)
  group.spread(evidence, desk)
  proof spreads_to_linked_group(evidence, desk, case, alone, group)
  group.cases
}

// Adds each case that has a band on the group's night for it, until none is left.
fn Group.spread(edit self, evidence: Evidence, desk: Desk) {
  proved require every case in @cases { desk.pins.has(:start(case)) }
  claim grows_by_matches(evidence, desk, old self, self)
  claim if is_playable(evidence, desk) {
    @lights_every_match(evidence.weather, desk, evidence.deposits)
  }

  // Each pass either adds another case, or changes nothing.
  for pass in 0..evidence.cases.size {
    invariant grows_by_matches(evidence, desk, old self, self)
    invariant @cases.size >= pass or @lights_every_match(evidence.weather, desk, evidence.deposits)

    spec before = self
    for at, deposit in evidence.deposits {
      invariant grows_by_matches(evidence, desk, old self, self)
      invariant waits_for_match(evidence.weather, desk, evidence.deposits[..at], before, self)

      :band(band) = deposit.content else continue
      if evidence.weather.repeats(band) { continue }
      start = desk.pin_on(:start(deposit.case)) else continue
      if @nights.get(band) == start + deposit.ring { @add(evidence, deposit.case, start) }
    }
  }

  proof if is_playable(evidence, desk) { none_is_left(evidence, desk, self) }
}

fn Group.add(edit self, evidence: Evidence, case: Int, start: Int) {
  claim gains_case(evidence, case, start, old self, self)

  if @cases.has(case) { return }
  @cases.add(case)
  for at, deposit in evidence.deposits {
    invariant gains_bands(evidence.deposits[..at], case, old self, self)

    if deposit.case == case
        and deposit.content is :band(band)
        and not evidence.weather.repeats(band) {
      @nights[band] = start + deposit.ring
    }
  }
}
