// Proposes a spate's summer. It has two storms, and its jewelry is dropped so that the highest
// fragment is a poor guide to the bridge.
import random { Rng }
import ../rules/evidence { Deposit, numbers_below }
import ../rules/pieces { Piece }
import ../rules/weather { Weather, week }
import ./landscape { Landscape, Larva, assemble, hatch, is_wash_day, linking_nights }
import ./losses { Loss, Spread, Summer, drift_deposits, drop_piece }
import ./waters { Water }

// One piece is washed over the pond, and with `has_decoy`, another only looks as if it was.
pub fn propose(edit rng: Rng, water: Water, has_decoy: Bool) -> Summer? {
  land = try lay_out(edit rng, water)
  liar = rng.below(water.finds)
  (mill, last_bridge) = (land.river.mill, water.bridges - 1)
  var deposits = drift_deposits(land), losses = List<Loss>()
  for rank, piece in rng.sample(Piece.all, water.finds) {
    // The overflow nights have few rings, so the pieces that need them go first.
    (bridge, spread) = if rank == 0 {
      (rng.below(mill), Spread.overflow_only)
    } else if rank == 1 and has_decoy {
      (rng.between(mill, last_bridge - 1), Spread.overflow_only)
    } else if rng.chance(0.35) {
      (rng.below(last_bridge), Spread.past_next_bridge)
    } else {
      (rng.below(water.bridges), Spread.anywhere)
    }

    // The last piece is the liar's.
    is_exact = rank == water.finds - 1 or (spread != :overflow_only and rng.chance(0.4))
    losses.push(
      try drop_piece(edit rng, land, edit deposits, piece, bridge, water.evenings, is_exact, spread)
    )
  }

  if not are_hard_to_place(land, deposits, losses) { return none }
  thrown = try losses.pop()
  rng.shuffle(edit losses)
  losses.insert(liar, thrown)
  Summer { land, deposits, losses, liar }
}

fn lay_out(edit rng: Rng, water: Water) -> Landscape? {
  larvae = hatch(edit rng, water)
  storm = try rng.choice(
    numbers_below(water.evenings - week).filter(
      night => not is_wash_day(night)
        and not larvae.any(larva => larva.builds_on(night) and larva.builds_on(night + week))
    )
  )

  // The stray could lie at either storm. No other band comes down in either place, since its
  // absence from the stray would give the storm away.
  nights = rng.between(5, 6)
  early = Larva { reach: rng.below(water.bridges), start: storm - rng.below(nights), nights }
  late = Larva { ..early, start: early.start + week }
  if early.start < 0 or late.start + nights > water.evenings { return none }
  links = try linking_nights(
    edit rng,
    larvae,
    night => is_wash_day(night) or early.builds_on(night) or late.builds_on(night),
  )

  // The sheet has to show all four nights of the overflow.
  weather = Weather { storm, is_spate: true }
  if weather.overflows_on(water.evenings) { return none }
  assemble(edit rng, water, weather, larvae + [if rng.chance(0.5) { early } else { late }], links)
}

fn are_hard_to_place(land: Landscape, deposits: [Deposit], losses: [Loss]) -> Bool {
  var misleading = 0
  for loss in losses {
    fragments = deposits.filter(deposit => deposit.content == :fragment(loss.piece))
    highest = fragments.map(deposit => land.larvae[deposit.case].reach).min()
    if highest != loss.bridge { misleading += 1 }

    // If the cases ruled out no bridge, no hint would say why the find could have passed the pond.
    could_have_passed = fragments.all(
      deposit => land.weather.overflows_on(land.larvae[deposit.case].start + deposit.ring)
    )
    if could_have_passed and highest == land.river.bridges.size - 1 { return false }
  }

  misleading >= 2
}
