// Drops a spate's jewelry, so that the highest fragment is a poor guide to the bridge.
import random { Rng }
import ../rules/evidence { Deposit }
import ../rules/pieces { Piece }
import ./landscape { Landscape }
import ./losses { Loss, Spread, drop_piece }
import ./waters { Water }

// Returns the losses in the order of their owners. One piece is washed over the pond, and with
// `has_decoy`, another only looks as if it was.
pub fn drop_in_spate(
  edit rng: Rng,
  land: Landscape,
  edit deposits: List<Deposit>,
  water: Water,
  liar: Int,
  has_decoy: Bool,
) -> List<Loss>? {
  (mill, last_bridge) = (land.river.mill, water.bridges - 1)
  var losses = List<Loss>()
  for rank, piece in rng.sample(Piece.all, water.finds) {
    // The overflow nights have few rings, so the pieces that need them go first.
    (bridge, spread) = if rank == 0 {
      (rng.below(mill), Spread.overflow_only)
    } else if rank == 1 and has_decoy {
      (rng.between(mill, last_bridge - 1), Spread.overflow_only)
    } else if rng.chance(0.35) {
      (rng.below(last_bridge), Spread.past_next_bridge)
    } else {
      (rng.below(water.bridges), Spread.anywhere)
    }

    // The last piece is the liar's.
    is_exact = rank == water.finds - 1 or (spread != :overflow_only and rng.chance(0.4))
    losses.push(
      try drop_piece(edit rng, land, edit deposits, piece, bridge, water.evenings, is_exact, spread)
    )
  }

  if not are_hard_to_place(land, deposits, losses) { return none }
  thrown = try losses.pop()
  rng.shuffle(edit losses)
  losses.insert(liar, thrown)
  losses
}

fn are_hard_to_place(land: Landscape, deposits: [Deposit], losses: [Loss]) -> Bool {
  var misleading = 0
  for loss in losses {
    fragments = deposits.filter(deposit => deposit.content == :fragment(loss.piece))
    highest = fragments.map(deposit => land.larvae[deposit.case].reach).min()
    if highest != loss.bridge { misleading += 1 }

    // If the cases ruled out no bridge, no hint would say why the find could have passed the pond.
    could_have_passed = fragments.all(
      deposit => land.weather.overflows_on(land.larvae[deposit.case].start + deposit.ring)
    )
    if could_have_passed and highest == land.river.bridges.size - 1 { return false }
  }

  misleading >= 2
}
