// Proposes the summer of a brook, a stream or a river, each of which has one storm.
import random { Rng }
import ../rules/evidence { numbers_below }
import ../rules/pieces { Piece }
import ../rules/weather { Weather }
import ./landscape { Landscape, Larva, assemble, hatch, is_wash_day, linking_nights }
import ./losses { Loss, Summer, drift_deposits, drop_piece }
import ./waters { Water }

pub fn propose(edit rng: Rng, water: Water) -> Summer? {
  land = try lay_out(edit rng, water)
  liar = rng.below(water.finds)
  var deposits = drift_deposits(land), losses = List<Loss>()
  for owner, piece in rng.sample(Piece.all, water.finds) {
    // The liar's letter is no help with the evening. Others are exact too, so that it isn't a tell.
    is_exact = owner == liar or rng.chance(0.3)
    (bridge, evenings) = (rng.below(water.bridges), water.evenings)
    losses.push(
      try drop_piece(edit rng, land, edit deposits, piece, bridge, evenings, is_exact, :anywhere)
    )
  }

  Summer { land, deposits, losses, liar }
}

fn lay_out(edit rng: Rng, water: Water) -> Landscape? {
  var larvae = hatch(edit rng, water)
  nights = try linking_nights(edit rng, larvae, is_wash_day)
  for _ in 0..water.strays { larvae.push(try stray(edit rng, water, nights)) }

  // The storm gets the night that's in the most cases.
  ranked = nights.sorted_by(night => -larvae.count(larva => larva.builds_on(night)))
  assemble(edit rng, water, Weather { storm: ranked[0] }, larvae, ranked[1..])
}

fn stray(edit rng: Rng, water: Water, band_nights: [Int]) -> Larva? {
  (reach, nights) = (rng.below(water.bridges), 6)
  choices = numbers_below(water.evenings - nights + 1).map(start => Larva { reach, start, nights })
  rng.choice(choices.filter(larva => not band_nights.any(night => larva.builds_on(night))))
}
