// Drops jewelry in the river, and lets the larvae pick it up.
import random { Rng }
import ../rules/evidence { Deposit, numbers_below }
import ../rules/pieces { Piece }
import ./landscape { Landscape }

pub data Loss { piece: Piece, bridge: Int, evening: Int }

// All that happened in a summer that's proposed. The losses are in the order of their owners'
// letters, and `liar` is the thrower's place in that order.
pub data Summer { land: Landscape, deposits: List<Deposit>, losses: List<Loss>, liar: Int }

// Which of the larvae that a piece's fragments get to may use them. `overflow_only` is for those
// below the mill, while the pond overflows.
pub type Spread = anywhere | past_next_bridge | overflow_only

pub fn drift_deposits(land: Landscape) -> List<Deposit> {
  var deposits = List<Deposit>()
  for case, larva in land.larvae {
    for ring in 0..larva.nights {
      if land.drift_on(larva.start + ring) is some(content) {
        deposits.push(Deposit { case, ring, content })
      }
    }
  }

  deposits
}

// Adds the piece's fragments to `deposits`. With `is_exact`, they span all three nights that they
// lie loose, so the cases give the evening without any help from a letter.
pub fn drop_piece(
  edit rng: Rng,
  land: Landscape,
  edit deposits: List<Deposit>,
  piece: Piece,
  bridge: Int,
  evenings: Size,
  is_exact: Bool,
  spread: Spread,
) -> Loss? {
  for evening in rng.sample(numbers_below(evenings), evenings) {
    loss = Loss { piece, bridge, evening }
    delays = if is_exact { [0, 2] } else if rng.chance(0.5) { [0, 1] } else { [1, 2] }
    rings = delays.map(delay => free_rings(land, deposits, loss, evening + delay, spread))
    if rings.any(choices => choices.is_empty()) { continue }
    for choices in rings { deposits.append(rng.sample(choices, 2)) }

    return loss
  }

  none
}

// The rings of that night which the fragments could get to, and which hold nothing yet.
fn free_rings(
  land: Landscape,
  deposits: [Deposit],
  loss: Loss,
  night: Int,
  spread: Spread,
) -> List<Deposit> {
  is_overflowing = land.weather.overflows_on(night)
  var free = List<Deposit>()
  for case, larva in land.larvae {
    if not larva.builds_on(night) { continue }
    if not land.river.carries(loss.bridge, larva.reach, is_overflowing) { continue }
    is_wanted = match spread {
      :anywhere => true
      :past_next_bridge => larva.reach > loss.bridge
      :overflow_only => is_overflowing and not land.river.is_above_mill(larva.reach)
    }

    if not is_wanted { continue }
    ring = night - larva.start
    if deposits.any(deposit => deposit.case == case and deposit.ring == ring) { continue }
    free.push(Deposit { case, ring, content: :fragment(loss.piece) })
  }

  free
}
