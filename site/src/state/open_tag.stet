// The find whose tag is showing. That's the first, until another is chosen.
import ../rules/pieces { Piece }
import ./office

var chosen: Piece? = none

pub live find =
  office.evidence.finds.first_where(piece => piece == @chosen) else office.evidence.finds[0]

pub fn choose(piece: Piece) { @chosen = piece }

pub fn reset() { @chosen = none }
