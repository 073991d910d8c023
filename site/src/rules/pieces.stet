import json { Json }

pub type Color = white | red | yellow
pub type Form = beads | stones | metal

// A piece of jewelry is known by its fragments until its owner has been found.
pub table Piece | color: Color | form: Form | fragments: Str  | whole: Str {
  pearls        | :white       | :beads     | "seed pearls"   | "seed-pearl necklace"
  coral         | :red         | :beads     | "coral beads"   | "coral bracelet"
  amber         | :yellow      | :beads     | "amber beads"   | "amber hatpin"
  crystals      | :white       | :stones    | "crystals"      | "crystal comb"
  garnets       | :red         | :stones    | "garnets"       | "garnet ring"
  topazes       | :yellow      | :stones    | "topazes"       | "topaz brooch"
  silver        | :white       | :metal     | "silver links"  | "silver locket"
  copper        | :red         | :metal     | "copper wheels" | "copper fob watch"
  gold          | :yellow      | :metal     | "gold curls"    | "gold earring"
}

pub Piece is Json
