// The sizes of mystery, and the numbers that tell one from another.
import json { Json }

// `strays` says how many of the cases never light up. A river's stray has no band, and a spate's
// has only grit.
pub table Water | title: Str | evenings: Size | bridges: Size | cases: Size | strays: Size
    | shortest_case: Size | finds: Size {
  brook  | "Brook"  | 14 | 3 | 4 | 0 | 6 | 3
  stream | "Stream" | 21 | 4 | 6 | 0 | 7 | 4
  river  | "River"  | 28 | 5 | 9 | 1 | 8 | 6
  spate  | "Spate"  | 28 | 5 | 8 | 1 | 8 | 5
}

pub const last_number = 200

pub type Number = Int where 1 <= it <= last_number, "Choose a number from 1 to 200."

// The same site always has the same mystery.
pub data Site { water: Water = :brook, number: Number = 1 }

pub Water is Json
pub Site is Json

pub fn Site.title(self) -> Text { "{@water.title} no. {@number}" }

// Leads down to larger waters, and then from one spate to the next.
pub fn Site.next(self) -> Site {
  match @water {
    :brook => Site { water: :stream, number: @number }
    :stream => Site { water: :river, number: @number }
    :river => Site { water: :spate, number: @number }
    :spate => Site { water: :spate, number: @number % last_number + 1 }
  }
}

expect Site { water: :river, number: last_number }.next()
  == Site { water: :spate, number: last_number }

expect Site { water: :spate, number: 7 }.next() == Site { water: :spate, number: 8 }
expect Site { water: :spate, number: last_number }.next() == Site { water: :spate, number: 1 }
