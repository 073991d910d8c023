// The stuff that cases are made of. Each kind has its own shape, so none is told by color alone.
import random { Rng }
import ../rules/evidence { Content }
import ../rules/memories { Band }
import ../rules/pieces { Piece }
import ./paths { Point, line, polygon }

// Fills a box, centered on the origin, with a ring's grains. Fragments are drawn on top of sand.
pub fn mosaic(content: Content?, width: F64, height: F64, seed: Int) -> Text {
  var rng = random.new(seed), path = ""
  spacing = if content is some(:band(_)) { 10.0 } else { 8.5 }
  columns = (width / spacing).round().to_int_clamped(1, 99)
  rows = (height / spacing).round().to_int_clamped(1, 99)
  (across, down) = (width / F64(columns), height / F64(rows))
  for row in 0..rows {
    for column in 0..columns {
      center =
        Point((F64(column) + 0.5) * across - width / 2.0, (F64(row) + 0.5) * down - height / 2.0)
      path.add(grain(edit rng, content, center, min(across, down) / 2.0))
    }
  }

  path
}

fn grain(edit rng: Rng, content: Content?, center: Point, radius: F64) -> Text {
  match content {
    some(:band(band)) => band_grain(edit rng, band, center, radius)
    some(:lint) =>
      "M{center.moved(0.0, -radius).text()}q{radius} {radius / 2.0} 0 {radius}t0 {radius}"
    some(:fragment(_)) | none => pebble(edit rng, center.around(1.0, 1.0, rng.float()), radius, 6)
  }
}

fn band_grain(edit rng: Rng, band: Band, center: Point, radius: F64) -> Text {
  turn = rng.float()
  match band {
    :grit => pebble(edit rng, center, radius * 1.2, 5)
    :charcoal => pebble(edit rng, center, radius * 1.35, 4)
    :weed => leaf(center, radius * 1.5, radius * 0.7, 0.36 + turn * 0.03)
    :barley => leaf(center, radius, radius * 0.9, 0.22 + turn * 0.06)
    :brick => polygon(center.circle_of(4, radius * 1.2, radius * 0.85, first: 0.125))
    :confetti => polygon(center.circle_of(3, radius * 0.85, radius * 0.85, first: turn))
    :shell => line(List.filled_by(20, step => {
      reach = radius * F64(step + 1) / 20.0
      center.around(reach, reach, turn + F64(step) / 10.0)
    }))
  }
}

fn pebble(edit rng: Rng, center: Point, radius: F64, corners: Size) -> Text {
  turn = rng.float()
  polygon(List.filled_by(corners, corner => {
    reach = radius * (0.6 + 0.4 * rng.float())
    center.around(reach, reach, turn + F64(corner) / F64(corners))
  }))
}

fn leaf(center: Point, length: F64, breadth: F64, turn: F64) -> Text {
  tips = center.circle_of(2, length, length, first: turn).map(tip => tip.text())
  sides = center.circle_of(2, breadth, breadth, first: turn + 0.25).map(side => side.text())
  "M{tips[0]}Q{sides[0]} {tips[1]}Q{sides[1]} {tips[0]}Z"
}

// Beads are round, stones have facets, and metal has holes. Each fits in a circle of radius 11.
pub table fragment_outline(piece: Piece) -> Str {
  :pearls   => "M-4-5a4 4 0 1 0 8 0a4 4 0 1 0-8 0M-9 3.5a4 4 0 1 0 8 0a4 4 0 1 0-8 0M1 3.5a4 4 0 1 0 8 0a4 4 0 1 0-8 0"
  :coral    => "M-9-3.5a5 5 0 1 0 10 0a5 5 0 1 0-10 0M-1 3.5a5 5 0 1 0 10 0a5 5 0 1 0-10 0M-5-3.5h2M3 3.5h2"
  :amber    => "M-8 0a8 8 0 1 0 16 0a8 8 0 1 0-16 0M-1 0h2M-5-1a5 5 0 0 1 4-4"
  :crystals => "M0-11L7 0L0 11L-7 0ZM-7 0H7M0-11V11"
  :garnets  => "M-5-7H5L10-2L0 10L-10-2ZM-10-2H10M-4-2L0 10M4-2L0 10M-4-2L0-7M4-2L0-7"
  :topazes  => "M-4-9H4L7-6V6L4 9H-4L-7 6V-6ZM-3-5H3V5H-3ZM-3-5l-3-2M3-5l3-2M3 5l3 2M-3 5l-3 2"
  :silver   => "M-11-2a7 5 0 1 0 14 0a7 5 0 1 0-14 0M-8-2a4 2 0 1 1 8 0a4 2 0 1 1-8 0M-3 3a7 5 0 1 0 14 0a7 5 0 1 0-14 0M0 3a4 2 0 1 1 8 0a4 2 0 1 1-8 0"
  :copper   => "M-2-10H2L3-6L8-7L10-3L7 0L10 3L8 7L3 6L2 10H-2L-3 6L-8 7L-10 3L-7 0L-10-3L-8-7L-3-6ZM-3 0a3 3 0 1 0 6 0a3 3 0 1 0-6 0"
  :gold     => "M7-8A10 10 0 1 0 9 3A6 6 0 0 0-3 0L1 1A2 2 0 0 1 5 2A6 6 0 1 1 5-4Z"
}
