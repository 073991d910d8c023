// Where things go on the blueprint. The river runs down the page and the summer runs across it, so
// a fragment is always below and to the right of its fall.
import ../rules/evidence { Evidence }
import ./paths { Point }

pub const sheet_width = 1080.0
pub const calendar_left = 208.0
pub const calendar_width = 840.0
pub const ruler_height = 74.0

// A spate's pond has a second line, which shows the nights when it overflows.
pub const spillway_height = 18.0

pub data Sheet {
  height: F64 = ruler_height,
  night_width: F64,
  case_height: F64,
  // These say how far down the middle of each thing is.
  bridges: List<F64> = [],
  cases: List<F64> = [],
  mill: F64 = 0.0,
}

pub fn Sheet.new(evidence: Evidence) -> Sheet {
  lane = min(396.0 / F64(evidence.cases.size), 68.0)
  var sheet = Sheet {
    night_width: calendar_width / F64(evidence.evenings),
    case_height: lane * 0.84,
  }

  for bridge in 0..evidence.river.bridges.size {
    if bridge == evidence.river.mill {
      sheet.mill = sheet.add_row(36.0)
      if evidence.weather.is_spate { sheet.height += spillway_height }
    }

    sheet.bridges.push(sheet.add_row(26.0))
    for case in evidence.cases {
      if case.reach == bridge { sheet.cases.push(sheet.add_row(lane)) }
    }
  }

  sheet.height += 8.0
  sheet
}

fn Sheet.add_row(edit self, height: F64) -> F64 {
  @height += height
  @height - height / 2.0
}

pub fn Sheet.left_of(self, night: Int) -> F64 { calendar_left + F64(night) * @night_width }

pub fn Sheet.middle_of(self, night: Int) -> F64 { @left_of(night) + @night_width / 2.0 }

// How much room a pin takes. Two rows have to fit between the cases, and a pin that's any smaller
// than the least can't be made out.
const full_pin = 24.0
const stacked_pin = 18.0
const least_pin = 15.0

// `scale` is 1 for a lone pin.
pub data PinPlace { middle: Point, scale: F64 }

// Places one of the `count` pins that share a bridge and an evening. They stay in the evening's
// column, in a row on the bridge's line or in one on each side of it, and overlap if they must.
pub fn Sheet.place_pin(self, bridge: Int, evening: Int, rank: Int, count: Int) -> PinPlace {
  require 0 <= rank < count

  rows = if F64(count) * stacked_pin <= @night_width { 1 } else { 2 }
  columns = count.ceil_div(rows)
  largest = if rows == 1 { full_pin } else { stacked_pin }
  size = (@night_width / F64(columns)).clamp(least_pin, largest)
  step = if columns == 1 { size } else { min(size, (@night_width - size) / F64(columns - 1)) }
  row = rank / columns
  in_row = min(columns, count - row * columns)
  PinPlace {
    middle: Point(@middle_of(evening), @bridges[bridge])
      .moved(step * from_middle(rank % columns, in_row), size * from_middle(row, rows)),
    scale: size / full_pin,
  }
}

fn from_middle(rank: Int, count: Int) -> F64 { F64(rank) - F64(count - 1) / 2.0 }

// The middle of the river, this far down the sheet.
pub fn midstream(down: F64) -> Point { Point(50.0 + 8.0 * (down / 46.0).sin(), down) }

// A line that follows the river. `side` is -1 for one bank and 1 for the other.
pub fn Sheet.current(self, side: F64) -> List<Point> {
  List.filled_by(81, step => {
    down = ruler_height - 20.0 + (@height - ruler_height + 20.0) * F64(step) / 80.0
    from_mill = (down - @mill) / 15.0
    pond = 15.0 * (-from_mill * from_mill).exp()
    midstream(down).moved(side * (14.0 + down / 110.0 + pond), 0.0)
  })
}
