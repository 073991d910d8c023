// The tags' pins, as they appear on the blueprint.
import ../rules/pieces { Piece }
import ../rules/river { lies_loose }
import ../state/office
import ../state/open_tag
import ./materials { Fragment }

// Shades the rings that the selected find could have got into, if it fell where it's pinned.
pub view Wake() {
  bridge = office.desk.pin_on(:bridge(open_tag.find)) else return
  evening = office.desk.pin_on(:evening(open_tag.find)) else return
  loose =
    office.evidence.answers(:evening(open_tag.find)).filter(night => lies_loose(evening, night))
  overflowing = loose.filter(night => office.evidence.weather.overflows_on(night))
  (usual_end, far_end) = (wake_end(bridge, false), wake_end(bridge, true))

  <Shade nights={loose} top={office.sheet.bridges[bridge]} bottom={usual_end}/>
  if far_end > usual_end {
    <Shade nights={overflowing} top={usual_end} bottom={far_end}/>
  }
}

// How far down the sheet the fragments from this bridge can get.
fn wake_end(bridge: Int, is_overflowing: Bool) -> F64 {
  last_case = office.evidence.cases.find_last_where(
    case => office.evidence.river.carries(bridge, case.reach, is_overflowing)
  ) else return office.sheet.bridges[bridge]
  office.sheet.cases[last_case] + office.sheet.case_height / 2.0 + 4.0
}

// The nights have to be consecutive.
view Shade(nights: [Int], top: F64, bottom: F64) {
  first = nights.first() else return

  <rect
    class="wake"
    x={office.sheet.left_of(first)}
    y={top}
    width={F64(nights.size) * office.sheet.night_width}
    height={bottom - top}
    rx="5"
  />
}

pub view Pins() {
  // The open tag's find is drawn last, so that it's on top.
  for piece in office.evidence.finds.sorted_by(piece => piece == open_tag.find) {
    <Pin piece={piece}/>
  }
}

// Marks where a bridge's line crosses an evening's column.
view Pin(piece: Piece) {
  bridge = office.desk.pin_on(:bridge(piece)) else return
  evening = office.desk.pin_on(:evening(piece)) else return
  sharing = office.evidence.finds.filter(
    other => office.desk.pin_on(:bridge(other)) == bridge
      and office.desk.pin_on(:evening(other)) == evening
  )
  rank = sharing.find(piece) else panic("the piece is one of the finds")
  place = office.sheet.place_pin(bridge, evening, rank, sharing.size)

  <g
    class="pin {piece.name}"
    class.selected={piece == open_tag.find}
    transform="translate({place.middle.x} {place.middle.y}) scale({0.85 * place.scale})"
  >
    <circle r="14"/>
    <Fragment piece={piece}/>
  </g>
}
